import ./house { House }
import ./testing/generators { RoomCount, Sketch, rambling_plan }
import ./testing/houses { plan_of, two_rooms, westerly }
import ./wind { Wind }

const day = Occasion { wind: 0, arrangement: :day }
const night = Occasion { wind: 0, arrangement: :night }

test "air changes go by the size of the room" {
  // 636 litres a second is 2290 m³ an hour, and the rooms hold 32.4 and 24.3 m³.
  found = survey(plan_of(two_rooms()))
  expect found.readings.map(it => it.changes) == [70, 94, 0, 0]
  expect found.stuffy_rooms(day).is_empty() and found.stuffy_rooms(night) == [0, 1]
}

test "the ratings change at 10 and 30 air changes an hour" {
  expect [0, 9, 10, 29, 30].map(Rating.of) == [:stuffy, :stuffy, :some_air, :some_air, :breezy]
  expect [0, 5, 10, 20, 30, 300].map(comfort) == [0, 30, 60, 80, 100, 100]
}

test "the score weighs each room by its use, and each wind by how often it blows" {
  // Both rooms are breezy by day, which weighs 6 + 2, and still at night, which weighs 3 + 6.
  var plan = plan_of(two_rooms())
  expect survey(plan).score(plan).hundredths == 10000 * 8 / 17
  plan.winds[0].at_night = :now_and_then
  expect survey(plan).score(plan).hundredths == 10000 * 24 / 33
}

test "every wind counts in the score, wherever it is in the list" {
  // The westerly earns 3 × 8 by day. The calms earn nothing, and blow 3 × 8 + 3 × 9 each.
  var plan = Plan { ..plan_of(two_rooms()), winds: List.filled(6, Wind { ..westerly(), speed: 0 }) }
  plan.winds[each(0..6)] = westerly()
  expect survey(plan).score(plan).hundredths == 10000 * 24 / (6 * 51)
}

test "listing the winds in another order changes no score" (seed: u64, rooms: RoomCount) {
  plan = rambling_plan(seed, rooms)
  other = Plan { ..plan, winds: plan.winds.reversed() }
  (found, twin) = (survey(plan), survey(other))
  expect found.score(plan) == twin.score(other)
}

test "plans with no grille get the results that they got before there were grilles" {
  totals = List.filled_by(12, seed => {
    plan = generators.without_grilles(rambling_plan(u64(seed), 16))
    survey(plan).readings.sum(it => it.litres)
  })

  expect totals == [12405, 4319, 1096, 18250, 0, 9314, 21499, 4903, 118622, 7368, 28107, 36358]
}

test "a plan with no rooms has no readings and scores nothing" {
  plan = plan_of(House.empty())
  expect survey(plan).readings.is_empty() and survey(plan).score(plan).points() == 0
}

test "turning the house and the wind together changes nothing" (sketch: Sketch) {
  plan = sketch.build()
  var turned = copy plan
  turned.turn_by(45)
  turned.winds[0].from = wind.Compass.nearest(sketch.wind.from.bearing + 45)
  expect survey(turned) == survey(plan)
}
