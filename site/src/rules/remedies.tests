import ../words
import ./helpers { faint_wind_plan, upright }
import ./house { Opening }
import ./samples { Sample }

const living_room = 0
const kitchen = 1
const bedroom_1 = 2
const bedroom_3 = 4
const hall = 5
const bathroom = 6

fn at_night(room: Size) -> Need { Need { room, arrangement: :night } }

fn figures(plan: Plan, need: Need) -> List<Int> {
  need.readings(plan, survey(plan)).map(it => it.changes)
}

data Answer { changes: List<Text>, figures: List<Int>, score: Int }

// What comes of making the best set's changes for this room at night.
fn answer(plan: Plan, room: Size) -> Answer {
  found = best_remedy(plan, at_night(room)) else panic("there should be a remedy")
  next = altered(plan, found.alterations) else panic("it should fit")
  expect found.after == survey(next)
  changes = found.alterations.map(it => match it {
    :add(opening) => words.opening_name(plan, opening)
    :swap(index) => "Swap: {words.wall_name(plan, plan.house.openings[index].edge)}"
  })

  Answer {
    changes: changes.sorted(),
    figures: figures(next, at_night(room)),
    score: survey(next).score(next).points(),
  }
}

test "one vent airs Bedroom 1 in two of its three winds" {
  plan = Sample.three_bedroom.plan()
  expect figures(plan, at_night(bedroom_1)) == [0, 0, 0]
  expect answer(plan, bedroom_1)
    == Answer { changes: ["High vent: Bedroom 1 to Hall"], figures: [11, 0, 15], score: 44 }
}

test "the kitchen's remedy reaches into other rooms" {
  plan = Sample.three_bedroom.plan()
  expect figures(plan, at_night(kitchen)) == [38, 0, 52]
  found = answer(plan, kitchen)
  expect found.changes == ["High vent: Hall to Bedroom 3", "Louvres: Kitchen, south wall"]
  expect found.figures.all(it => it >= 10) and found.score == 55
}

test "a set that the living room would pay for gives way to a larger one" {
  var plan = Sample.three_bedroom.plan()
  plan.house.mark_private(bedroom_3, :left, true)
  west = "Louvres: Kitchen, west wall"
  expect answer(plan, kitchen) == Answer {
    changes: [west, west, "Louvres: Laundry, south wall"],
    figures: [59, 15, 81],
    score: 44,
  }

  pair = [8, 9].map(y => Alteration.add(Opening {
    edge: upright(3, y),
    kind: :louvres,
    screen: :security,
  }))

  next = altered(plan, pair) else panic("they should fit")
  expect figures(next, at_night(kitchen)).all(it => it >= 10)
  expect (figures(plan, at_night(living_room))[0], figures(next, at_night(living_room))[0])
    == (15, 7)
}

test "some rooms can't be helped" {
  var plan = Sample.three_bedroom.plan()
  for need in [
    Need { room: bathroom, arrangement: :day },
    at_night(bathroom),
    at_night(living_room),
  ] {
    expect not need.stuffy_occasions(plan, survey(plan)).is_empty()
    expect best_remedy(plan, need) is none
  }

  plan.house.mark_private(hall, :top, true)
  expect best_remedy(plan, at_night(bedroom_1)) is none
}

test "a wind that never blows by day is no reason for help by day" {
  plan = Sample.three_bedroom.plan()
  need = Need { room: living_room, arrangement: :day }
  expect survey(plan).reading(Occasion { wind: 1, arrangement: :day }, living_room).changes == 6
  expect need.stuffy_occasions(plan, survey(plan)).is_empty() and best_remedy(plan, need) is none
}

test "more time out of stuffy comes before fewer changes" {
  expect answer(Sample.breezeway.plan(), 4) == Answer {
    changes: ["Louvres: Bedroom 2, east wall", "Louvres: Bedroom 2, west wall"],
    figures: [36, 22, 22],
    score: 85,
  }
}

test "a swap comes before a new opening that would score more" {
  plan = faint_wind_plan()
  expect figures(plan, at_night(0)) == [7]
  expect answer(plan, 0)
    == Answer { changes: ["Swap: Bedroom, west wall"], figures: [12], score: 48 }
}

test "a window that's kept shut is left alone" {
  var plan = faint_wind_plan()
  plan.house.set_habit(0, :kept_shut)
  found = answer(plan, 0)
  expect found.changes == ["Louvres: Bedroom, west wall"] and found.figures == [12]
}

test "with the windward wall private it takes three louvres, each in the middle of a side wall" {
  var plan = faint_wind_plan()
  plan.house.mark_private(0, :left, true)
  found = answer(plan, 0)
  expect found.changes.size == 3 and found.figures == [11]
  expect found.changes.all(
    it => it is "Louvres: Bedroom, north wall" | "Louvres: Bedroom, south wall"
  )
  expect best_remedy(plan, at_night(0))?.alterations.all(it => it.edge(plan.house).x is 3 | 4)
    == true
}

test "a room with no openings gets a way in and a way out" {
  var plan = faint_wind_plan()
  for _ in 0..2 { plan.house.remove_opening(0) }
  found = answer(plan, 0)
  expect found.changes.size == 2 and found.changes.all(it => it.starts_with("Louvres"))
  expect found.changes.count(it => it == "Louvres: Bedroom, west wall") == 1
  expect found.figures == [12]
}
