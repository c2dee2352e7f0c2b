import random
import ../words
import ./grid { Edge, Side }
import ./house { Opening }
import ./samples { Sample }
import ./testing/generators { RoomCount, Sketch }
import ./testing/houses { faint_wind_plan, upright }
import ./testing/models
import ./wind { Wind }

const living_room = 0
const kitchen = 1
const bedroom_1 = 2
const bedroom_3 = 4
const hall = 5
const bathroom = 6

fn at_night(room: Size) -> Need { Need { room, arrangement: :night } }

fn figures(plan: Plan, need: Need) -> List<Int> {
  need.readings(plan, survey(plan)).map(it => it.changes)
}

data Answer { changes: List<Text>, figures: List<Int>, score: Int }

// What comes of making the best set's changes for this room at night.
fn answer(plan: Plan, room: Size) -> Answer {
  found = best_help(plan, at_night(room)) else panic("there should be an answer")
  next = altered(plan, found.alterations) else panic("it should fit")
  expect found.after == survey(next)
  expect plan.house.openings.all(it => it.habit != :kept_shut or next.house.openings.has(it))
  changes = found.alterations.map(it => match it {
    :add(opening) => words.opening_name(plan, opening)
    :swap(index) => "Swap: {words.wall_name(plan, plan.house.openings[index].edge)}"
  })

  Answer {
    changes: changes.sorted(),
    figures: figures(next, at_night(room)),
    score: survey(next).score(next).points(),
  }
}

fn with_louvres(plan: Plan, edges: [Edge]) -> Plan {
  set = edges.map(edge => Alteration.add(Opening { edge, kind: :louvres, screen: :security }))
  altered(plan, set) else panic("they should fit")
}

test "one vent airs Bedroom 1 in two of its three winds" {
  plan = Sample.three_bedroom.plan()
  expect figures(plan, at_night(bedroom_1)) == [0, 0, 0]
  expect answer(plan, bedroom_1)
    == Answer { changes: ["High vent: Bedroom 1 to Hall"], figures: [11, 0, 15], score: 44 }
}

test "the kitchen's help reaches into other rooms" {
  plan = Sample.three_bedroom.plan()
  expect figures(plan, at_night(kitchen)) == [38, 0, 52]
  found = answer(plan, kitchen)
  expect found.changes == ["High vent: Hall to Bedroom 3", "Louvres: Kitchen, south wall"]
  expect found.figures.all(it => it >= 10) and found.score == 55
}

test "a set that the living room would pay for gives way to a larger one" {
  var plan = Sample.three_bedroom.plan()
  plan.house.set_private(bedroom_3, :left, true)
  west = "Louvres: Kitchen, west wall"
  expect answer(plan, kitchen) == Answer {
    changes: [west, west, "Louvres: Laundry, south wall"],
    figures: [59, 15, 81],
    score: 44,
  }

  next = with_louvres(plan, [upright(3, 8), upright(3, 9)])
  expect figures(next, at_night(kitchen)).all(it => it >= 10)
  expect (figures(plan, at_night(living_room))[0], figures(next, at_night(living_room))[0])
    == (15, 7)
}

test "some rooms can't be helped" {
  var plan = Sample.three_bedroom.plan()
  for need in [
    Need { room: bathroom, arrangement: :day },
    at_night(bathroom),
    at_night(living_room),
  ] {
    expect not need.stuffy_occasions(plan, survey(plan)).is_empty()
    expect best_help(plan, need) is none
  }

  plan.house.set_private(hall, :top, true)
  expect best_help(plan, at_night(bedroom_1)) is none
}

test "a wind that never blows by day is no reason for help by day" {
  plan = Sample.three_bedroom.plan()
  need = Need { room: living_room, arrangement: :day }
  expect survey(plan).reading(Occasion { wind: 1, arrangement: :day }, living_room).changes == 6
  expect need.stuffy_occasions(plan, survey(plan)).is_empty() and best_help(plan, need) is none
}

test "more time out of stuffy comes before fewer changes" {
  plan = Sample.breezeway.plan()
  expect figures(with_louvres(plan, [upright(16, 8)]), at_night(4)).map(it => it >= 10)
    == [false, true, false]
  expect answer(plan, 4) == Answer {
    changes: ["Louvres: Bedroom 2, east wall", "Louvres: Bedroom 2, west wall"],
    figures: [36, 22, 22],
    score: 85,
  }
}

test "a swap comes before a new opening that would score more" {
  plan = faint_wind_plan()
  cut = with_louvres(plan, [upright(2, 4)])
  expect figures(plan, at_night(0)) == [7] and survey(cut).score(cut).points() == 67
  expect answer(plan, 0)
    == Answer { changes: ["Swap: Bedroom, west wall"], figures: [12], score: 48 }
}

test "a window that's kept shut is left alone" {
  var plan = faint_wind_plan()
  plan.house.set_habit(0, :kept_shut)
  found = answer(plan, 0)
  expect found.changes == ["Louvres: Bedroom, west wall"] and found.figures == [12]
}

test "with the windward wall private it takes three louvres, each in the middle of a side wall" {
  var plan = faint_wind_plan()
  plan.house.set_private(0, :left, true)
  found = answer(plan, 0)
  expect found.changes.size == 3 and found.figures == [11]
  expect found.changes.all(
    it => it is "Louvres: Bedroom, north wall" | "Louvres: Bedroom, south wall"
  )
  expect best_help(plan, at_night(0))?.alterations.all(it => it.edge(plan.house).x is 3 | 4) == true
}

test "a room with no openings gets a way in and a way out" {
  var plan = faint_wind_plan()
  for _ in 0..2 { plan.house.remove_opening(0) }
  found = answer(plan, 0)
  expect found.changes.size == 2 and found.changes.all(it => it.starts_with("Louvres"))
  expect found.changes.count(it => it == "Louvres: Bedroom, west wall") == 1
  expect found.figures == [12]
}

// A set's time out of stuffy, its changes and new openings as negatives, and its unrounded score.
type Rank = (Int, Int, Int, Int)

// How README.md ranks a set for each room and time that it helps. There are none if a room pays.
fn ranks(plan: Plan, now: Survey, set: [Alteration]) -> Map<Need, Rank> {
  var next = copy plan, new_openings = 0
  for alteration in set {
    match alteration {
      :swap(index) => next.house.set_fitting(index, :louvres, plan.house.openings[index].screen)
      :add(opening) => {
        next.house.add_opening(opening)
        new_openings += 1
      }
    }
  }

  var times = Map<Need, Int>(), helped = Set<Need>(), score = 0
  for i, after in survey(next).readings {
    (wind, arrangement) = (plan.winds[after.occasion.wind], after.occasion.arrangement)
    time = match if arrangement == :day { wind.by_day } else { wind.at_night } {
      :mostly => 6
      :often => 3
      :now_and_then => 1
      :not_at_all => continue
    }

    need = Need { room: after.room, arrangement }
    (was_stuffy, is_stuffy) = (now.readings[i].changes < 10, after.changes < 10)
    if is_stuffy and not was_stuffy { return Map() }
    if was_stuffy and not is_stuffy { helped.add(need) }
    if not is_stuffy { times.get_or_insert(need, 0) += time }
    score += time * plan.house.rooms[after.room].kind.weight(arrangement)
      * survey.comfort(after.changes)
  }

  Map.of(helped.keys(), need => (need, (times.get(need) else 0, -set.size, -new_openings, score)))
}

// Tries every one, two and three places in the house, and compares the best for each room and time.
fn expect_best_help(plan: Plan) {
  (now, choices) = (survey(plan), models.every_alteration(plan))
  var best = Map<Need, Rank>()
  for i, first in choices {
    var sets: List<List<Alteration>> = [[first]]
    for j, second in choices[..i] {
      sets.push([first, second])
      for third in choices[..j] { sets.push([first, second, third]) }
    }

    for set in sets {
      for need, rank in ranks(plan, now, set) { best[need] = max(rank, best.get(need) else rank) }
    }
  }

  for room in 0..plan.house.rooms.size {
    for arrangement in Arrangement.all {
      need = Need { room, arrangement }
      found = best_help(plan, need)?.alterations else []
      expect found.size <= 3 and found.all(it => choices.has(it))
      expect ranks(plan, now, found).get(need) == best.get(need)
      expect found.is_empty() == not best.has(need)
    }
  }
}

// Marks walls private until there are few enough places left to try every three of them.
fn with_few_choices(take plan: Plan, seed: u64) -> Plan {
  var rng = random.new(seed)
  while help_alterations.choices(plan).size > 16 {
    plan.house.set_private(rng.below(plan.house.rooms.size), Side.all[rng.below(4)], true)
  }

  plan
}

test "no three places do better, in houses with wings and several winds" (
  seed: u64,
  rooms: RoomCount,
) {
  set_time_limit(120s)
  expect_best_help(with_few_choices(generators.rambling_plan(seed, rooms), seed))
}

test "no three places do better, in houses with a window in every wall" (
  sketch: Sketch,
  seed: u64,
) {
  set_time_limit(120s)
  plan = sketch.build()

  // In a light wind, a swap is often just enough.
  winds = plan.winds.map(wind => Wind { ..wind, speed: wind.speed % 8 })
  expect_best_help(with_few_choices(Plan { ..plan, winds }, seed))
}

test "no three places do better in the samples" {
  set_time_limit(120s)
  expect_best_help(each(Sample.three_bedroom, :breezeway).plan())
}
