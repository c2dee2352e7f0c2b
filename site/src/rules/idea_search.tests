import ./grid
import ./house { Room, Space }
import ./testing/generators { RoomCount, Sketch, rambling_plan }
import ./testing/houses { level, plan_of, room, two_rooms, upright, westerly }
import ./testing/models
import ./wind { Compass, Wind }

fn changes(plan: Plan) -> List<Change> { ideas(plan).map(idea => idea.change) }

test "a vent beside the shut bedroom door is the best idea" {
  // It lets 368 litres a second through at night, which makes both rooms breezy.
  best = ideas(plan_of(two_rooms()))[0]
  expect best.change == :add(Opening { edge: upright(6, 2), kind: :vent })
  expect best.score.points() == 100
}

test "with that wall private, the ideas are louvres in other walls" {
  var house = two_rooms()
  house.set_private(0, :right, true)
  house.set_private(0, :top, true)

  // The bedroom's come first, since it matters more at night.
  expect changes(plan_of(house)) == [level(7, 2), level(7, 5), level(3, 5)].map(edge => {
    Change.add(Opening { edge, kind: :louvres, screen: :security })
  })
}

test "a house that's side on to the wind is told to turn, by no more than it needs" {
  var house = two_rooms()
  house.set_fitting(1, :doorway, :bare)
  var plan = Plan { ..plan_of(house), turn: 90 }
  expect changes(plan).has(:turn_to(105))

  plan.turn = 105
  expect changes(plan).is_empty()
}

test "an idea is refused once its wall has been marked private, or filled" {
  var plan = plan_of(two_rooms())
  change = changes(plan)[0]
  once = with_change(plan, change) else panic("it should fit")
  expect with_change(once, change) is none

  plan.house.set_private(1, :left, true)
  expect with_change(plan, change) is none
}

test "a bathroom is never vented into another room" {
  var house = two_rooms()
  house.describe_room(0, "Bathroom", :bathroom)
  expect changes(plan_of(house)).all(change => change is not :add(Opening { kind: :vent, .. }))
}

// All that README.md says may be suggested, found without the search's own helpers.
fn every_change(plan: Plan) -> List<Change> {
  List.filled_by(24, i => Change.turn_to((plan.turn + 15 * i) % 360))
    + models.every_new_opening(plan).map(opening => Change.add(opening))
}

fn score_after(plan: Plan, change: Change) -> Score {
  var next = copy plan
  match change {
    :add(opening) => next.house.add_opening(opening)
    :turn_to(turn) => next.turn = turn
  }

  survey(next).score(next)
}

// Tries every change, and keeps the best turn and the best place in each of the three best walls.
fn expect_best_ideas(plan: Plan) {
  now = survey(plan).score(plan).points()
  tried = every_change(plan).map(change => Idea { change, score: score_after(plan, change) })
  var best = List<Score>(), walls = Set<((Space, Space), Bool)>(), has_turn = false
  for idea in tried.sorted_by(it => -it.score.hundredths) {
    if idea.score.points() <= now { break }
    if idea.change is :add(opening) {
      wall = (plan.house.spaces_beside(opening.edge), opening.edge.is_upright)
      if walls.size == 3 or walls.has(wall) { continue }
      walls.add(wall)
    } else {
      if has_turn { continue }
      has_turn = true
    }

    best.push(idea.score)
  }

  found = ideas(plan)
  expect found.map(idea => idea.score) == best
  expect found.all(idea => tried.has(idea))
}

test "no metre of wall and no turn does better than the first idea" (sketch: Sketch) {
  set_time_limit(120s)
  expect_best_ideas(sketch.build())
}

test "the ideas are the best in houses with wings and several winds" (seed: u64, rooms: RoomCount) {
  set_time_limit(120s)
  expect_best_ideas(rambling_plan(seed, rooms))
}

test "the ideas are the best that keep out of the closed gaps" (seed: u64) {
  set_time_limit(120s)
  expect_best_ideas(Plan { ..generators.patchwork_plan(seed), winds: [westerly()] })
}

test "a place that only the second wind can tell from its neighbours is found" {
  // The laundry shelters all of the bedroom's west wall but its last metre. The north wind, which
  // comes first, presses on the whole wall alike.
  var house = House.empty()
  house.add_room(Room { ..room(:bedroom, 6, 2, 9, 7), private_sides: [:top, :right, :bottom] })
  house.add_room(Room { ..room(:laundry, 1, 2, 3, 6), private_sides: grid.Side.all })
  house.add_opening(Opening { edge: upright(9, 4), kind: :window })
  northerly = Wind { ..westerly(), from: :north }
  for winds in [[northerly, westerly()], [westerly(), northerly]] {
    expect changes(Plan { ..plan_of(house), winds }).first_where(it => it is :add(_))
      == Change.add(Opening { edge: upright(6, 6), kind: :louvres, screen: :security })
  }
}

// Sixteen rooms that fill the grid, with an opening in every third metre of wall, and six winds.
test "the largest plan gets its ideas" {
  set_time_limit(120s)
  var house = House.empty()
  for i in 0..16 {
    house.add_room(room(:bedroom, i % 4 * 5, i / 4 * 3, i % 4 * 5 + 5, i / 4 * 3 + 3))
  }

  for i, edge in house.walls() {
    if i % 3 == 0 {
      house.add_opening(Opening { edge, kind: if i % 2 == 0 { :door } else { :vent } })
    }
  }

  winds = Compass.all[..6].map(from => Wind { ..westerly(), from })
  plan = Plan { ..plan_of(house), winds }
  expect ideas(plan).size >= max_openings_suggested
  expect_best_ideas(plan)
}
