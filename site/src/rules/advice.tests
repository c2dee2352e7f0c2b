import ./helpers { Sketch, level, plan_of, room, two_rooms, upright, westerly }
import ./wind { Compass, Wind }

fn changes(plan: Plan) -> List<Change> { ideas(plan).map(idea => idea.change) }

test "a vent beside the shut bedroom door is the best idea" {
  // It lets 368 litres a second through at night, which makes both rooms breezy.
  best = ideas(plan_of(two_rooms()))[0]
  expect best.change == :add(Opening { edge: upright(6, 2), kind: :vent })
  expect best.score.points() == 100
}

test "with that wall private, the ideas are louvres in other walls" {
  var house = two_rooms()
  house.mark_private(0, :right, true)
  house.mark_private(0, :top, true)

  // The bedroom's come first, since it matters more at night.
  expect changes(plan_of(house)) == [level(7, 2), level(7, 5), level(3, 5)].map(edge => {
    Change.add(Opening { edge, kind: :louvres, screen: :security })
  })
}

test "a house that's side on to the wind is told to turn, by no more than it needs" {
  var house = two_rooms()
  house.set_fitting(1, :doorway, :bare)
  var plan = Plan { ..plan_of(house), turn: 90 }
  expect changes(plan).has(:turn_to(105))

  plan.turn = 105
  expect changes(plan).is_empty()
}

test "an idea is refused once its wall has been marked private, or filled" {
  var plan = plan_of(two_rooms())
  change = changes(plan)[0]
  once = with_change(plan, change) else panic("it should fit")
  expect with_change(once, change) is none

  plan.house.mark_private(1, :left, true)
  expect with_change(plan, change) is none
}

test "a bathroom is never vented into another room" {
  var house = two_rooms()
  house.describe_room(0, "Bathroom", :bathroom)
  expect changes(plan_of(house)).all(change => change is not :add(Opening { kind: :vent, .. }))
}

test "no metre of wall and no turn does better than the first idea" (sketch: Sketch) {
  set_time_limit(120s)
  plan = sketch.build()
  openings = plan.house.walls().filter_map(edge => opening_for(plan.house, edge))
  every_change = openings.map(opening => Change.add(opening))
    + List.filled_by(24, i => Change.turn_to((plan.turn + 15 * i) % 360))
  best = every_change
      .filter_map(change => try_out(plan, change))
      .max_by(idea => idea.score.hundredths)
    else panic("a turn always fits")

  if best.score.points() > survey(plan).score(plan).points() {
    expect ideas(plan)[0].score == best.score
  } else {
    expect ideas(plan).is_empty()
  }
}

// Sixteen rooms that fill the grid, with an opening in every third metre of wall, and six winds.
test "the largest plan gets its ideas" {
  var house = House.empty()
  for i in 0..16 {
    house.add_room(room(:bedroom, i % 4 * 5, i / 4 * 3, i % 4 * 5 + 5, i / 4 * 3 + 3))
  }

  for i, edge in house.walls() {
    if i % 3 == 0 {
      house.add_opening(Opening { edge, kind: if i % 2 == 0 { :door } else { :vent } })
    }
  }

  winds = Compass.all[..6].map(from => Wind { ..westerly(), from })
  expect ideas(Plan { ..plan_of(house), winds }).size >= max_openings_suggested
}
