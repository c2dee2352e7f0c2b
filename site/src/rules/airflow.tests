import ./testing/generators { RoomCount, Sketch, rambling_plan }
import ./testing/houses {
  first_room_changes, level, lone_bedroom, plan_of, two_rooms, upright, westerly,
}
import ./testing/models

fn blow(built: House, arrangement: Arrangement) -> Airflow {
  airflow(plan_of(built), westerly(), arrangement)
}

test "a breeze goes straight through two rooms by day" {
  // The gaps of 1, 1.6 and 0.5 m² in a row act as 0.4307 m². The pressure drops by 0.9676, and the
  // wind is 2.5 m/s, so the flow is 0.6 × 0.4307 × √0.9676 × 2.5 = 0.6355 m³/s.
  air = blow(two_rooms(), :day)
  expect air.routes.map(route => route.litres) == [636]
  expect air.routes[0].crossings.map(it => it.to) == [:room(0), :room(1), :outside]
}

test "the shut bedroom door stops it at night, and a vent lets it through again" {
  var house = two_rooms()
  expect blow(house, :night).routes.is_empty()

  // The gaps of 1, 0.3 and 0.5 m² in a row act as 0.2491 m².
  house.add_opening(Opening { edge: upright(6, 2), kind: :vent })
  air = blow(house, :night)
  expect [0, 1, 2, 3].map(opening => air.through(opening)) == [368, 0, 368, 368]
}

test "a grille lets a vent's air through a door that's shut for a time, but not one that's kept shut" {
  // These are the flows through the open door and through the vent, above.
  (habit, by_day, at_night) = each(
    (parts.Habit.left_open, 636, 368),
    (parts.Habit.day_only, 636, 368),
    (parts.Habit.night_only, 368, 368),
    (parts.Habit.kept_shut, 0, 0),
  )

  var house = two_rooms()
  house.set_grille(1, true)
  house.set_habit(1, habit)
  expect Arrangement.all.map(it => blow(house, it).through(1)) == [by_day, at_night]
}

test "an outside door's grille has the door's screen" {
  // The gaps of 0.15 and 0.5 m² in a row act as 0.1437 m².
  var house = lone_bedroom(2, 4)
  house.set_fitting(0, :door, :security)
  house.set_grille(0, true)
  house.set_habit(0, :day_only)
  expect blow(house, :night).through(0) == 212
}

test "a security screen halves an opening" {
  // The gaps of 1, 1.6 and 0.25 m² in a row act as 0.2398 m².
  var house = two_rooms()
  house.set_fitting(2, :window, :security)
  expect blow(house, :day).entering(:room(1)) == 354
}

test "each habit lets air through at just the times that it says" {
  var house = two_rooms()
  house.set_fitting(1, :doorway, :bare)
  var times = List<List<Arrangement>>()
  for habit in parts.Habit.all {
    house.set_habit(0, habit)
    times.push(Arrangement.all.filter(arrangement => blow(house, arrangement).through(0) > 0))
  }

  expect times == [[:day, :night], [:day], [:night], []]
}

test "a breeze splits between two ways out, in proportion to their sizes" {
  var house = two_rooms()
  house.add_opening(Opening { edge: upright(9, 4), kind: :louvres })

  // The gaps of 1, 1.6 and 1.5 m² in a row act as 0.7382 m², which passes 1089 litres.
  expect blow(house, :day).routes.map(route => route.litres) == [726, 363]
}

test "an east wind takes the same route backward, and a calm moves nothing" {
  plan = plan_of(two_rooms())
  air = airflow(plan, Wind { ..westerly(), from: :east }, :day)
  expect air.routes[0].crossings.map(it => it.opening) == [2, 1, 0]
  expect airflow(plan, Wind { ..westerly(), speed: 0 }, :day).routes.is_empty()
}

test "the routes account for all that the solver found, but for rounding" (
  sketch: Sketch,
  arrangement: Arrangement,
) {
  plan = sketch.build()
  air = airflow(plan, sketch.wind, arrangement)
  found = streams(plan, sketch.wind, arrangement)
  for stream in found {
    expect F64(air.through(stream.crossing.opening)).is_near(stream.litres, F64(found.size) / 2.0)
  }
}

// The litres a second that README.md's model sends through each opening, rightward or downward.
// The solver only supplies a guess. Just one set of flows obeys the flow law and balances every
// room, so checking those two things shows that the guess is right.
fn model_flows(plan: Plan, wind: Wind, arrangement: Arrangement) -> List<F64> {
  var gaps = List<Gap>(), places = List<Size>()
  closed = models.closed_ground(plan.house)
  for index, opening in plan.house.openings {
    var from = End.outdoors(plan.pressure_at(opening.edge, wind.from) else 0.0), to = from
    var is_shut = opening.habit == :kept_shut
      or (opening.habit, arrangement) is (:day_only, :night) | (:night_only, :day)
    is_secure_way_out = opening.screen == :security
      and plan.house.rooms.count(it => it.rect.side_of(opening.edge) is not none) == 1
    for number, room in plan.house.rooms {
      side = room.rect.side_of(opening.edge) else continue
      if side is :right | :bottom { from = :indoors(number) } else { to = :indoors(number) }
      if (room.kind, opening.kind, arrangement) is (:bedroom, :door, :night)
          and not is_secure_way_out {
        is_shut = true
      }
    }

    is_sealed = opening.habit == :kept_shut or (is_shut and not opening.has_grille)
    if is_sealed or models.is_beside(opening.edge, closed) { continue }
    area = if is_shut { 0.3 } else { opening.kind.area }
    gaps.push(Gap { from, to, area: 0.6 * area * opening.screen.passes })
    places.push(index)
  }

  guess = network.solve(gaps, plan.house.rooms.size)
  metres_a_second = F64(wind.speed) * 1000.0 / 3600.0 * plan.shelter.reaches
  var flows = List.filled(plan.house.openings.size, 0.0)
  var surplus = List.filled(plan.house.rooms.size, 0.0)
  for i, gap in gaps {
    flow = guess.flows[i]
    drop = pressure(gap.from, guess.pressures) - pressure(gap.to, guess.pressures)
    expect flow.is_near(gap.area * drop.abs().sqrt().copysign(drop), 2e-4)
    if gap.from is :indoors(room) { surplus[room] -= flow }
    if gap.to is :indoors(room) { surplus[room] += flow }
    flows[places[i]] = flow * metres_a_second * 1000.0
  }

  expect surplus.all(left => left.is_near(0.0, 1e-6))
  flows
}

fn pressure(end: End, in_rooms: [F64]) -> F64 {
  match end {
    :indoors(room) => in_rooms[room]
    :outdoors(outside) => outside
  }
}

// Returns how many litres a second go through the house.
fn expect_model_flows(plan: Plan, wind: Wind, arrangement: Arrangement) -> Int {
  air = airflow(plan, wind, arrangement)
  flows = model_flows(plan, wind, arrangement)

  // Each route is rounded to a litre. One that rounds to nothing isn't listed, but there's at most
  // one route for each opening that air goes through.
  unlisted = flows.count(litres => litres.abs() > 0.01) - air.routes.size
  for index, litres in flows {
    sides = plan.house.spaces_beside(plan.house.openings[index].edge)
    (from, to) = if litres < 0.0 { (sides.1, sides.0) } else { sides }
    rounded = air.routes.count(route => route.through(index) > 0) + unlisted
    expect air.making(Crossing { opening: index, from, to }) == air.through(index)
    expect F64(air.through(index)).is_near(litres.abs(), 0.5 * F64(rounded) + 0.02)
  }

  air.entering(:outside)
}

test "in a house of any shape, each opening carries what the model says" (
  seed: u64,
  rooms: RoomCount,
) {
  set_time_limit(120s)
  plan = rambling_plan(seed, rooms)
  for wind in plan.winds {
    for arrangement in Arrangement.all { _ = expect_model_flows(plan, wind, arrangement) }
  }
}

test "in a house full of gaps, air goes through the courtyards and not the closed ones" (
  seed: u64,
) {
  set_time_limit(120s)
  plan = generators.patchwork_plan(seed)
  for arrangement in Arrangement.all { _ = expect_model_flows(plan, westerly(), arrangement) }
}

test "a strong wind blows through sixteen rooms, by day and at night" {
  set_time_limit(120s)
  plan = rambling_plan(u64(each(0..25)), 16)
  wind = Wind { ..plan.winds[0], speed: 60 }
  for arrangement in Arrangement.all { expect expect_model_flows(plan, wind, arrangement) > 0 }
}

test "a breeze goes the whole length of sixteen rooms in a row" {
  // Seventeen doorways of 2 m² in a row act as 2 / √17 = 0.4851 m², so the flow is
  // 0.6 × 0.4851 × √0.9676 × 2.5 = 0.7157 m³/s.
  var house = House.empty()
  for x in 0..16 { house.add_room(houses.room(:bedroom, x, 2, x + 1, 5)) }
  for x in 0..=16 {
    house.add_opening(Opening { edge: upright(x, 3), kind: :doorway })
  }

  air = blow(house, :night)
  expect List.filled_by(16, room => air.entering(:room(room))) == List.filled(16, 716)
}

test "the grid can be full of rooms, with every metre of wall open" {
  set_time_limit(120s)
  var house = House.empty()
  for i in 0..16 {
    house.add_room(houses.room(:hall, i % 4 * 5, i / 4 * 3, i % 4 * 5 + 5, i / 4 * 3 + 3))
  }

  for edge in house.walls() { house.add_opening(Opening { edge, kind: :doorway }) }
  gale = Wind { ..westerly(), from: each(:west, :north, :south_east), speed: 60 }
  expect expect_model_flows(Plan { ..plan_of(house), shelter: :open_ground }, gale, :day) > 100_000
}

test "a window lets air out into a courtyard of nine square metres, but not into a smaller gap" {
  (width, depth, changes) = each((3, 3, 97), (2, 4, 0))
  var house = lone_bedroom(2, 4)
  (right, bottom) = (5 + width, 4 + depth)
  house.add_room(houses.room(:hall, 5, 3, right, 4))
  house.add_room(houses.room(:hall, right, 4, right + 1, bottom))
  house.add_room(houses.room(:hall, 5, bottom, right, bottom + 1))
  if depth == 4 { house.add_room(houses.room(:hall, 4, 7, 5, 8)) }
  expect first_room_changes(plan_of(house)) == [changes, changes]
}

test "a bedroom's outside door follows its habit at night if it has a security screen" {
  (screen, habit, by_day, at_night) = each(
    (parts.Screen.security, parts.Habit.left_open, 92, 92),
    (parts.Screen.security, parts.Habit.day_only, 92, 0),
    (parts.Screen.fly, parts.Habit.left_open, 99, 0),
  )

  var house = lone_bedroom(2, 4)
  house.set_fitting(0, :door, screen)
  house.set_habit(0, habit)
  expect first_room_changes(plan_of(house)) == [by_day, at_night]
}

test "a security door between a bedroom and a hall is still shut at night" {
  var house = two_rooms()
  house.describe_room(0, "Hall", :hall)
  house.set_fitting(1, :door, :security)
  expect blow(house, :day).through(1) > 0 and blow(house, :night).through(1) == 0
}
