import ./helpers { Sketch, level, plan_of, two_rooms, upright, westerly }

fn blow(built: House, arrangement: Arrangement) -> Airflow {
  airflow(plan_of(built), westerly(), arrangement)
}

test "a breeze goes straight through two rooms by day" {
  // The gaps of 1, 1.6 and 0.5 m² in a row act as 0.4307 m². The pressure drops by 0.9676, and the
  // wind is 2.5 m/s, so the flow is 0.6 × 0.4307 × √0.9676 × 2.5 = 0.6355 m³/s.
  air = blow(two_rooms(), :day)
  expect air.routes.map(route => route.litres) == [636]
  expect air.routes[0].crossings.map(it => it.to) == [:room(0), :room(1), :outside]
}

test "the shut bedroom door stops it at night, and a vent lets it through again" {
  var house = two_rooms()
  expect blow(house, :night).routes.is_empty()

  // The gaps of 1, 0.3 and 0.5 m² in a row act as 0.2491 m².
  house.add_opening(Opening { edge: upright(6, 2), kind: :vent })
  air = blow(house, :night)
  expect [0, 1, 2, 3].map(opening => air.through(opening)) == [368, 0, 368, 368]
}

test "a security screen halves an opening" {
  // The gaps of 1, 1.6 and 0.25 m² in a row act as 0.2398 m².
  var house = two_rooms()
  house.set_fitting(2, :window, :security)
  expect blow(house, :day).entering(:room(1)) == 354
}

test "each habit lets air through at just the times that it says" {
  var house = two_rooms()
  house.set_fitting(1, :doorway, :bare)
  var times = List<List<Arrangement>>()
  for habit in parts.Habit.all {
    house.set_habit(0, habit)
    times.push(Arrangement.all.filter(arrangement => blow(house, arrangement).through(0) > 0))
  }

  expect times == [[:day, :night], [:day], [:night], []]
}

test "a breeze splits between two ways out, in proportion to their sizes" {
  var house = two_rooms()
  house.add_opening(Opening { edge: upright(9, 4), kind: :louvres })

  // The gaps of 1, 1.6 and 1.5 m² in a row act as 0.7382 m², which passes 1089 litres.
  expect blow(house, :day).routes.map(route => route.litres) == [726, 363]
}

test "an east wind takes the same route backward, and a calm moves nothing" {
  plan = plan_of(two_rooms())
  air = airflow(plan, Wind { ..westerly(), from: :east }, :day)
  expect air.routes[0].crossings.map(it => it.opening) == [2, 1, 0]
  expect airflow(plan, Wind { ..westerly(), speed: 0 }, :day).routes.is_empty()
}

test "the routes account for all that the solver found, but for rounding" (
  sketch: Sketch,
  arrangement: Arrangement,
) {
  plan = sketch.build()
  air = airflow(plan, sketch.wind, arrangement)
  found = streams(plan, sketch.wind, arrangement)
  for stream in found {
    expect F64(air.through(stream.crossing.opening)).is_near(stream.litres, F64(found.size) / 2.0)
  }
}
