fn inlet(pressure: F64, room: Size, area: F64) -> Gap {
  Gap { from: :outdoors(pressure), to: :indoors(room), area }
}

test "gaps in a row act as one smaller gap" {
  // Areas of 3 and 4 in a row act as 2.4, since 1/9 + 1/16 = 1/2.4², and the drop's root is 0.5.
  solution = solve([inlet(0.15, 0, 3.0), inlet(-0.1, 0, 4.0)], 1)
  expect solution.flows[0].is_near(1.2, 1e-6) and solution.flows[1].is_near(-1.2, 1e-6)
  expect solution.pressures[0].is_near(-0.01, 1e-6)
}

test "nothing flows into a dead end, between equal pressures, or in a sealed room" {
  sealed = Gap { from: :indoors(2), to: :indoors(3), area: 2.0 }
  solution = solve([inlet(0.6, 0, 1.0), inlet(-0.4, 1, 1.0), inlet(-0.4, 1, 0.3), sealed], 5)
  expect solution.flows.all(flow => flow.is_near(0.0, 1e-6))
}

type Place = Int where 0 <= it < 12
type Hundredths = Int where 9 <= it <= 120

// Eight of the places are rooms, and four are outdoors.
fn end_at(place: Place) -> End {
  if place < 8 { :indoors(place) } else { :outdoors([0.6, 0.32, -0.36, -0.53][place - 8]) }
}

test "in any network, every gap obeys the square root law and every room balances" (
  links: List<(Place, Place, Hundredths)>,
) {
  gaps =
    links.map(((a, b, size)) => Gap { from: end_at(a), to: end_at(b), area: F64(size) / 100.0 })
  solution = solve(gaps, 8)
  var surplus = List.filled(8, 0.0)
  for i, gap in gaps {
    flow = solution.flows[i]
    drop = gap.drop(solution.pressures)
    expect flow.is_near(gap.area * drop.abs().sqrt().copysign(drop), 2e-4)
    if gap.from is :indoors(room) { surplus[room] -= flow }
    if gap.to is :indoors(room) { surplus[room] += flow }
  }

  expect surplus.all(left => left.is_near(0.0, 1e-6))
}
