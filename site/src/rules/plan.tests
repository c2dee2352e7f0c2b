import ./helpers { plan_of, room, two_rooms, upright, level }

test "turning the house turns its walls into the wind" {
  var plan = plan_of(two_rooms())
  expect plan.pressure_at(upright(2, 3), :west) == wind.pressure_coefficient(0)
  expect plan.pressure_at(upright(9, 3), :west) == wind.pressure_coefficient(180)
  expect plan.pressure_at(upright(6, 3), :west) is none

  // A quarter turn to the left brings the top wall round to the west.
  plan.turn_by(-90)
  expect plan.turn == 270 and plan.outlook(:top) == :west and plan.outlook(:left) == :south
  expect plan.pressure_at(level(3, 2), :west) == wind.pressure_coefficient(0)
  expect plan.pressure_at(upright(2, 3), :west) == wind.pressure_coefficient(90)
}

test "a wall behind another part of the house is in its lee" {
  var plan = plan_of(two_rooms())
  plan.house.add_room(room(:laundry, 11, 3, 13, 8))
  expect plan.pressure_at(upright(11, 4), :west) == wind.pressure_coefficient(180)
  expect plan.pressure_at(upright(11, 5), :west) == wind.pressure_coefficient(0)
}
