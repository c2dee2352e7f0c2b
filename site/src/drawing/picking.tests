import ../rules/testing/houses { level, two_rooms, upright }

fn at(x: F64, y: F64) -> Point { Point { x, y } }

test "a pixel is placed in a frame that doesn't fill its element" {
  frame = Frame { x: 100.0, y: 100.0, width: 400.0, height: 200.0 }
  expect point_in(frame, at(0.0, 50.0), 200.0, 200.0) == at(100.0, 100.0)
  expect point_in(frame, at(300.0, 100.0), 400.0, 100.0) == at(500.0, 300.0)
}

test "a finger may slip 15 pixels and a mouse 5, wherever that is on the plan" {
  (is_finger, slip) = each((true, 15.0), (false, 5.0))
  pointer = Pointer { id: 1, is_finger, start: Spot { point: at(0.0, 0.0), pixel: at(40.0, 40.0) } }
  expect not pointer.has_moved(Spot { point: at(900.0, 0.0), pixel: at(40.0 + slip, 40.0) })
  expect pointer.has_moved(Spot { point: at(0.0, 0.0), pixel: at(40.0, 39.5 - slip) })
}

test "a press picks the wall that it's close to" {
  expect wall_at(two_rooms(), at(310.0, 230.0)) == level(3, 2)
  expect wall_at(two_rooms(), at(400.0, 350.0)) is none
  expect opening_at(two_rooms(), at(620.0, 340.0)) == 1
  expect opening_at(two_rooms(), at(620.0, 240.0)) is none
}

test "a dragged opening lands beside one that's in its way" {
  expect landing_place(two_rooms(), upright(2, 3), at(600.0, 360.0)) == upright(6, 4)
  expect landing_place(two_rooms(), upright(2, 3), at(190.0, 360.0)) == upright(2, 3)
}

test "an arrow goes along a wall, round a corner, and stops at the end of the house" {
  expect next_blank(two_rooms(), upright(2, 3), :top) == upright(2, 2)
  expect next_blank(two_rooms(), upright(2, 2), :top) == level(2, 2)
  expect next_blank(two_rooms(), level(2, 2), :top) is none
}
