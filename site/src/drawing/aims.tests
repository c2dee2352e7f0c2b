import ../rules/testing/houses { two_rooms }

fn aim(tool: Tool, x: F64, y: F64) -> Aim { aim_at(two_rooms(), tool, 1, Point { x, y }) }

test "each tool has its own aim at an opening, a blank wall, a floor and the ground" {
  spots = [(890.0, 350.0), (890.0, 450.0), (750.0, 350.0), (1250.0, 350.0)]
  (window, blank) =
    (RoomWall { room: 1, side: :right, along: 3 }, RoomWall { room: 1, side: :right, along: 4 })
  expect spots.map(((x, y)) => aim(:select, x, y))
    == [:grip(:opening(2)), :floor(1), :floor(1), :ground]
  expect spots.map(((x, y)) => aim(:add(:vent), x, y))
    == [:grip(:opening(2)), :new_opening(blank, :vent), :no_wall, :no_wall]
  expect spots.map(((x, y)) => aim(:private_wall, x, y))
    == [:privacy(window), :privacy(blank), :ground, :ground]
}

test "Rooms takes hold of a room, the selected room's handle or the ground" {
  expect aim(:rooms, 890.0, 350.0) == :grip(:room(1, Point { x: 890.0, y: 350.0 }))
  expect aim(:rooms, 910.0, 510.0) == :grip(:corner(1, 0))
  expect aim(:rooms, 190.0, 510.0) == :grip(:new_room((1, 5)))
}
