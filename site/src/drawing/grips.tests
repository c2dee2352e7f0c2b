import ../rules/testing/generators { RoomCount, rambling_plan }
import ../rules/testing/houses { room }

test "an arrow key takes a room to the nearest place that a drag in that direction could" (
  seed: u64,
  rooms: RoomCount,
  toward: Side,
) {
  house = rambling_plan(seed, rooms).house
  (across, down) = picking.step_toward(toward)
  start = corner(0, 0)
  for index, it in house.rooms {
    for metres in 1..grid_width {
      end = corner(across * metres, down * metres)
      dragged = (Grip.room(index, start).pull(house, end) catch _ { none }) else continue
      if dragged.rooms[index].rect == it.rect { continue }
      expect stepped(house, index, toward) == dragged.rooms[index].rect
      break
    }
  }
}

test "there's a place for a new room just when some square is free" {
  (width, depth) = (grid_width - each(0..5), grid_depth - each(0..5))
  var house = House.empty()
  house.add_room(room(:hall, 0, 0, width, grid_depth))
  if width < grid_width { house.add_room(room(:hall, width, 0, grid_width, depth)) }

  side = min(3, min(grid_width - width, grid_depth - depth))
  expect free_place(house) == Rect.between(width, depth, width + side, depth + side)
}
