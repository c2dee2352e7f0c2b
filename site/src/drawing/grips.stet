// What a drag has hold of, and how pulling on it changes the house.
import ../rules/grid { Rect, Side, grid_depth, grid_width }
import ../rules/house { House, Room, are_carried, keeps_habits, keeps_private_walls }
import ./geometry { Point, corner, metre }
import ./picking

const handle_reach = 45.0

// A `corner` grip remembers which of the room's `corners` is opposite, and stays put.
pub type Grip =
  | opening(index: Size)
  | room(index: Size, from: Point)
  | corner(index: Size, fixed: Size)
  | new_room(square: (Int, Int))

pub fn corners(rect: Rect) -> List<(Int, Int)> {
  [
    (rect.left, rect.top),
    (rect.right, rect.top),
    (rect.right, rect.bottom),
    (rect.left, rect.bottom),
  ]
}

// What a press with the Rooms tool takes hold of. Only the selected room has handles.
pub fn room_grip(house: House, selected: Size?, point: Point) -> Grip {
  if selected is some(index) {
    handles = corners(house.rooms[index].rect)
    held = handles.find_where(((x, y)) => corner(x, y).distance_to(point) < handle_reach)
    if held is some(at) { return :corner(index, (at + 2) % 4) }
  }

  index = picking.room_at(house, point) else return :new_room(square_on_grid(point))
  :room(index, point)
}

// The house after a drag to this point. It's none if there's no room to speak of yet, and fails if
// the house refuses the change.
pub fn Grip.pull(self, house: House, point: Point) -> House? {
  claim if succeeds and result is some(next) { keeps_private_walls(house, next) }
  claim if succeeds and result is some(next) {
    match self {
      :room(index, _) | :corner(index, _) => are_carried(house, next, index)
      :opening(_) | :new_room(_) => keeps_habits(house, next)
    }
  }

  var next = copy house
  match self {
    :opening(index) => {
      next.move_opening(index, picking.landing_place(house, house.openings[index].edge, point))
    }
    :room(index, from) => {
      rect = slid(house.rooms[index].rect, in_metres(point.x - from.x), in_metres(point.y - from.y))
      next.place_room(index, rect)
    }
    :corner(index, fixed) => {
      (x, y) = corners(house.rooms[index].rect)[fixed]
      (to_x, to_y) =
        (in_metres(point.x).clamp(0, grid_width), in_metres(point.y).clamp(0, grid_depth))
      rect = try Rect.between(min(x, to_x), min(y, to_y), max(x, to_x), max(y, to_y))
      next.place_room(index, rect)
    }
    :new_room((x, y)) => {
      // A press that stays in its square is only a click on the ground.
      (to_x, to_y) = square_on_grid(point)
      if (to_x, to_y) == (x, y) { return none }
      rect = try Rect.between(min(x, to_x), min(y, to_y), max(x, to_x) + 1, max(y, to_y) + 1)
      next.add_room(new_room(house, rect))
    }
  }

  next
}

// The rectangle moved as far as it can go without leaving the grid.
pub fn slid(rect: Rect, across: Int, down: Int) -> Rect {
  left = (rect.left + across).clamp(0, grid_width - rect.width())
  top = (rect.top + down).clamp(0, grid_depth - rect.depth())
  Rect { left, top, right: left + rect.width(), bottom: top + rect.depth() }
}

// Where an arrow key takes a room, which is over any places that the house refuses. If there's no
// space beyond them, it's one metre on, for the house to refuse.
pub fn stepped(house: House, index: Size, toward: Side) -> Rect {
  (across, down) = picking.step_toward(toward)
  rect = house.rooms[index].rect
  for metres in 1..grid_width {
    next = slid(rect, across * metres, down * metres)
    var trial = copy house
    trial.place_room(index, next) catch _ { continue }
    return next
  }

  slid(rect, across, down)
}

pub fn new_room(house: House, rect: Rect) -> Room {
  var number = house.rooms.size + 1
  while house.rooms.any(room => room.name == "Room {number}") { number += 1 }
  Room { name: "Room {number}", kind: :living, rect }
}

// The first place on the grid where a room of three metres square would fit, or else a smaller one.
pub fn free_place(house: House) -> Rect? {
  for size in reverse 1..=3 {
    for top in 0..=grid_depth - size {
      for left in 0..=grid_width - size {
        rect = Rect { left, top, right: left + size, bottom: top + size }
        if not house.rooms.any(room => room.rect.overlaps(rect)) { return rect }
      }
    }
  }

  none
}

fn in_metres(length: F64) -> Int { (length / metre).round().to_int_clamped() }

fn square_on_grid(point: Point) -> (Int, Int) {
  (x, y) = picking.square_at(point)
  (x.clamp(0, grid_width - 1), y.clamp(0, grid_depth - 1))
}
