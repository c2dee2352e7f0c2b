// Works out what a pointer or an arrow key is aiming at.
import ../rules/grid { Edge, Side }
import ../rules/house { House }
import ./geometry { Frame, Point, metre, middle_of }

// How far from a wall or an opening a press can land and still count, in centimetres.
const reach = 55.0

// How far a press can slip and still be a tap or a click, in pixels. Chromium allows a finger 15.
const finger_slip = 15.0
const mouse_slip = 5.0

// Where a pointer is. `point` is on the plan, and `pixel` is in the window.
pub data Spot { point: Point, pixel: Point }

// A pointer that's down, and where it went down. A pen counts as a finger.
pub data Pointer { id: Int, is_finger: Bool, start: Spot }

// Whether it takes more than a slip to get to this spot.
pub fn Pointer.has_moved(self, now: Spot) -> Bool {
  now.pixel.distance_to(@start.pixel) > if @is_finger { finger_slip } else { mouse_slip }
}

// The frame is drawn as large as fits, in the middle of an element of this size.
pub fn point_in(frame: Frame, pixel: Point, width: F64, height: F64) -> Point {
  scale = max(frame.width / width, frame.height / height)
  frame.centre().plus(Point { x: pixel.x - width / 2.0, y: pixel.y - height / 2.0 }, times: scale)
}

pub fn square_at(point: Point) -> (Int, Int) {
  ((point.x / metre).floor().to_int_clamped(), (point.y / metre).floor().to_int_clamped())
}

fn nearest(edges: [Edge], point: Point) -> Edge? {
  edges.min_by(edge => middle_of(edge).distance_to(point).ordered_bits())
}

pub fn wall_at(house: House, point: Point) -> Edge? {
  edge = try nearest(house.walls(), point)
  away = point.plus(middle_of(edge), times: -1.0)
  if away.x.abs() > reach or away.y.abs() > reach { return none }
  edge
}

pub fn opening_at(house: House, point: Point) -> Size? {
  house.opening_at(try wall_at(house, point))
}

pub fn room_at(house: House, point: Point) -> Size? {
  (x, y) = square_at(point)
  if house.space_at(x, y) is :room(index) { index } else { none }
}

// A metre of one room's wall. `along` is its x, or its y if the wall is upright.
pub data RoomWall { room: Size, side: Side, along: Int }

// If the room has been resized, this is the nearest metre of the same side.
pub fn RoomWall.edge_in(self, house: House) -> Edge {
  house.rooms[@room].rect.edge_at(@side, @along)
}

// A shared wall belongs to the room that the point is in.
pub fn room_wall_at(house: House, point: Point) -> RoomWall? {
  edge = try wall_at(house, point)
  along = if edge.is_upright { edge.y } else { edge.x }
  if room_at(house, point) is some(room) and house.rooms[room].rect.side_of(edge) is some(side) {
    return RoomWall { room, side, along }
  }

  room = try house.rooms.find_where(it => it.rect.side_of(edge) is not none)
  RoomWall { room, side: try house.rooms[room].rect.side_of(edge), along }
}

// Where an opening that's being dragged from `home` should sit.
pub fn landing_place(house: House, home: Edge, point: Point) -> Edge {
  nearest(house.walls().filter(edge => edge == home or house.is_blank(edge)), point) else home
}

pub fn step_toward(side: Side) -> (Int, Int) {
  match side {
    :top => (0, -1)
    :right => (1, 0)
    :bottom => (0, 1)
    :left => (-1, 0)
  }
}

// The nearest blank metre of wall in a direction, favouring those that are straight ahead.
pub fn next_blank(house: House, from: Edge, toward: Side) -> Edge? {
  (dx, dy) = step_toward(toward)
  var best: Edge? = none, least = F64.infinity()
  for edge in house.walls() {
    away = middle_of(edge).plus(middle_of(from), times: -1.0)
    ahead = away.x * F64(dx) + away.y * F64(dy)
    cost = ahead + 3.0 * (away.x * F64(dy) - away.y * F64(dx)).abs()
    if ahead > 0.0 and cost < least and house.is_blank(edge) { (best, least) = (edge, cost) }
  }

  best
}
