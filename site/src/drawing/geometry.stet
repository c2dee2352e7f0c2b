// Positions in the drawing, which is measured in centimetres.
import ../rules/gaps
import ../rules/grid { Edge, Rect, Side }
import ../rules/house { House }

pub const metre = 100.0

// The ground that shows round the house, in metres.
const margin = 1.6

pub data Point { x: F64, y: F64 }

pub fn Point.plus(self, other: Point, times: F64 = 1.0) -> Point {
  Point { x: @x + other.x * times, y: @y + other.y * times }
}

pub fn Point.scaled(self, by: F64) -> Point { Point { x: @x * by, y: @y * by } }

pub fn Point.distance_to(self, other: Point) -> F64 { (@x - other.x).hypot(@y - other.y) }

// As it's written in an SVG path.
pub fn Point.spelled(self) -> Text { "{@x.to_fixed(0)} {@y.to_fixed(0)}" }

pub fn corner(x: Int, y: Int) -> Point { Point { x: F64(x) * metre, y: F64(y) * metre } }

pub fn centre_of(rect: Rect) -> Point {
  Point {
    x: F64(rect.left + rect.right) * metre / 2.0,
    y: F64(rect.top + rect.bottom) * metre / 2.0,
  }
}

// A step of one centimetre along the edge.
pub fn along(edge: Edge) -> Point {
  if edge.is_upright { Point { x: 0.0, y: 1.0 } } else { Point { x: 1.0, y: 0.0 } }
}

// A step of one centimetre through the edge, to the right or downward.
pub fn through(edge: Edge) -> Point { Point { x: along(edge).y, y: along(edge).x } }

pub fn middle_of(edge: Edge) -> Point {
  corner(edge.x, edge.y).plus(along(edge), times: metre / 2.0)
}

// The part of the ground that's in view.
pub data Frame { x: F64, y: F64, width: F64, height: F64 }

pub fn Frame.whole_grid() -> Frame {
  Frame.around(Rect { left: 0, top: 0, right: grid.grid_width, bottom: grid.grid_depth }, 0.5)
}

// A small house is given more ground, so that it isn't drawn huge.
pub fn Frame.fitting(house: House) -> Frame {
  var bounds = house.rooms.first()?.rect else return Frame.whole_grid()
  for room in house.rooms {
    bounds = Rect {
      left: min(bounds.left, room.rect.left),
      top: min(bounds.top, room.rect.top),
      right: max(bounds.right, room.rect.right),
      bottom: max(bounds.bottom, room.rect.bottom),
    }
  }

  Frame.around(bounds, max(margin, F64(12 - max(bounds.width(), bounds.depth())) / 2.0))
}

fn Frame.around(rect: Rect, metres: F64) -> Frame {
  Frame {
    x: (F64(rect.left) - metres) * metre,
    y: (F64(rect.top) - metres) * metre,
    width: (F64(rect.width()) + 2.0 * metres) * metre,
    height: (F64(rect.depth()) + 2.0 * metres) * metre,
  }
}

pub fn Frame.centre(self) -> Point { Point { x: @x + @width / 2.0, y: @y + @height / 2.0 } }

// An SVG path of all the walls, with a gap for each opening.
pub fn wall_path(house: House) -> Text {
  var path = ""
  for edge in house.walls() {
    pieces: List<(F64, F64)> = if house.is_blank(edge) {
      [(0.0, metre)]
    } else {
      [(0.0, 2.0), (98.0, metre)]
    }

    start = corner(edge.x, edge.y)
    for (from, to) in pieces {
      path.add(
        "M{start.plus(along(edge), times: from).spelled()}L{start.plus(along(edge), times: to).spelled()}"
      )
    }
  }

  path
}

// An SVG path round each square of the closed gaps.
pub fn gap_path(house: House) -> Text {
  gaps.closed_squares(house.rooms)
    .map(it => "M{corner(it.x, it.y).spelled()}h{metre}v{metre}h{-metre}Z")
    .join("")
}

// An SVG path that runs just inside one of a room's walls.
pub fn lining(rect: Rect, side: Side) -> Text {
  inset = 15.0
  (near, far) = (corner(rect.left, rect.top), corner(rect.right, rect.bottom))
  match side {
    :top => "M{near.x} {near.y + inset}H{far.x}"
    :bottom => "M{near.x} {far.y - inset}H{far.x}"
    :left => "M{near.x + inset} {near.y}V{far.y}"
    :right => "M{far.x - inset} {near.y}V{far.y}"
  }
}

pub fn grid_path() -> Text {
  far = corner(grid.grid_width, grid.grid_depth)
  var path = ""
  for x in 0..=grid.grid_width { path.add("M{corner(x, 0).spelled()}V{far.y}") }
  for y in 0..=grid.grid_depth { path.add("M{corner(0, y).spelled()}H{far.x}") }
  path
}
