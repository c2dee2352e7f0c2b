// The plan is drawn on a grid of one-metre squares, with x going right and y going down.
import json { Json }

pub const grid_width = 20
pub const grid_depth = 14

pub type Column = Int where 0 <= it <= grid_width
pub type Row = Int where 0 <= it <= grid_depth

// A side of a room as it's drawn. Its bearing is in degrees clockwise from the top of the plan.
pub table Side | bearing: Int {
  top          | 0
  right        | 90
  bottom       | 180
  left         | 270
}

pub fn Side.is_upright(self) -> Bool { self is :left | :right }

pub fn Side.opposite(self) -> Side {
  match self {
    :top => :bottom
    :right => :left
    :bottom => :top
    :left => :right
  }
}

// One metre of a grid line. It starts at the corner (x, y), and runs down if it's upright and to
// the right if it isn't.
pub data Edge { x: Column, y: Row, is_upright: Bool }
pub Edge is Json

// A room's floor. The right and bottom lines are just past its last squares.
pub data Rect { left: Column, top: Row, right: Column, bottom: Row }
  where left < right and top < bottom

pub Rect is Json

// It's none if the rectangle would be empty, or wouldn't fit on the grid.
pub fn Rect.between(left: Int, top: Int, right: Int, bottom: Int) -> Rect? {
  if not (0 <= left < right <= grid_width and 0 <= top < bottom <= grid_depth) { return none }
  Rect { left, top, right, bottom }
}

// Its top left corner stays put.
pub fn Rect.resized(self, width: Int, depth: Int) -> Rect? {
  Rect.between(@left, @top, try width.checked_add(@left), try depth.checked_add(@top))
}

pub fn Rect.width(self) -> Int { @right - @left }
pub fn Rect.depth(self) -> Int { @bottom - @top }
pub fn Rect.area(self) -> Int { @width() * @depth() }

pub fn Rect.covers(self, x: Int, y: Int) -> Bool { @left <= x < @right and @top <= y < @bottom }

pub fn Rect.overlaps(self, other: Rect) -> Bool {
  claim every x: Int, y: Int {
    if @covers(x, y) and other.covers(x, y) { result }
  }

  @left < other.right and other.left < @right and @top < other.bottom and other.top < @bottom
}

// Which of the rectangle's sides the edge is part of, if any.
pub fn Rect.side_of(self, edge: Edge) -> Side? {
  // An edge is part of a side when the floor is on just one side of it.
  spec is_before = if edge.is_upright {
    @covers(edge.x - 1, edge.y)
  } else {
    @covers(edge.x, edge.y - 1)
  }

  spec is_after = @covers(edge.x, edge.y)
  claim (result == some(if edge.is_upright { Side.right } else { Side.bottom }))
    == (is_before and not is_after)
  claim (result == some(if edge.is_upright { Side.left } else { Side.top }))
    == (is_after and not is_before)
  claim (result is none) == (is_before == is_after)

  if edge.is_upright and @top <= edge.y < @bottom {
    if edge.x == @left { return :left }
    if edge.x == @right { return :right }
  }

  if not edge.is_upright and @left <= edge.x < @right {
    if edge.y == @top { return :top }
    if edge.y == @bottom { return :bottom }
  }

  none
}

// The side that the other rectangle stands against. Meeting at a corner doesn't count.
pub fn Rect.side_against(self, other: Rect) -> Side? {
  if @top < other.bottom and other.top < @bottom {
    if other.right == @left { return :left }
    if other.left == @right { return :right }
  }

  if @left < other.right and other.left < @right {
    if other.bottom == @top { return :top }
    if other.top == @bottom { return :bottom }
  }

  none
}

// The edge on this side that's nearest to `along`, which is a y for an upright side and else an x.
pub fn Rect.edge_at(self, side: Side, along: Int) -> Edge {
  claim @side_of(result) == some(side)

  x = along.clamp(@left, @right - 1)
  y = along.clamp(@top, @bottom - 1)
  match side {
    :top => Edge { x, y: @top, is_upright: false }
    :bottom => Edge { x, y: @bottom, is_upright: false }
    :left => Edge { x: @left, y, is_upright: true }
    :right => Edge { x: @right, y, is_upright: true }
  }
}

pub fn Rect.edges(self, side: Side) -> List<Edge> {
  claim every edge: Edge { result.has(edge) == (@side_of(edge) == some(side)) }

  (start, length) = if side.is_upright() { (@top, @depth()) } else { (@left, @width()) }
  List.filled_by(length, step => @edge_at(side, start + step))
}

// Where an edge of this rectangle ends up when the rectangle becomes `next`. It travels with a
// wall that slides, and stays as near as it can on one that's stretched.
pub fn Rect.carry(self, edge: Edge, next: Rect) -> Edge {
  claim if @side_of(edge) is some(side) {
    next.side_of(result) == some(side)
  } else {
    result == edge
  }

  side = @side_of(edge) else return edge
  along = if edge.is_upright {
    edge.y + if @depth() == next.depth() { next.top - @top } else { 0 }
  } else {
    edge.x + if @width() == next.width() { next.left - @left } else { 0 }
  }

  next.edge_at(side, along)
}
