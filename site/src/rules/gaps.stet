// Ground that the rooms shut in. A small patch of it is no more outdoors than a cupboard is.
import ./grid { Edge, grid_depth, grid_width }
import ./house { Room }

// In square metres. An enclosed gap of this size or more is a courtyard, and is outdoors.
pub const courtyard_from = 9

// The ground goes on past the grid, so a square may be off it.
pub data Square { x: Int, y: Int }

fn Square.is_on_grid(self) -> Bool { 0 <= @x < grid_width and 0 <= @y < grid_depth }

fn is_ground(rooms: [Room], square: Square) -> Bool {
  not rooms.any(room => room.rect.covers(square.x, square.y))
}

// These are under nine squares of the grid's ground, and all the ground that shares a side with
// them is among them. So the grid's edge encloses nothing.
spec fn is_closed_gap(rooms: [Room], gap: [Square]) -> Bool {
  gap.size < 9 and every square in gap {
    square.is_on_grid() and is_ground(rooms, square) and is_shut_in(rooms, gap, square)
  }
}

spec fn is_shut_in(rooms: [Room], gap: [Square], square: Square) -> Bool {
  every next: Square {
    if (next.x - square.x).abs() + (next.y - square.y).abs() == 1 and is_ground(rooms, next) {
      gap.has(next)
    }
  }
}

// Spreads out from the square, until it runs out of ground or has found enough for a courtyard.
fn is_in_closed_gap(rooms: [Room], start: Square) -> Bool {
  claim result == any gap: List<Square> { gap.has(start) and is_closed_gap(rooms, gap) }
  claim never panics
  claim terminates

  prove every gap: List<Square> {
    if gap.has(start) and is_closed_gap(rooms, gap) { is_hemmed_in(rooms, start) }
  } by {
    if gap.has(start) and is_closed_gap(rooms, gap) { closed_gap_is_hemmed_in(rooms, gap, start) }
  }

  if not is_ground(rooms, start) or not is_hemmed_in(rooms, start) { return false }
  var found: List<Square> = [start], done = 0
  while done < found.size < courtyard_from {
    decreases courtyard_from - done
    invariant 0 <= done <= found.size and found.has(start) and found.all_distinct(it => it)
    invariant done < courtyard_from and found.size < courtyard_from + 4
    invariant every it in found { is_ground(rooms, it) }
    invariant every it in found[..done] { it.is_on_grid() and is_shut_in(rooms, found, it) }
    invariant every gap: List<Square> {
      if gap.has(start) and is_closed_gap(rooms, gap) {
        every it in found { gap.has(it) }
      }
    }

    if not found[done].is_on_grid() { return false }
    found.append(ground_beside(rooms, found[done]).filter(it => not found.has(it)))
    done += 1
  }

  prove every gap: List<Square> {
    if gap.has(start) and is_closed_gap(rooms, gap) { found.size <= gap.size }
  } by {
    if gap.has(start) and is_closed_gap(rooms, gap) { pigeonhole(found, it => it, gap) }
  }

  prove if found.size < courtyard_from { is_closed_gap(rooms, found) }
  found.size < courtyard_from
}

// Whether there's a room somewhere in each of the four directions. That rules out most ground
// quickly, which matters because the search for ideas asks about every opening in every trial.
fn is_hemmed_in(rooms: [Room], start: Square) -> Bool {
  Square { x, y } = start
  rooms.any(it => it.rect.top <= y < it.rect.bottom and it.rect.left < x)
    and rooms.any(it => it.rect.top <= y < it.rect.bottom and it.rect.right > x)
    and rooms.any(it => it.rect.left <= x < it.rect.right and it.rect.top < y)
    and rooms.any(it => it.rect.left <= x < it.rect.right and it.rect.bottom > y)
}

// Just past each end of the gap's row, and of its column, there's a room.
proof fn closed_gap_is_hemmed_in(rooms: [Room], gap: [Square], start: Square) {
  require gap.has(start) and is_closed_gap(rooms, gap)
  claim is_hemmed_in(rooms, start)

  spec row = gap.filter(it => it.y == start.y)
  spec column = gap.filter(it => it.x == start.x)
  if row.min_by(it => it.x) is some(end) {
    prove not is_ground(rooms, Square { ..end, x: end.x - 1 })
  }

  if row.max_by(it => it.x) is some(end) {
    prove not is_ground(rooms, Square { ..end, x: end.x + 1 })
  }

  if column.min_by(it => it.y) is some(end) {
    prove not is_ground(rooms, Square { ..end, y: end.y - 1 })
  }

  if column.max_by(it => it.y) is some(end) {
    prove not is_ground(rooms, Square { ..end, y: end.y + 1 })
  }
}

fn ground_beside(rooms: [Room], square: Square) -> List<Square> {
  Square { x, y } = square
  [
    Square { x: x - 1, y },
    Square { x: x + 1, y },
    Square { x, y: y - 1 },
    Square { x, y: y + 1 },
  ].filter(it => is_ground(rooms, it))
}

// Whether there's a closed gap on either side of this edge.
pub fn is_beside_closed_gap(rooms: [Room], edge: Edge) -> Bool {
  claim result == any gap: List<Square> {
    is_closed_gap(rooms, gap) and any square in gap { is_edge_of(square, edge) }
  }

  (x, y) = if edge.is_upright { (edge.x - 1, edge.y) } else { (edge.x, edge.y - 1) }
  is_in_closed_gap(rooms, Square { x, y })
    or is_in_closed_gap(rooms, Square { x: edge.x, y: edge.y })
}

spec fn is_edge_of(square: Square, edge: Edge) -> Bool {
  if edge.is_upright {
    edge.y == square.y and square.x <= edge.x <= square.x + 1
  } else {
    edge.x == square.x and square.y <= edge.y <= square.y + 1
  }
}

pub fn closed_squares(rooms: [Room]) -> List<Square> {
  List
    .filled_by(grid_width * grid_depth, i => Square { x: i % grid_width, y: i / grid_width })
    .filter(square => is_in_closed_gap(rooms, square))
}
