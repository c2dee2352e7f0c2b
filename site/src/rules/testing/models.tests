// The slow models that several files' tests compare with. They're written from README.md's words,
// and apart from the code that they check, so that a slip there can't hide.
import ../grid { Edge }
import ../help_alterations { Alteration }
import ../house { House, Opening, Room }
import ../plan { Plan }
import ./houses { level, upright }

// The squares in closed gaps, found the slow way. Each square of bare ground starts with a number
// of its own, and takes any lower one from its neighbours, until each patch has just one.
pub fn closed_ground(built: House) -> Set<(Int, Int)> {
  var patches = Map<(Int, Int), Int>()
  for y in 0..grid.grid_depth {
    for x in 0..grid.grid_width {
      is_on_rim = x == 0 or y == 0 or x == grid.grid_width - 1 or y == grid.grid_depth - 1
      if built.rooms.any(it => it.rect.covers(x, y)) { continue }
      patches[(x, y)] = if is_on_rim { 0 } else { y * grid.grid_width + x }
    }
  }

  loop {
    last = copy patches
    for (x, y) in last.keys() {
      near = [(x, y), (x - 1, y), (x + 1, y), (x, y - 1), (x, y + 1)]
      patches[(x, y)] = near.filter_map(it => patches.get(it)).min() else panic("it has a number")
    }

    if patches == last { break }
  }

  numbers = patches.values()
  Set.of(patches.keys().filter(square => {
    patches.get(square) != 0 and numbers.count(it => patches.get(square) == it) < 9
  }))
}

pub fn is_beside(edge: Edge, squares: Set<(Int, Int)>) -> Bool {
  squares.has((edge.x, edge.y))
    or squares.has(if edge.is_upright { (edge.x - 1, edge.y) } else { (edge.x, edge.y - 1) })
}

// The rooms that have this metre of wall. There are none if it's private or has a closed gap
// behind.
fn rooms_to_cut(plan: Plan, closed: Set<(Int, Int)>, edge: Edge) -> List<Room> {
  beside = plan.house.rooms.filter(it => it.rect.side_of(edge) is not none)
  is_private = beside.any(it => it.private_sides.any(side => it.rect.side_of(edge) == side))
  if is_private or is_beside(edge, closed) { [] } else { beside }
}

// Each opening that README.md says may be suggested, found without the search's own helpers.
pub fn every_new_opening(plan: Plan) -> List<Opening> {
  var found = List<Opening>()
  closed = closed_ground(plan.house)
  for x in 0..=grid.grid_width {
    for y in 0..=grid.grid_depth {
      for edge in [upright(x, y), level(x, y)] {
        if plan.house.openings.any(it => it.edge == edge) { continue }
        beside = rooms_to_cut(plan, closed, edge)
        if beside.size == 1 {
          found.push(Opening { edge, kind: :louvres, screen: :security })
        }

        if beside.size == 2 and beside.all(it => it.kind != :bathroom) {
          found.push(Opening { edge, kind: :vent })
        }
      }
    }
  }

  found
}

// Those, and each swap that it allows.
pub fn every_alteration(plan: Plan) -> List<Alteration> {
  var found = every_new_opening(plan).map(opening => Alteration.add(opening))
  closed = closed_ground(plan.house)
  for index, it in plan.house.openings {
    if it.kind == :window
        and it.habit != :kept_shut
        and rooms_to_cut(plan, closed, it.edge).size == 1 {
      found.push(:swap(index))
    }
  }

  found
}
