// The new openings that may be suggested, and which of them would do the same job. The search for
// ideas and the search for a room's help share these.
import ./gaps { is_beside_closed_gap }
import ./grid { Edge }
import ./house { House, Opening, Space }
import ./plan { Plan }

// This is worded apart from the searches, so that a slip there can't hide.
pub spec fn is_on_offer(plan: Plan, opening: Opening) -> Bool {
  edge = opening.edge
  sides = plan.house.spaces_beside(edge)
  suits_wall = if sides.0 == :outside or sides.1 == :outside {
    opening == Opening { edge, kind: :louvres, screen: :security }
  } else {
    opening == Opening { edge, kind: :vent } and not plan.house.is_wall_of(:bathroom, edge)
  }

  suits_wall
    and not is_beside_closed_gap(plan.house.rooms, edge)
    and plan.house.is_blank(edge)
    and spares_private_walls(plan.house, opening)
}

// The opening isn't in any side that any room has marked private.
pub spec fn spares_private_walls(house: House, opening: Opening) -> Bool {
  every room in house.rooms {
    every side in room.private_sides { room.rect.side_of(opening.edge) != some(side) }
  }
}

// Every opening that's on offer, with those nearest the middles of their walls first.
pub fn openings_on_offer(plan: Plan) -> List<Opening> {
  claim every opening: Opening { result.has(opening) == is_on_offer(plan, opening) }

  edges = plan.house.walls().sorted_by(edge => distance_from_middle(plan.house, edge))
  prove every opening: Opening {
    if is_on_offer(plan, opening) {
      edges.has(opening.edge) and opening_for(plan.house, opening.edge) == some(opening)
    }
  }

  edges.filter_map(edge => opening_for(plan.house, edge))
}

// An outside wall is offered louvres, with a security screen so that they can stay open at night.
// An inside wall is offered a high vent, unless it's a bathroom's. A closed gap's is neither.
fn opening_for(house: House, edge: Edge) -> Opening? {
  if not house.is_blank(edge) or house.is_private(edge) { return none }
  if is_beside_closed_gap(house.rooms, edge) { return none }
  if house.facing(edge) is not none { return Opening { edge, kind: :louvres, screen: :security } }
  if house.is_wall_of(:bathroom, edge) { return none }
  Opening { edge, kind: :vent }
}

// In half metres, along the wall, added up for the rooms that share it.
pub fn distance_from_middle(house: House, edge: Edge) -> Int {
  house.rooms.filter(room => room.rect.side_of(edge) is not none).sum(room => {
    rect = room.rect
    if edge.is_upright {
      (2 * edge.y + 1 - rect.top - rect.bottom).abs()
    } else {
      (2 * edge.x + 1 - rect.left - rect.right).abs()
    }
  })
}

// A stretch of wall that has the same things on each side of it all along.
pub data Wall { spaces: (Space, Space), is_upright: Bool }

pub fn wall_of(house: House, edge: Edge) -> Wall {
  Wall { spaces: house.spaces_beside(edge), is_upright: edge.is_upright }
}

// Two places in one wall do the same job if each wind presses on them alike.
pub data Job { wall: Wall, pressures: List<u64> }

pub fn job_at(plan: Plan, edge: Edge) -> Job {
  pressures = plan.winds.map(wind => (plan.pressure_at(edge, wind.from) else 0.0).bits())
  Job { wall: wall_of(plan.house, edge), pressures }
}
