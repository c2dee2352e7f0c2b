// The changes that may be asked of a house that's already built, to help one of its rooms.
import ./advice
import ./gaps { is_beside_closed_gap }
import ./grid { Edge }
import ./house { House, Opening }
import ./plan { Plan }

// A swap gives louvres to the window at that place in the house's list.
pub type Alteration = swap(Size) | add(Opening)

pub fn Alteration.edge(self, house: House) -> Edge {
  match self {
    :swap(index) => house.openings[index].edge
    :add(opening) => opening.edge
  }
}

// All that may be done to the house, with the new openings nearest the middles of their walls
// first.
pub fn choices(house: House) -> List<Alteration> {
  var found = List<Alteration>()
  for index in 0..house.openings.size {
    if can_swap(house, index) { found.push(:swap(index)) }
  }

  for edge in house.walls().sorted_by(edge => advice.distance_from_middle(house, edge)) {
    if advice.opening_for(house, edge) is some(opening) { found.push(:add(opening)) }
  }

  found
}

fn can_swap(house: House, index: Size) -> Bool {
  opening = house.openings.get(index) else return false
  opening.kind == :window
    and opening.habit != :kept_shut
    and house.facing(opening.edge) is not none
    and not house.is_private(opening.edge)
    and not is_beside_closed_gap(house.rooms, opening.edge)
}

// The plan with all of them made. It's none if any doesn't fit, or isn't allowed.
pub fn altered(plan: Plan, alterations: [Alteration]) -> Plan? {
  var next = copy plan
  for alteration in alterations {
    match alteration {
      :swap(index) if not can_swap(next.house, index) => return none
      :swap(index) => next.house.set_fitting(index, :louvres, next.house.openings[index].screen)
      :add(opening) if next.house.is_private(opening.edge) => return none
      :add(opening) => next.house.add_opening(opening) catch _ { return none }
    }
  }

  next
}
