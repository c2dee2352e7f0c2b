// The changes that may be asked of a house that's already built, to help one of its rooms.
import ./gaps { is_beside_closed_gap }
import ./grid { Edge }
import ./house { House, Opening, keeps_habits }
import ./offers
import ./plan { Plan }

// A swap gives louvres to the window at that place in the house's list.
pub type Alteration = swap(Size) | add(Opening)

pub fn Alteration.edge(self, house: House) -> Edge {
  match self {
    :swap(index) => house.openings[index].edge
    :add(opening) => opening.edge
  }
}

// What may be asked. This is worded apart from the search, so that a slip there can't hide.
pub spec fn is_on_offer(plan: Plan, alteration: Alteration) -> Bool {
  match alteration {
    :add(opening) => offers.is_on_offer(plan, opening)
    :swap(index) => {
      window = plan.house.openings.get(index) else return false
      sides = plan.house.spaces_beside(window.edge)
      window.kind == :window
        and window.habit != :kept_shut
        and (sides.0 == :outside or sides.1 == :outside)
        and offers.spares_private_walls(plan.house, window)
        and not is_beside_closed_gap(plan.house.rooms, window.edge)
    }
  }
}

// Each is on offer, and none comes twice.
pub spec fn are_on_offer(plan: Plan, set: [Alteration]) -> Bool {
  every later, it in set { is_on_offer(plan, it) and not set[..later].has(it) }
}

// All that may be done to the house, with the new openings nearest the middles of their walls
// first.
pub fn choices(plan: Plan) -> List<Alteration> {
  claim every it: Alteration { result.has(it) == is_on_offer(plan, it) }

  house = plan.house
  var found = List<Alteration>()
  for index in 0..house.openings.size {
    invariant every it: Alteration {
      found.has(it) == (it is :swap(done) and done < index and is_on_offer(plan, it))
    }

    if can_swap(house, index) { found.push(:swap(index)) }
  }

  found + offers.openings_on_offer(plan).map(opening => Alteration.add(opening))
}

fn can_swap(house: House, index: Size) -> Bool {
  opening = house.openings.get(index) else return false
  opening.kind == :window
    and opening.habit != :kept_shut
    and house.facing(opening.edge) is not none
    and not house.is_private(opening.edge)
    and not is_beside_closed_gap(house.rooms, opening.edge)
}

// The plan with all of them made. It's none if any doesn't fit, or isn't allowed.
pub fn altered(plan: Plan, alterations: [Alteration]) -> Plan? {
  claim if are_on_offer(plan, alterations) {
    result is some(next) and are_made(plan, alterations, next)
  }

  claim if result is some(next) { respects_the_family(plan.house, next.house) }

  var next = copy plan
  for at, alteration in alterations {
    invariant if are_on_offer(plan, alterations) { are_made(plan, alterations[..at], next) }
    invariant respects_the_family(plan.house, next.house)

    match alteration {
      :swap(index) if not can_swap(next.house, index) => return none
      :swap(index) => next.house.set_fitting(index, :louvres, next.house.openings[index].screen)
      :add(opening) if next.house.is_private(opening.edge) => return none
      :add(opening) => next.house.add_opening(opening) catch _ { return none }
    }
  }

  next
}

// The windows that are swapped are louvres, the new openings come last, and the rest is as it was.
pub spec fn are_made(plan: Plan, set: [Alteration], next: Plan) -> Bool {
  (before, after) = (plan.house.openings, next.house.openings)
  next == Plan { ..plan, house: next.house }
    and next.house.rooms == plan.house.rooms
    and after.size >= before.size
    and after[before.size..] == new_openings(set)
    and every i, it in before {
      after[i] == if set.has(:swap(i)) { Opening { ..it, kind: :louvres } } else { it }
    }
}

pub spec fn new_openings(set: [Alteration]) -> [Opening] {
  set.filter_map(it => if it is :add(opening) { some(opening) } else { none })
}

// Every habit and mark is kept, whatever is kept shut is just as it was, and a private wall has
// nothing new or different in it.
pub spec fn respects_the_family(before: House, after: House) -> Bool {
  after.rooms == before.rooms
    and keeps_habits(before, after)
    and (every i, it in before.openings {
      after.openings[i] == it or (it.habit != :kept_shut and not before.is_private(it.edge))
    })
    and every i, it in after.openings {
      before.openings.get(i) == some(it) or offers.spares_private_walls(before, it)
    }
}
