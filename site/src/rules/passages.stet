// Whether air can get through an opening at one time, and if it can't, why not.
import ./gaps { is_beside_closed_gap }
import ./house { House, Opening }
import ./parts { Arrangement }

pub table Passage | lets_air_by: Bool {
  open            | true
  grille          | true
  shut_for_now    | false
  kept_shut       | false
  closed_gap      | false
}

// An opening that's shut is just that, whatever is behind it. So it's only `closed_gap` if air
// would otherwise get by, and the calculation is spared looking for a gap behind the others.
pub fn passage(house: House, opening: Opening, arrangement: Arrangement) -> Passage {
  way: Passage = if house.is_open(opening, arrangement) {
    :open
  } else if house.uses_grille(opening, arrangement) {
    :grille
  } else {
    return if opening.habit == :kept_shut { :kept_shut } else { :shut_for_now }
  }

  if is_beside_closed_gap(house.rooms, opening.edge) { :closed_gap } else { way }
}

// What to tell someone about this one opening. Here a closed gap comes first, even behind an
// opening that's shut, since opening that would do no good.
pub fn passage_to_tell(house: House, opening: Opening, arrangement: Arrangement) -> Passage {
  if is_beside_closed_gap(house.rooms, opening.edge) { return :closed_gap }
  passage(house, opening, arrangement)
}
