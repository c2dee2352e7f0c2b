// The rules for doors, and when any opening is open.
part of house

pub fn House.is_bedroom_door(self, opening: Opening) -> Bool {
  opening.kind == :door and @is_wall_of(:bedroom, opening.edge)
}

// A bedroom's door is shut at night whatever its habit, unless it leads outdoors and has a security
// screen.
pub fn House.is_always_shut_at_night(self, opening: Opening) -> Bool {
  if not @is_bedroom_door(opening) { return false }
  opening.screen != :security
    or @facing(opening.edge) is none
    or is_beside_closed_gap(@rooms, opening.edge)
}

pub fn House.is_open(self, opening: Opening, arrangement: Arrangement) -> Bool {
  if arrangement == :night and @is_always_shut_at_night(opening) { return false }
  parts.leaves_open(opening.habit, arrangement)
}

// A grille takes over while its door is shut for the day or the night. A door that's kept shut
// carries nothing at all.
pub fn House.uses_grille(self, opening: Opening, arrangement: Arrangement) -> Bool {
  opening.has_grille and opening.habit != :kept_shut and not @is_open(opening, arrangement)
}
