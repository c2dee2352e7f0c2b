// The rules for doors, and when any opening is open.
part of house

// The rooms with no door or open doorway in their walls, whatever the habits.
pub fn House.doorless_rooms(self) -> List<Size> {
  claim every index: Size {
    result.has(index)
      == (index < @rooms.size and every it in @openings {
        @rooms[index].rect.side_of(it.edge) is none or it.kind is :window | :louvres | :vent
      })
  }

  doors = @openings.filter(it => it.kind is :door | :doorway)
  var found = List<Size>()
  for index, room in @rooms {
    if not doors.any(it => room.rect.side_of(it.edge) is not none) { found.push(index) }
  }

  found
}

pub fn House.is_bedroom_door(self, opening: Opening) -> Bool {
  opening.kind == :door and @is_wall_of(:bedroom, opening.edge)
}

// A bedroom's door is shut at night whatever its habit, unless it leads outdoors and has a security
// screen.
pub fn House.is_always_shut_at_night(self, opening: Opening) -> Bool {
  if not @is_bedroom_door(opening) { return false }
  opening.screen != :security
    or @facing(opening.edge) is none
    or is_beside_closed_gap(@rooms, opening.edge)
}

pub fn House.is_open(self, opening: Opening, arrangement: Arrangement) -> Bool {
  if arrangement == :night and @is_always_shut_at_night(opening) { return false }
  parts.leaves_open(opening.habit, arrangement)
}

// A grille takes over while its door is shut for the day or the night. A door that's kept shut
// carries nothing at all.
pub fn House.uses_grille(self, opening: Opening, arrangement: Arrangement) -> Bool {
  opening.has_grille and opening.habit != :kept_shut and not @is_open(opening, arrangement)
}
