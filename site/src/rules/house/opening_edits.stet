// The edits to a house's openings. Each claims just what it changes.
part of house

pub fn House.add_opening(edit self, opening: Opening) {
  claim succeeds == (old self).is_blank(opening.edge)
  claim @openings == if succeeds { old @openings + [opening] } else { old @openings }
  claim identical(@rooms, old @rooms)

  if not is_wall(@rooms, opening.edge) { fail Refusal.no_wall }
  if @opening_at(opening.edge) is not none { fail Refusal.taken }
  @openings.push(opening)
}

// Moves an opening to any blank metre of wall.
pub fn House.move_opening(edit self, index: Size, edge: Edge) {
  require index < @openings.size
  spec before = old @openings[index]
  claim succeeds == (edge == before.edge or (old self).is_blank(edge))
  claim if fails or edge == before.edge {
    identical(self, old self)
  } else {
    only_opening_is(old self, self, index, Opening { ..before, edge, noted_owner_side: none })
  }

  if edge == @openings[index].edge { return }
  if not is_wall(@rooms, edge) { fail Refusal.no_wall }
  if @opening_at(edge) is not none { fail Refusal.taken }
  @openings[index].edge = edge
  @openings[index].noted_owner_side = none
}

// A door that becomes another kind loses its grille.
pub fn House.set_fitting(edit self, index: Size, kind: OpeningKind, screen: Screen) {
  require index < @openings.size
  spec before = old @openings[index]
  claim only_opening_is(old self, self, index, Opening {
    ..before,
    kind,
    screen,
    has_grille: before.has_grille and kind == :door,
  })

  if kind != :door { @openings[index].has_grille = false }
  @openings[index].kind = kind
  @openings[index].screen = screen
}

pub fn House.set_grille(edit self, index: Size, has_grille: Bool) {
  require index < @openings.size and @openings[index].kind == :door
  claim only_opening_is(old self, self, index, Opening { ..old @openings[index], has_grille })

  @openings[index].has_grille = has_grille
}

pub fn House.set_habit(edit self, index: Size, habit: Habit) {
  require index < @openings.size
  claim only_opening_is(old self, self, index, Opening { ..old @openings[index], habit })

  @openings[index].habit = habit
}

pub fn House.remove_opening(edit self, index: Size) {
  require index < @openings.size
  claim @openings == (old @openings)[..index] + (old @openings)[index + 1..]
  claim identical(@rooms, old @rooms)

  _ = @openings.remove(index)
}
