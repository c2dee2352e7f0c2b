// The edits to a house's rooms and their private marks. Each claims just what it changes.
part of house

pub fn House.add_room(edit self, room: Room) {
  claim succeeds
    == (old @rooms.size < max_rooms and every it in old @rooms { not it.rect.overlaps(room.rect) })
  claim @rooms == if succeeds { old @rooms + [room] } else { old @rooms }
  claim if fails { identical(self, old self) }
  claim if succeeds {
    @openings
      == (old @openings).map(it => Opening { ..it, noted_owner_side: (old self).owner_side_of(it) })
  }

  if @rooms.size == max_rooms { fail Refusal.too_many_rooms }
  if @rooms.any(other => other.rect.overlaps(room.rect)) { fail Refusal.overlap }
  @openings = @openings.map(it => Opening { ..it, noted_owner_side: @owner_side_of(it) })
  @rooms.push(room)
}

// Moves or resizes a room. It takes along the openings that it owns or shares, and is refused if
// two would then meet.
pub fn House.place_room(edit self, index: Size, rect: Rect) {
  require index < @rooms.size
  spec is_clear = every i, it in old @rooms { i == index or not it.rect.overlaps(rect) }
  claim succeeds == (is_clear and not would_meet(old self, old @rooms[index].rect, rect))
  claim if fails { identical(self, old self) }
  claim if succeeds {
    only_room_is(old @rooms, @rooms, index, Room { ..old @rooms[index], rect })
  }

  claim if succeeds { are_carried(old self, self, index) }

  // Another room's own openings stay where they are.
  claim every i, opening in old @openings {
    if belongs_elsewhere(old self, opening, old @rooms[index].rect) {
      @openings[i].edge == opening.edge
    }
  }

  if rect == @rooms[index].rect { return }
  for other in 0..@rooms.size {
    if other != index and @rooms[other].rect.overlaps(rect) { fail Refusal.overlap }
  }

  carried = @openings.map(it => @carried(it, @rooms[index].rect, rect))
  for later, opening in carried {
    if carried[..later].any(it => it.edge == opening.edge) { fail Refusal.openings_meet }
  }

  @rooms[index].rect = rect
  @openings = carried
}

// What becomes of an opening when the room at `from` is moved to `to`.
fn House.carried(self, opening: Opening, from: Rect, to: Rect) -> Opening {
  owner_side = @owner_side_of(opening)
  goes_along = owner_side is none or owner_side == from.side_of(opening.edge)
  edge = if goes_along { from.carry(opening.edge, to) } else { opening.edge }
  Opening { ..opening, edge, noted_owner_side: owner_side }
}

pub fn House.describe_room(edit self, index: Size, name: Str, kind: RoomKind) {
  require index < @rooms.size
  claim only_room_is(old @rooms, @rooms, index, Room { ..old @rooms[index], name, kind })
  claim identical(@openings, old @openings)

  @rooms[index].name = name
  @rooms[index].kind = kind
}

// Marks or unmarks one side of one room. A neighbour's mark on the same wall stays.
pub fn House.set_private(edit self, index: Size, side: Side, is_private: Bool) {
  require index < @rooms.size
  claim every other: Side {
    @rooms[index].private_sides.has(other)
      == if other == side { is_private } else { (old @rooms[index]).private_sides.has(other) }
  }

  claim only_room_is(old @rooms, @rooms, index, Room {
    ..old @rooms[index],
    private_sides: @rooms[index].private_sides,
  })

  claim identical(@openings, old @openings)

  @rooms[index].private_sides.retain(other => other != side)
  if is_private { @rooms[index].private_sides.push(side) }
}

// Takes the mark off the wall at this edge, for the rooms on both sides of it.
pub fn House.unmark_both_sides(edit self, edge: Edge) {
  claim @rooms.size == old @rooms.size
  claim every i, room in old @rooms { is_unmarked(room, @rooms[i], edge) }
  claim identical(@openings, old @openings)

  for index in 0..@rooms.size {
    if @rooms[index].rect.side_of(edge) is some(side) { @set_private(index, side, false) }
  }
}

// The openings in a neighbour's wall stay, and the room's others go with it. A neighbour that
// touched one of its private sides has its own side there marked.
pub fn House.remove_room(edit self, index: Size) {
  require index < @rooms.size
  claim @rooms.size == old @rooms.size - 1
  claim every i, room in @rooms {
    inherits_marks((old @rooms)[if i < index { i } else { i + 1 }], room, old @rooms[index])
  }

  claim every opening: Opening {
    @openings.has(opening) == ((old @openings).has(opening) and is_wall(@rooms, opening.edge))
  }

  removed = @rooms.remove(index)
  @rooms = @rooms.map(room => room.with_marks_from(removed))
  @openings = @openings.filter(it => is_wall(@rooms, it.edge))
}

fn Room.with_marks_from(self, removed: Room) -> Room {
  claim if not @rect.overlaps(removed.rect) { inherits_marks(self, result, removed) }

  side = @side_private_to(removed) else return self
  Room { ..self, private_sides: @private_sides.filter(other => other != side) + [side] }
}
