// The terms that the house's claims are stated in. They're worded apart from the edits, so that a
// slip there can't hide.
part of house

pub spec fn keeps_habits(before: House, after: House) -> Bool {
  every i, opening in before.openings { after.openings.get(i)?.habit == some(opening.habit) }
}

pub spec fn keeps_private_walls(before: House, after: House) -> Bool {
  every i, room in before.rooms {
    i < after.rooms.size and after.rooms[i].private_sides == room.private_sides
  }
}

// The one at `index` has become `opening`, and the rest of the house is as it was.
pub spec fn only_opening_is(before: House, after: House, index: Size, opening: Opening) -> Bool {
  after.rooms == before.rooms
    and after.openings.size == before.openings.size
    and every i, it in before.openings {
      after.openings[i] == if i == index { opening } else { it }
    }
}

// The one at `index` has become `room`, and the others are as they were.
pub spec fn only_room_is(before: [Room], after: [Room], index: Size, room: Room) -> Bool {
  after.size == before.size and every i, it in before {
    after[i] == if i == index { room } else { it }
  }
}

// The room at `index` has carried the openings, each with its kind, screen, habit and grille, and
// none is lost.
pub spec fn are_carried(before: House, after: House, index: Size) -> Bool {
  (from, to) = (before.rooms[index].rect, after.rooms[index].rect)
  if from == to { return after.openings == before.openings }
  after.openings == before.openings.map(it => {
    Opening {
      ..it,
      edge: destination(before, it, from, to),
      noted_owner_side: before.owner_side_of(it),
    }
  })
}

// Two openings would be in one place if the room at `from` were moved to `to`.
spec fn would_meet(house: House, from: Rect, to: Rect) -> Bool {
  any i, one in house.openings {
    any j, other in house.openings {
      i != j and destination(house, one, from, to) == destination(house, other, from, to)
    }
  }
}

spec fn destination(house: House, opening: Opening, from: Rect, to: Rect) -> Edge {
  if belongs_elsewhere(house, opening, from) { opening.edge } else { from.carry(opening.edge, to) }
}

// The opening has an owner, and it isn't the room at `rect`.
spec fn belongs_elsewhere(house: House, opening: Opening, rect: Rect) -> Bool {
  house.owner_side_of(opening) is some(side) and rect.side_of(opening.edge) != some(side)
}

// The room has lost any mark on the side that the edge is in, and nothing else.
spec fn is_unmarked(before: Room, after: Room, edge: Edge) -> Bool {
  after == Room { ..before, private_sides: after.private_sides } and every side: Side {
    after.private_sides.has(side)
      == (before.private_sides.has(side) and before.rect.side_of(edge) != some(side))
  }
}

// The room has gained a mark on any side that shared a metre of the removed room's private walls,
// and nothing else has changed.
spec fn inherits_marks(before: Room, after: Room, removed: Room) -> Bool {
  after == Room { ..before, private_sides: after.private_sides } and every side: Side {
    after.private_sides.has(side)
      == (before.private_sides.has(side) or shares_private_wall(before, side, removed))
  }
}

// Some metre of this side is also part of a side that the other room has marked.
spec fn shares_private_wall(room: Room, side: Side, other: Room) -> Bool {
  any edge: Edge {
    room.rect.side_of(edge) == some(side)
      and other.rect.side_of(edge) is some(marked)
      and other.private_sides.has(marked)
  }
}
