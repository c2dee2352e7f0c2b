// A house's rooms, and the openings in their walls.
import json { Json }
import ./gaps { is_beside_closed_gap }
import ./grid { Edge, Rect, Side }
import ./parts { Arrangement, Habit, OpeningKind, RoomKind, Screen }

pub const max_rooms = 16

pub data Room { name: Text, kind: RoomKind, rect: Rect, private_sides: List<Side> = [] }
pub Room is Json

// The side of this room, if any, that touches one of the other's private sides.
pub fn Room.side_private_to(self, other: Room) -> Side? {
  claim if not @rect.overlaps(other.rect) {
    every side: Side {
      (result == some(side)) == shares_private_wall(self, side, other)
    }
  }

  side = try @rect.side_against(other.rect)
  spec along = if side.is_upright() { other.rect.top } else { other.rect.left }
  prove other.rect.side_of(@rect.edge_at(side, along)) == some(side.opposite())
  if other.private_sides.has(side.opposite()) { side } else { none }
}

// Some metre of this side is also part of a side that the other room has marked.
spec fn shares_private_wall(room: Room, side: Side, other: Room) -> Bool {
  any edge: Edge {
    room.rect.side_of(edge) == some(side)
      and other.rect.side_of(edge) is some(marked)
      and other.private_sides.has(marked)
  }
}

pub data Opening {
  edge: Edge,
  kind: OpeningKind,
  screen: Screen = :bare,
  habit: Habit = :left_open,
  // A shared wall doesn't show whose opening this is, so that's noted before a room is added or
  // moved. Read it by `House.owner_of`.
  noted_owner: Side? = none,
  has_grille: Bool = false,
} where kind == :door or not has_grille

pub Opening is Json

// Somewhere that air can be. A room is known by its place in the house's list.
pub type Space = outside | room(Size)

pub type Refusal = overlap | openings_meet | too_many_rooms | no_wall | taken

pub type House { pub readonly rooms: List<Room> = [], pub readonly openings: List<Opening> = [] }
  claim @rooms.size <= max_rooms
  // No two rooms overlap.
  // allow(slow-guard): There are at most 16 rooms.
  claim every later in 0..@rooms.size {
    every earlier in 0..later { not @rooms[earlier].rect.overlaps(@rooms[later].rect) }
  }
  // Each opening is in a wall.
  // allow(slow-guard): There are at most 16 rooms.
  claim every opening in @openings { is_wall(@rooms, opening.edge) }
  // No two openings share a metre of wall.
  // allow(slow-guard): The grid has some 600 edges, and the test stops at the first repeat.
  claim every later in 0..@openings.size {
    every earlier in 0..later { @openings[earlier].edge != @openings[later].edge }
  }
  // What the family has said lasts through every edit, including one that's added later. Each of
  // the exceptions claims just what it changes.
  claim every method except [set_habit, remove_opening, remove_room] {
    keeps_habits(old self, self)
  }
  claim every method except [mark_private, unmark_private, remove_room] {
    keeps_private_walls(old self, self)
  }
  // A private wall stays private while it stands, unless it's unmarked or its room takes it along.
  claim every method except [mark_private, unmark_private, place_room] {
    every edge: Edge {
      if (old self).is_private(edge) and is_wall(@rooms, edge) { @is_private(edge) }
    }
  }

pub House is Json

pub spec fn keeps_habits(before: House, after: House) -> Bool {
  every i, opening in before.openings { after.openings.get(i)?.habit == some(opening.habit) }
}

pub spec fn keeps_private_walls(before: House, after: House) -> Bool {
  every i, room in before.rooms {
    i < after.rooms.size and after.rooms[i].private_sides == room.private_sides
  }
}

pub fn House.empty() -> House { House {} }

fn is_wall(rooms: [Room], edge: Edge) -> Bool {
  rooms.any(room => room.rect.side_of(edge) is not none)
}

pub fn House.opening_at(self, edge: Edge) -> Size? { @openings.find_where(it => it.edge == edge) }

// Whether this is a metre of wall with no opening in it.
pub fn House.is_blank(self, edge: Edge) -> Bool {
  is_wall(@rooms, edge) and @opening_at(edge) is none
}

// Every metre of wall, once each.
pub fn House.walls(self) -> List<Edge> {
  claim every edge: Edge {
    if is_wall(@rooms, edge) { result.has(edge) }
  }

  Set.of(@rooms.flat_map(room => Side.all.flat_map(side => room.rect.edges(side)))).keys()
}

pub fn House.space_at(self, x: Int, y: Int) -> Space {
  claim every index, room in @rooms { (result == :room(index)) == room.rect.covers(x, y) }
  claim if result is :room(index) { index < @rooms.size }

  index = @rooms.find_where(room => room.rect.covers(x, y)) else return :outside
  :room(index)
}

// What an edge divides. The first is above it or to its left.
pub fn House.spaces_beside(self, edge: Edge) -> (Space, Space) {
  // A room is on just one side of each of its walls.
  claim every index, room in @rooms {
    (room.rect.side_of(edge) is not none)
      == ((result.0 == :room(index)) != (result.1 == :room(index)))
  }

  (x, y) = if edge.is_upright { (edge.x - 1, edge.y) } else { (edge.x, edge.y - 1) }
  (@space_at(x, y), @space_at(edge.x, edge.y))
}

// Which way an outside wall looks. It's none for any other edge.
pub fn House.facing(self, edge: Edge) -> Side? {
  match @spaces_beside(edge) {
    (:outside, :room(index)) | (:room(index), :outside) => @rooms[index].rect.side_of(edge)
    else => none
  }
}

// Whose opening it is, as the side of that room that it's in. It's none if it was put in a shared
// wall, where it belongs to both rooms.
pub fn House.owner_of(self, opening: Opening) -> Side? {
  if @facing(opening.edge) is some(side) { side } else { opening.noted_owner }
}

// A shared wall is private if either of its rooms has marked it.
pub fn House.is_private(self, edge: Edge) -> Bool {
  @rooms.any(room => room.rect.side_of(edge) is some(side) and room.private_sides.has(side))
}

pub fn House.is_wall_of(self, kind: RoomKind, edge: Edge) -> Bool {
  @rooms.any(room => room.kind == kind and room.rect.side_of(edge) is not none)
}

// The rooms with no door or open doorway in their walls, whatever the habits.
pub fn House.doorless_rooms(self) -> List<Size> {
  claim every index: Size {
    result.has(index)
      == (index < @rooms.size and every it in @openings {
        @rooms[index].rect.side_of(it.edge) is none or it.kind is :window | :louvres | :vent
      })
  }

  doors = @openings.filter(it => it.kind is :door | :doorway)
  var found = List<Size>()
  for index, room in @rooms {
    if not doors.any(it => room.rect.side_of(it.edge) is not none) { found.push(index) }
  }

  found
}

pub fn House.is_bedroom_door(self, opening: Opening) -> Bool {
  opening.kind == :door and @is_wall_of(:bedroom, opening.edge)
}

// A bedroom's door is shut at night whatever its habit, unless it leads outdoors and has a security
// screen.
pub fn House.is_always_shut_at_night(self, opening: Opening) -> Bool {
  if not @is_bedroom_door(opening) { return false }
  opening.screen != :security
    or @facing(opening.edge) is none
    or is_beside_closed_gap(@rooms, opening.edge)
}

pub fn House.is_open(self, opening: Opening, arrangement: Arrangement) -> Bool {
  if arrangement == :night and @is_always_shut_at_night(opening) { return false }
  parts.leaves_open(opening.habit, arrangement)
}

// A grille takes over while its door is shut for the day or the night. A door that's kept shut
// carries nothing at all.
pub fn House.uses_grille(self, opening: Opening, arrangement: Arrangement) -> Bool {
  opening.has_grille and opening.habit != :kept_shut and not @is_open(opening, arrangement)
}

pub fn House.is_way_through(self, opening: Opening, arrangement: Arrangement) -> Bool {
  @is_open(opening, arrangement) or @uses_grille(opening, arrangement)
}

pub fn House.add_opening(edit self, opening: Opening) {
  claim succeeds == (old self).is_blank(opening.edge)
  claim @openings == if succeeds { old @openings + [opening] } else { old @openings }
  claim identical(@rooms, old @rooms)

  if not is_wall(@rooms, opening.edge) { fail Refusal.no_wall }
  if @opening_at(opening.edge) is not none { fail Refusal.taken }
  @openings.push(opening)
}

// Moves an opening to any blank metre of wall.
pub fn House.move_opening(edit self, index: Size, edge: Edge) {
  require index < @openings.size
  spec before = old @openings[index]
  claim succeeds == (edge == before.edge or (old self).is_blank(edge))
  claim if fails or edge == before.edge {
    identical(self, old self)
  } else {
    only_opening_is(old self, self, index, Opening { ..before, edge, noted_owner: none })
  }

  if edge == @openings[index].edge { return }
  if not is_wall(@rooms, edge) { fail Refusal.no_wall }
  if @opening_at(edge) is not none { fail Refusal.taken }
  @openings[index].edge = edge
  @openings[index].noted_owner = none
}

// A door that becomes another kind loses its grille.
pub fn House.set_fitting(edit self, index: Size, kind: OpeningKind, screen: Screen) {
  require index < @openings.size
  spec before = old @openings[index]
  claim only_opening_is(old self, self, index, Opening {
    ..before,
    kind,
    screen,
    has_grille: before.has_grille and kind == :door,
  })

  if kind != :door { @openings[index].has_grille = false }
  @openings[index].kind = kind
  @openings[index].screen = screen
}

pub fn House.set_grille(edit self, index: Size, has_grille: Bool) {
  require index < @openings.size and @openings[index].kind == :door
  claim only_opening_is(old self, self, index, Opening { ..old @openings[index], has_grille })

  @openings[index].has_grille = has_grille
}

pub fn House.set_habit(edit self, index: Size, habit: Habit) {
  require index < @openings.size
  claim only_opening_is(old self, self, index, Opening { ..old @openings[index], habit })

  @openings[index].habit = habit
}

// The one at `index` has become `opening`, and the rest of the house is as it was.
pub spec fn only_opening_is(before: House, after: House, index: Size, opening: Opening) -> Bool {
  after.rooms == before.rooms
    and after.openings.size == before.openings.size
    and every i, it in before.openings {
      after.openings[i] == if i == index { opening } else { it }
    }
}

pub fn House.remove_opening(edit self, index: Size) {
  require index < @openings.size
  claim @openings == (old @openings)[..index] + (old @openings)[index + 1..]
  claim identical(@rooms, old @rooms)

  _ = @openings.remove(index)
}

pub fn House.add_room(edit self, room: Room) {
  claim succeeds
    == (old @rooms.size < max_rooms and every it in old @rooms { not it.rect.overlaps(room.rect) })
  claim @rooms == if succeeds { old @rooms + [room] } else { old @rooms }
  claim if fails { identical(self, old self) }
  claim if succeeds {
    @openings == (old @openings).map(it => Opening { ..it, noted_owner: (old self).owner_of(it) })
  }

  if @rooms.size == max_rooms { fail Refusal.too_many_rooms }
  if @rooms.any(other => other.rect.overlaps(room.rect)) { fail Refusal.overlap }
  @openings = @openings.map(it => Opening { ..it, noted_owner: @owner_of(it) })
  @rooms.push(room)
}

// Moves or resizes a room. It takes along the openings that it owns or shares, and is refused if
// two would then meet.
pub fn House.place_room(edit self, index: Size, rect: Rect) {
  require index < @rooms.size
  spec is_clear = every i, it in old @rooms { i == index or not it.rect.overlaps(rect) }
  claim succeeds == (is_clear and not would_meet(old self, old @rooms[index].rect, rect))
  claim if fails { identical(self, old self) }
  claim if succeeds {
    only_room_is(old @rooms, @rooms, index, Room { ..old @rooms[index], rect })
  }

  claim if succeeds { are_carried(old self, self, index) }

  // Another room's own openings stay where they are.
  claim every i, opening in old @openings {
    if belongs_elsewhere(old self, opening, old @rooms[index].rect) {
      @openings[i].edge == opening.edge
    }
  }

  if rect == @rooms[index].rect { return }
  for other in 0..@rooms.size {
    if other != index and @rooms[other].rect.overlaps(rect) { fail Refusal.overlap }
  }

  carried = @openings.map(it => @carried(it, @rooms[index].rect, rect))
  for later, opening in carried {
    if carried[..later].any(it => it.edge == opening.edge) { fail Refusal.openings_meet }
  }

  @rooms[index].rect = rect
  @openings = carried
}

// What becomes of an opening when the room at `from` is moved to `to`.
fn House.carried(self, opening: Opening, from: Rect, to: Rect) -> Opening {
  owner = @owner_of(opening)
  goes_along = owner is none or owner == from.side_of(opening.edge)
  edge = if goes_along { from.carry(opening.edge, to) } else { opening.edge }
  Opening { ..opening, edge, noted_owner: owner }
}

// The room at `index` has carried the openings, each with its kind, screen, habit and grille, and
// none is lost.
pub spec fn are_carried(before: House, after: House, index: Size) -> Bool {
  (from, to) = (before.rooms[index].rect, after.rooms[index].rect)
  if from == to { return after.openings == before.openings }
  after.openings == before.openings.map(it => {
    Opening { ..it, edge: destination(before, it, from, to), noted_owner: before.owner_of(it) }
  })
}

// Two openings would be in one place if the room at `from` were moved to `to`.
spec fn would_meet(house: House, from: Rect, to: Rect) -> Bool {
  any i, one in house.openings {
    any j, other in house.openings {
      i != j and destination(house, one, from, to) == destination(house, other, from, to)
    }
  }
}

spec fn destination(house: House, opening: Opening, from: Rect, to: Rect) -> Edge {
  if belongs_elsewhere(house, opening, from) { opening.edge } else { from.carry(opening.edge, to) }
}

// The opening has an owner, and it isn't the room at `rect`.
spec fn belongs_elsewhere(house: House, opening: Opening, rect: Rect) -> Bool {
  house.owner_of(opening) is some(side) and rect.side_of(opening.edge) != some(side)
}

pub fn House.describe_room(edit self, index: Size, name: Str, kind: RoomKind) {
  require index < @rooms.size
  claim only_room_is(old @rooms, @rooms, index, Room { ..old @rooms[index], name, kind })
  claim identical(@openings, old @openings)

  @rooms[index].name = name
  @rooms[index].kind = kind
}

pub fn House.mark_private(edit self, index: Size, side: Side, is_private: Bool) {
  require index < @rooms.size
  claim every other: Side {
    @rooms[index].private_sides.has(other)
      == if other == side { is_private } else { (old @rooms[index]).private_sides.has(other) }
  }

  claim only_room_is(old @rooms, @rooms, index, Room {
    ..old @rooms[index],
    private_sides: @rooms[index].private_sides,
  })

  claim identical(@openings, old @openings)

  @rooms[index].private_sides.retain(other => other != side)
  if is_private { @rooms[index].private_sides.push(side) }
}

// The one at `index` has become `room`, and the others are as they were.
pub spec fn only_room_is(before: [Room], after: [Room], index: Size, room: Room) -> Bool {
  after.size == before.size and every i, it in before {
    after[i] == if i == index { room } else { it }
  }
}

// Takes the mark off the wall at this edge, for the rooms on both sides of it.
pub fn House.unmark_private(edit self, edge: Edge) {
  claim @rooms.size == old @rooms.size
  claim every i, room in old @rooms { is_unmarked(room, @rooms[i], edge) }
  claim identical(@openings, old @openings)

  for index in 0..@rooms.size {
    if @rooms[index].rect.side_of(edge) is some(side) { @mark_private(index, side, false) }
  }
}

// The room has lost any mark on the side that the edge is in, and nothing else.
spec fn is_unmarked(before: Room, after: Room, edge: Edge) -> Bool {
  after == Room { ..before, private_sides: after.private_sides } and every side: Side {
    after.private_sides.has(side)
      == (before.private_sides.has(side) and before.rect.side_of(edge) != some(side))
  }
}

// The openings in a neighbour's wall stay, and the room's others go with it. A neighbour that
// touched one of its private sides has its own side there marked.
pub fn House.remove_room(edit self, index: Size) {
  require index < @rooms.size
  claim @rooms.size == old @rooms.size - 1
  claim every i, room in @rooms {
    inherits_marks((old @rooms)[if i < index { i } else { i + 1 }], room, old @rooms[index])
  }

  claim every opening: Opening {
    @openings.has(opening) == ((old @openings).has(opening) and is_wall(@rooms, opening.edge))
  }

  removed = @rooms.remove(index)
  @rooms = @rooms.map(room => room.with_marks_from(removed))
  @openings = @openings.filter(it => is_wall(@rooms, it.edge))
}

fn Room.with_marks_from(self, removed: Room) -> Room {
  claim if not @rect.overlaps(removed.rect) { inherits_marks(self, result, removed) }

  side = @side_private_to(removed) else return self
  Room { ..self, private_sides: @private_sides.filter(other => other != side) + [side] }
}

// The room has gained a mark on any side that shared a metre of the removed room's private walls,
// and nothing else has changed.
spec fn inherits_marks(before: Room, after: Room, removed: Room) -> Bool {
  after == Room { ..before, private_sides: after.private_sides } and every side: Side {
    after.private_sides.has(side)
      == (before.private_sides.has(side) or shares_private_wall(before, side, removed))
  }
}
