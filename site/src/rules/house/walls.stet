// Where a house's walls are, what they divide, and whose they are.
part of house

fn is_wall(rooms: [Room], edge: Edge) -> Bool {
  rooms.any(room => room.rect.side_of(edge) is not none)
}

pub fn House.opening_at(self, edge: Edge) -> Size? { @openings.find_where(it => it.edge == edge) }

// Whether this is a metre of wall with no opening in it.
pub fn House.is_blank(self, edge: Edge) -> Bool {
  is_wall(@rooms, edge) and @opening_at(edge) is none
}

// Every metre of wall, once each.
pub fn House.walls(self) -> List<Edge> {
  claim every edge: Edge {
    if is_wall(@rooms, edge) { result.has(edge) }
  }

  Set.of(@rooms.flat_map(room => Side.all.flat_map(side => room.rect.edges(side)))).keys()
}

pub fn House.space_at(self, x: Int, y: Int) -> Space {
  claim every index, room in @rooms { (result == :room(index)) == room.rect.covers(x, y) }
  claim if result is :room(index) { index < @rooms.size }

  index = @rooms.find_where(room => room.rect.covers(x, y)) else return :outside
  :room(index)
}

// What an edge divides. The first is above it or to its left.
pub fn House.spaces_beside(self, edge: Edge) -> (Space, Space) {
  // A room is on just one side of each of its walls.
  claim every index, room in @rooms {
    (room.rect.side_of(edge) is not none)
      == ((result.0 == :room(index)) != (result.1 == :room(index)))
  }

  (x, y) = if edge.is_upright { (edge.x - 1, edge.y) } else { (edge.x, edge.y - 1) }
  (@space_at(x, y), @space_at(edge.x, edge.y))
}

// Which way an outside wall looks. It's none for any other edge.
pub fn House.facing(self, edge: Edge) -> Side? {
  match @spaces_beside(edge) {
    (:outside, :room(index)) | (:room(index), :outside) => @rooms[index].rect.side_of(edge)
    else => none
  }
}

pub fn House.is_wall_of(self, kind: RoomKind, edge: Edge) -> Bool {
  @rooms.any(room => room.kind == kind and room.rect.side_of(edge) is not none)
}

// Whose opening it is, as the side of that room that it's in. It's none if it was put in a shared
// wall, where it belongs to both rooms.
pub fn House.owner_side_of(self, opening: Opening) -> Side? {
  if @facing(opening.edge) is some(side) { side } else { opening.noted_owner_side }
}

// A shared wall is private if either of its rooms has marked it.
pub fn House.is_private(self, edge: Edge) -> Bool {
  @rooms.any(room => room.rect.side_of(edge) is some(side) and room.private_sides.has(side))
}

// The side of this room, if any, that touches one of the other's private sides.
pub fn Room.side_private_to(self, other: Room) -> Side? {
  claim if not @rect.overlaps(other.rect) {
    every side: Side {
      (result == some(side)) == shares_private_wall(self, side, other)
    }
  }

  side = try @rect.side_against(other.rect)
  spec along = if side.is_upright() { other.rect.top } else { other.rect.left }
  prove other.rect.side_of(@rect.edge_at(side, along)) == some(side.opposite())
  if other.private_sides.has(side.opposite()) { side } else { none }
}
