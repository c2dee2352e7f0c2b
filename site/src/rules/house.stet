// A house's rooms, the openings in their walls, and the rules that every house keeps. Its methods
// are in house/.
import json { Json }
import ./gaps { is_beside_closed_gap }
import ./grid { Edge, Rect, Side }
import ./parts { Arrangement, Habit, OpeningKind, RoomKind, Screen }

part house/walls, house/doors, house/opening_edits, house/room_edits, house/specs

pub const max_rooms = 16

pub data Room { name: Text, kind: RoomKind, rect: Rect, private_sides: List<Side> = [] }
pub Room is Json

pub data Opening {
  edge: Edge,
  kind: OpeningKind,
  screen: Screen = :bare,
  habit: Habit = :left_open,
  // A shared wall doesn't show whose opening this is. So before a room is added or moved, the side
  // of its own room that it's in is noted. Read it by `House.owner_side_of`.
  noted_owner_side: Side? = none,
  has_grille: Bool = false,
} where kind == :door or not has_grille

// Saved plans and files have this field under a shorter name.
pub Opening is Json { noted_owner_side as "noted_owner" }

// Somewhere that air can be. A room is known by its place in the house's list.
pub type Space = outside | room(Size)

pub type Refusal = overlap | openings_meet | too_many_rooms | no_wall | taken

pub type House { pub readonly rooms: List<Room> = [], pub readonly openings: List<Opening> = [] }
  claim @rooms.size <= max_rooms
  // No two rooms overlap.
  // allow(slow-guard): There are at most 16 rooms.
  claim every later in 0..@rooms.size {
    every earlier in 0..later { not @rooms[earlier].rect.overlaps(@rooms[later].rect) }
  }
  // Each opening is in a wall.
  // allow(slow-guard): There are at most 16 rooms.
  claim every opening in @openings { is_wall(@rooms, opening.edge) }
  // No two openings share a metre of wall.
  // allow(slow-guard): The grid has some 600 edges, and the test stops at the first repeat.
  claim every later in 0..@openings.size {
    every earlier in 0..later { @openings[earlier].edge != @openings[later].edge }
  }
  // What the family has said lasts through every edit, including one that's added later. Each of
  // the exceptions claims just what it changes.
  claim every method except [set_habit, remove_opening, remove_room] {
    keeps_habits(old self, self)
  }
  claim every method except [set_private, unmark_both_sides, remove_room] {
    keeps_private_walls(old self, self)
  }
  // A private wall stays private while it stands, unless it's unmarked or its room takes it along.
  claim every method except [set_private, unmark_both_sides, place_room] {
    every edge: Edge {
      if (old self).is_private(edge) and is_wall(@rooms, edge) { @is_private(edge) }
    }
  }

pub House is Json

pub fn House.empty() -> House { House {} }
