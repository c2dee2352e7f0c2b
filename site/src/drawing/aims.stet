// What a press at a spot on the plan would be on, with each tool. The press itself, the cursor and
// the faint preview all go by this.
import ../rules/house { House }
import ../rules/parts { OpeningKind }
import ./geometry { Point }
import ./grips { Grip }
import ./picking { RoomWall }

pub type Tool = select | add(OpeningKind) | private_wall | rooms

// What a press is on. It names a part and not a spot, since saving what's being typed may move the
// part before the press takes effect.
pub type Aim =
  | ground
  | floor(Size)
  | grip(Grip)
  | privacy(RoomWall)
  | new_opening(wall: RoomWall, kind: OpeningKind)
  | no_wall

pub fn aim_at(house: House, tool: Tool, selected_room: Size?, point: Point) -> Aim {
  match tool {
    :select => {
      if picking.opening_at(house, point) is some(index) { return :grip(:opening(index)) }
      if picking.room_at(house, point) is some(index) { :floor(index) } else { :ground }
    }
    :add(kind) => {
      wall = picking.room_wall_at(house, point) else return :no_wall
      if house.opening_at(wall.edge_in(house)) is some(index) { return :grip(:opening(index)) }
      :new_opening(wall, kind)
    }
    :private_wall => :privacy(picking.room_wall_at(house, point) else return :ground)
    :rooms => :grip(grips.room_grip(house, selected_room, point))
  }
}

pub fn Aim.starts_drag(self) -> Bool { self is :grip(_) | :new_opening(_, _) }

// Whether the cursor is an open hand. That's over an opening or a room that can be dragged, and not
// over the part of a handle that sticks out from the house.
pub fn Aim.shows_hand(self, house: House, point: Point) -> Bool {
  match self {
    :grip(:opening(_) | :room(_, _)) => true
    :grip(:corner(_, _)) => picking.room_at(house, point) is not none
    else => false
  }
}
