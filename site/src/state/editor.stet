// The commands that edit the house from a button or a key. A press on the plan is in gesture.stet.
import widgets/toasts
import ../drawing/grips
import ../drawing/picking
import ../rules/grid { Edge, Rect, Side }
import ../rules/house { House, Opening }
import ../rules/parts { OpeningKind }
import ../words
import ./gesture
import ./project
import ./selection
import ./tools

// Adds louvres to an outside wall or a vent to an inside one, and selects it so it can be changed.
pub fn add_to_wall(room: Size, side: Side) {
  house = copy project.plan.house
  blanks = house.rooms[room].rect.edges(side).filter(edge => house.is_blank(edge))
  edge = blanks.get(blanks.size / 2) else {
    toasts.show("That wall is full.", kind: :warning)
    return
  }

  kind: OpeningKind = if house.facing(edge) is none { :vent } else { :louvres }
  project.change(it => it.house.add_opening(new_opening(house, edge, kind)))
  selection.choose(:opening(house.openings.size))
  Window.focus("inspector")
}

// An opening to the outside starts with a fly screen.
pub fn new_opening(house: House, edge: Edge, kind: OpeningKind) -> Opening {
  Opening { edge, kind, screen: if house.facing(edge) is none { :bare } else { :fly } }
}

pub fn nudge(toward: Side) {
  gesture.cancel()
  house = project.plan.house
  match selection.current {
    :nothing => {}
    :room(index) => if tools.in_hand == :rooms {
      reshape(index, grips.stepped(house, index, toward))
    }
    :opening(index) => {
      edge = picking.next_blank(house, house.openings[index].edge, toward) else return
      project.change(it => it.house.move_opening(index, edge))
    }
  }
}

pub fn reshape(index: Size, rect: Rect) { project.change(it => it.house.place_room(index, rect)) }

pub fn add_room() {
  house = copy project.plan.house
  rect = grips.free_place(house) else {
    toasts.show("There's no space for another room.", kind: :warning)
    return
  }

  if project.change(it => it.house.add_room(grips.new_room(house, rect))) {
    selection.choose(:room(house.rooms.size))
    Window.focus("inspector")
  }
}

pub fn remove_selected() {
  gesture.cancel()
  removed = copy selection.current
  selection.clear()
  match removed {
    :nothing => {}
    :opening(index) => project.change(it => it.house.remove_opening(index))
    :room(index) => {
      notice = words.inherited_marks_sentence(project.plan, index)
      project.change(it => it.house.remove_room(index))
      if notice is some(text) { toasts.show(text, duration: 10s) }
    }
  }
}
