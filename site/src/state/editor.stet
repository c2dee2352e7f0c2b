// The tool in hand, what's selected, and what the pointer is doing on the plan.
import widgets/toasts
import ../drawing/aims { Aim, Tool }
import ../drawing/geometry { Point }
import ../drawing/grips { Grip }
import ../drawing/picking { Pointer, RoomWall }
import ../rules/grid { Edge, Rect, Side }
import ../rules/house { House, Opening, max_rooms }
import ../rules/parts { OpeningKind }
import ../rules/plan { Plan }
import ../words
import ./project
import ./scene

// Each is a place in one of the house's lists.
pub type Selection = nothing | opening(Size) | room(Size)

// A drag works on a draft, which is only saved when the pointer is lifted. `start` is the plan with
// whatever the press itself added. Nothing is pulled until the pointer has done more than slip.
data Drag { pointer: Pointer, is_pulling: Bool = false, grip: Grip, start: Plan, draft: Plan }

pub var tool = Tool.select
pub var selection = Selection.nothing
pub var hover: Point? = none
var drag: Drag? = none

// A finger that's down with nothing to drag. It's only a tap if it's lifted without scrolling.
var resting: (Pointer, Aim)? = none

pub live draft = @drag?.draft
pub live is_dragging = @drag is not none
pub live selected_room: Size? = if @selection is :room(index) { index } else { none }

pub fn pick_up(next: Tool) {
  let_go()
  @tool = next
}

// A choice that's made during a drag may be of something in the draft, so it only ends the drag.
pub fn select(next: Selection) {
  @resting = none
  if @is_dragging { cancel_drag() } else { @selection = next }
}

pub fn let_go() { select(:nothing) }

// What was being dragged may only have been in the draft, so it doesn't stay selected.
pub fn cancel_drag() {
  @resting = none
  if @drag.take() is not none { @selection = :nothing }
}

// It goes by the plan that's on show, which is the one that the selection is in.
pub fn aim_at(point: Point) -> Aim { aims.aim_at(scene.plan.house, @tool, @selected_room, point) }

pub fn press(pointer: Pointer, aim: Aim) {
  if @is_dragging or @resting is not none { return }
  if pointer.is_finger and not aim.starts_drag() {
    @resting = (pointer, aim)
  } else {
    act(pointer, aim)
  }
}

fn act(pointer: Pointer, aim: Aim) {
  @selection = :nothing
  match aim {
    :ground => {}
    :floor(index) => @selection = :room(index)
    :grip(grip) => grab(pointer, grip, project.plan)
    :privacy(wall) => toggle_private(wall)
    :new_opening(wall, kind) => start_adding(pointer, wall, kind)
    :no_wall => toasts.show("Openings go in walls. Press on a wall to add one.")
  }
}

fn toggle_private(wall: RoomWall) {
  project.change(it => {
    edge = wall.edge_in(it.house)
    if it.house.is_private(edge) {
      it.house.unmark_private(edge)
    } else {
      it.house.mark_private(wall.room, wall.side, true)
    }
  })
}

fn start_adding(pointer: Pointer, wall: RoomWall, kind: OpeningKind) {
  house = project.plan.house
  var next = copy project.plan
  next.house.add_opening(new_opening(house, wall.edge_in(house), kind)) catch refusal {
    toasts.show(words.explain(refusal), kind: :warning)
    return
  }

  grab(pointer, :opening(house.openings.size), next)
}

// Adds louvres to an outside wall or a vent to an inside one, and selects it so it can be changed.
pub fn add_to_wall(room: Size, side: Side) {
  house = copy project.plan.house
  blanks = house.rooms[room].rect.edges(side).filter(edge => house.is_blank(edge))
  edge = blanks.get(blanks.size / 2) else {
    toasts.show("That wall is full.", kind: :warning)
    return
  }

  kind: OpeningKind = if house.facing(edge) is none { :vent } else { :louvres }
  project.change(it => it.house.add_opening(new_opening(house, edge, kind)))
  select(:opening(house.openings.size))
  Window.focus("inspector")
}

// An opening to the outside starts with a fly screen.
pub fn new_opening(house: House, edge: Edge, kind: OpeningKind) -> Opening {
  Opening { edge, kind, screen: if house.facing(edge) is none { :bare } else { :fly } }
}

fn grab(pointer: Pointer, grip: Grip, start: Plan) {
  @drag = Drag { pointer, grip, start, draft: start }
  @selection = match grip {
    :opening(index) => :opening(index)
    :room(index, _) | :corner(index, _) => :room(index)
    :new_room(_) => :nothing
  }
}

pub fn move_to(pointer: Pointer) {
  @hover = pointer.point
  if @resting is some((start, _)) and pointer.has_left(start) { @resting = none }
  if edit @drag is some(it) and pointer.has_left(it.pointer) { it.is_pulling = true }
  held = @drag else return
  if held.pointer.id != pointer.id or not held.is_pulling { return }

  // Over a place that's refused, the draft stays where it last fitted.
  house = (held.grip.pull(held.start.house, pointer.point) catch _ { none }) else return
  if house == held.draft.house { return }
  if held.grip is :new_room(_) { @selection = :room(house.rooms.size - 1) }
  @drag = Drag { ..held, draft: Plan { ..held.draft, house } }
}

pub fn release(id: Int) {
  if @resting is some((finger, aim)) and finger.id == id {
    @resting = none
    act(finger, aim)
  }

  held = @drag else return
  if held.pointer.id != id { return }
  @drag = none
  project.save(held.draft)
  if held.grip is :new_room(_) and held.start.house.rooms.size == max_rooms {
    toasts.show(words.explain(:too_many_rooms), kind: :warning)
  }
}

pub fn leave() { @hover = none }

pub fn nudge(toward: Side) {
  cancel_drag()
  house = project.plan.house
  match @selection {
    :nothing => {}
    :room(index) => if @tool == :rooms { reshape(index, grips.stepped(house, index, toward)) }
    :opening(index) => {
      edge = picking.next_blank(house, house.openings[index].edge, toward) else return
      project.change(it => it.house.move_opening(index, edge))
    }
  }
}

pub fn reshape(index: Size, rect: Rect) { project.change(it => it.house.place_room(index, rect)) }

pub fn add_room() {
  house = copy project.plan.house
  rect = grips.free_place(house) else {
    toasts.show("There's no space for another room.", kind: :warning)
    return
  }

  if project.change(it => it.house.add_room(grips.new_room(house, rect))) {
    select(:room(house.rooms.size))
    Window.focus("inspector")
  }
}

pub fn remove_selected() {
  cancel_drag()
  match replace(edit @selection, :nothing) {
    :nothing => {}
    :opening(index) => project.change(it => it.house.remove_opening(index))
    :room(index) => {
      notice = words.inherited_marks_sentence(project.plan, index)
      project.change(it => it.house.remove_room(index))
      if notice is some(text) { toasts.show(text, duration: 10s) }
    }
  }
}
