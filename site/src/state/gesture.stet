// A press on the plan, from when the pointer goes down until it's lifted. views/plan_drawing.stet
// finds what it's aimed at, and then calls `press`, `move_to`, and `release` or `cancel`.
import widgets/toasts
import ../drawing/aims { Aim }
import ../drawing/geometry { Point }
import ../drawing/grips { Grip }
import ../drawing/picking { Pointer, RoomWall, Spot }
import ../rules/house { max_rooms }
import ../rules/parts { OpeningKind }
import ../rules/plan { Plan }
import ../words
import ./editor
import ./project
import ./scene
import ./selection
import ./tools

// A finger with nothing to drag is `resting`, and only acts if it's lifted without scrolling. Any
// other press acts as it goes down, and is then `dragging` if it took hold of something.
type Press = idle | resting(finger: Pointer, aim: Aim) | dragging(Drag)

// A drag works on a draft, which is only saved when the pointer is lifted. `start` is the plan with
// whatever the press itself added. Nothing is pulled until the pointer has done more than slip.
data Drag { pointer: Pointer, is_pulling: Bool = false, grip: Grip, start: Plan, draft: Plan }

var current = Press.idle
pub var hover: Point? = none

pub live is_dragging = @current is :dragging(_)
pub live draft: Plan? = if @current is :dragging(drag) { drag.draft } else { none }

// It goes by the plan that's on show, which is the one that the selection is in.
pub fn aim_at(point: Point) -> Aim {
  aims.aim_at(scene.plan.house, tools.in_hand, selection.room, point)
}

pub fn press(pointer: Pointer, aim: Aim) {
  if @current is not :idle { return }
  if pointer.is_finger and not aim.starts_drag() {
    @current = :resting(pointer, aim)
  } else {
    act(pointer, aim)
  }
}

pub fn move_to(id: Int, spot: Spot) {
  @hover = spot.point
  match edit @current {
    :resting(finger, _) if finger.id == id and finger.has_moved(spot) => @current = :idle
    :dragging(drag) if drag.pointer.id == id => {
      if drag.pointer.has_moved(spot) { drag.is_pulling = true }
      if drag.is_pulling { pull(edit drag, spot.point) }
    }
    else => {}
  }
}

pub fn release(id: Int) {
  match @current {
    :resting(finger, aim) if finger.id == id => {
      @current = :idle
      act(finger, aim)
    }
    :dragging(drag) if drag.pointer.id == id => {
      @current = :idle
      finish(drag)
    }
    else => {}
  }
}

// What was being dragged may only have been in the draft, so it doesn't stay selected.
pub fn cancel() {
  if replace(edit @current, :idle) is :dragging(_) { selection.follow_press(:nothing) }
}

pub fn leave() { @hover = none }

fn act(pointer: Pointer, aim: Aim) {
  selection.follow_press(:nothing)
  match aim {
    :ground => {}
    :floor(index) => selection.follow_press(:room(index))
    :grip(grip) => grab(pointer, grip, project.plan)
    :privacy(wall) => toggle_private(wall)
    :new_opening(wall, kind) => start_adding(pointer, wall, kind)
    :no_wall => toasts.show("Openings go in walls. Press on a wall to add one.")
  }
}

fn toggle_private(wall: RoomWall) {
  project.change(it => {
    edge = wall.edge_in(it.house)
    if it.house.is_private(edge) {
      it.house.unmark_both_sides(edge)
    } else {
      it.house.set_private(wall.room, wall.side, true)
    }
  })
}

fn start_adding(pointer: Pointer, wall: RoomWall, kind: OpeningKind) {
  house = project.plan.house
  var next = copy project.plan
  next.house.add_opening(editor.new_opening(house, wall.edge_in(house), kind)) catch refusal {
    toasts.show(words.explain(refusal), kind: :warning)
    return
  }

  grab(pointer, :opening(house.openings.size), next)
}

fn grab(pointer: Pointer, grip: Grip, start: Plan) {
  @current = :dragging(Drag { pointer, grip, start, draft: start })
  selection.follow_press(match grip {
    :opening(index) => :opening(index)
    :room(index, _) | :corner(index, _) => :room(index)
    :new_room(_) => :nothing
  })
}

// Over a place that's refused, the draft stays where it last fitted.
fn pull(edit drag: Drag, point: Point) {
  house = (drag.grip.pull(drag.start.house, point) catch _ { none }) else return
  if house == drag.draft.house { return }
  if drag.grip is :new_room(_) { selection.follow_press(:room(house.rooms.size - 1)) }
  drag.draft.house = house
}

fn finish(drag: Drag) {
  project.save(drag.draft)
  if drag.grip is :new_room(_) and drag.start.house.rooms.size == max_rooms {
    toasts.show(words.explain(:too_many_rooms), kind: :warning)
  }
}
