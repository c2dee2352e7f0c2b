// The drawing of the plan. It hears the pointer for all its layers, and passes it on to
// state/gesture.stet.
import browser
import ../drawing/aims { Aim }
import ../drawing/geometry { Frame, Point }
import ../drawing/grips
import ../drawing/picking { Pointer, Spot }
import ../state/editor
import ../state/gesture
import ../state/help
import ../state/project
import ../state/scene
import ../state/selection
import ../state/tools
import ./air_drawing { Gusts, Ribbons }
import ./house_drawing { Floors, Labels, Openings, Placed, Walls }
import ./ideas { IdeaMarks }
import ./panel
import ./room_help { HelpMarks }
import ./typing

// The frame as it was at the latest press. It holds still during a drag.
var pressed_frame = Frame.whole_grid()

live frame = if gesture.is_dragging {
  @pressed_frame
} else if tools.in_hand == :rooms {
  Frame.whole_grid()
} else {
  Frame.fitting(project.plan.house)
}

// What a press would be on, where the pointer is now.
live hovered: Aim? = gesture.hover.map(point => gesture.aim_at(point))

live can_grab =
  gesture.hover is some(point) and @hovered is some(it) and it.shows_hand(scene.plan.house, point)

// `within` is measured from the top left of the drawing, which has this size.
fn spot_at(pixel: Point, within: Point, width: F64, height: F64) -> Spot {
  Spot { point: picking.point_in(@frame, within, width, height), pixel }
}

fn hear_move(event: PointerEvent) {
  (pixel, within) =
    (Point { x: event.client_x, y: event.client_y }, Point { x: event.x, y: event.y })
  gesture.move_to(event.id, spot_at(pixel, within, event.width, event.height))
}

// Stet saves what's being typed before it runs an `on.pointerdown`, which would then see a plan
// that nobody has been shown. It doesn't for a listener of the browser's.
fn hear_presses(drawing: Element) {
  drawing.on_pointerdown(event => {
    box = drawing.get_bounding_client_rect()
    pixel = Point { x: event.client_x, y: event.client_y }
    within = Point { x: pixel.x - box.x, y: pixel.y - box.y }

    // The browser also sends the plan a finger that's just beside it, where the page has to scroll.
    is_inside = 0.0 <= within.x <= box.width and 0.0 <= within.y <= box.height
    if event.button != 0 or not is_inside { return }
    start = spot_at(pixel, within, box.width, box.height)
    is_finger = event.pointer_type != "mouse"
    press(Pointer { id: event.pointer_id, is_finger, start }, drawing)
  })
}

action press(pointer: Pointer, drawing: Element) {
  queue if running

  aim = gesture.aim_at(pointer.start.point)
  @pressed_frame = @frame
  drawing.set_pointer_capture(pointer.id)

  // The press may take a field away, so it's saved first, as it loses the focus.
  was_typing = typing.is_under_way()
  drawing.focus(prevent_scroll: true, focus_visible: false)
  if was_typing { await next_draw() }
  gesture.press(pointer, aim)
}

fn press_key(event: KeyEvent) {
  if selection.current == :nothing { return }
  match event.key {
    "ArrowUp" => editor.nudge(:top)
    "ArrowRight" => editor.nudge(:right)
    "ArrowDown" => editor.nudge(:bottom)
    "ArrowLeft" => editor.nudge(:left)
    "Delete" | "Backspace" => editor.remove_selected()
    else => return
  }

  event.prevent_default()
}

pub view PlanDrawing() {
  <svg
    id="plan"
    class.can-grab={@can_grab}
    class.dragging={gesture.is_dragging}
    viewBox="{@frame.x} {@frame.y} {@frame.width} {@frame.height}"
    role="group"
    aria-label="House plan"
    tabindex="-1"
    on.mount={hear_presses(element)}
    on.pointermove={hear_move(event)}
    on.pointerup={gesture.release(event.id)}
    on.pointercancel={gesture.cancel()}
    on.pointerleave={gesture.leave()}
    // A finger scrolls the page, unless its press has taken hold of something.
    on.touchstart={if gesture.is_dragging { event.prevent_default() }}
    // The browser would follow a tap with a click, on any panel that has risen under the finger.
    on.touchend={event.prevent_default()}
    on.keydown={press_key(event)}
  >
    <g class="layers" class.paused={not scene.is_animated}>
      if tools.in_hand == :rooms {
        <path class="grid" d={geometry.grid_path()}/>
      } else {
        <Gusts frame={@frame}/>
      }
      <Floors/>
      <Ribbons/>
      <Walls/>
      <Openings/>
      <Labels/>
      if not gesture.is_dragging { <Marks/> }
      if tools.in_hand == :rooms and selection.room is some(index) { <Handles room={index}/> }
      if not gesture.is_dragging and @hovered is some(aim) { <Ghost aim={aim}/> }
    </g>
  </svg>
}

// These match what the panel lists.
view Marks() {
  if panel.shows_help and help.found is some(found) {
    <HelpMarks house={project.plan.house} found={found}/>
  } else if panel.shows_ideas {
    <IdeaMarks/>
  }
}

view Handles(room: Size) {
  for index, (x, y) in grips.corners(scene.plan.house.rooms[room].rect) key index {
    at = geometry.corner(x, y)
    <circle class="handle" cx={at.x} cy={at.y} r="20"/>
  }
}

// Shows faintly what the press would put there.
view Ghost(aim: Aim) {
  house = scene.plan.house

  match aim {
    :new_opening(wall, kind) => <g class="ghost-opening">
      <Placed house={house} opening={editor.new_opening(house, wall.edge_in(house), kind)}/>
    </g>
    :privacy(wall) => <path
      class="ghost-private"
      d={geometry.lining(house.rooms[wall.room].rect, wall.side)}
    />
    else => {}
  }
}
