// The drawing of the plan. It hears the pointer for all its layers, and passes it to the editor.
import browser
import ../drawing/geometry { Frame, Point }
import ../drawing/grips
import ../drawing/picking { Pointer }
import ../state/editor
import ../state/help
import ../state/project
import ../state/scene
import ./air_drawing { Gusts, Ribbons }
import ./house_drawing { Floors, Labels, Openings, Placed, Walls }
import ./ideas { IdeaMarks }
import ./panel
import ./room_help { RemedyMarks }

// The frame goes by the saved plan, so that it holds still during a drag.
live frame = if editor.tool == :rooms {
  Frame.whole_grid()
} else {
  Frame.fitting(project.plan.house)
}

fn pointer_of(event: PointerEvent) -> Pointer {
  Pointer {
    id: event.id,
    is_finger: event.touch or event.pen,
    point: picking.point_in(@frame, Point { x: event.x, y: event.y }, event.width, event.height),
    pixel: Point { x: event.client_x, y: event.client_y },
  }
}

// The browser also sends the plan a finger that's just beside it, where the page has to scroll.
fn is_inside(event: PointerEvent) -> Bool {
  0.0 <= event.x <= event.width and 0.0 <= event.y <= event.height
}

// A finger's press comes before a field's change, unlike a mouse's, and may take the field away.
action press(pointer: Pointer) {
  queue if running

  was_typing = document.active_element?.tag_name == "INPUT"
  document.element("svg#plan").focus(prevent_scroll: true, focus_visible: false)
  if was_typing { await next_draw() }
  editor.press(pointer)
}

fn press_key(event: KeyEvent) {
  if editor.selection == :nothing { return }
  match event.key {
    "ArrowUp" => editor.nudge(:top)
    "ArrowRight" => editor.nudge(:right)
    "ArrowDown" => editor.nudge(:bottom)
    "ArrowLeft" => editor.nudge(:left)
    "Delete" | "Backspace" => editor.remove_selected()
    else => return
  }

  event.prevent_default()
}

fn can_grab(point: Point) -> Bool {
  match editor.tool {
    :select | :add(_) => picking.opening_at(scene.plan.house, point) is not none
    :rooms => picking.room_at(scene.plan.house, point) is not none
    :private_wall => false
  }
}

pub view PlanDrawing() {
  <svg
    id="plan"
    class.can-grab={editor.hover is some(point) and can_grab(point)}
    class.dragging={editor.is_dragging}
    viewBox="{@frame.x} {@frame.y} {@frame.width} {@frame.height}"
    role="group"
    aria-label="House plan"
    tabindex="-1"
    on.pointerdown={if event.button == 0 and is_inside(event) { press(pointer_of(event)) }}
    on.pointermove={editor.move_to(pointer_of(event))}
    on.pointerup={editor.release(event.id)}
    on.pointercancel={editor.cancel_drag()}
    on.pointerleave={editor.leave()}
    // A finger scrolls the page, unless its press has taken hold of something.
    on.touchstart={if editor.is_dragging { event.prevent_default() }}
    // The browser would follow a tap with a click, on the panel that may by now be under the
    // finger.
    on.touchend={event.prevent_default()}
    on.keydown={press_key(event)}
  >
    <g class="layers" class.paused={not scene.is_animated}>
      if editor.tool == :rooms {
        <path class="grid" d={geometry.grid_path()}/>
      } else {
        <Gusts frame={@frame}/>
      }
      <Floors/>
      <Ribbons/>
      <Walls/>
      <Openings/>
      <Labels/>
      if not editor.is_dragging { <Marks/> }
      if editor.tool == :rooms and editor.selected_room is some(index) { <Handles room={index}/> }
      if not editor.is_dragging and editor.hover is some(point) { <Ghost point={point}/> }
    </g>
  </svg>
}

// These match what the panel lists.
view Marks() {
  if panel.shows_help and help.remedy is some(remedy) {
    <RemedyMarks house={project.plan.house} remedy={remedy}/>
  } else if panel.shows_ideas {
    <IdeaMarks/>
  }
}

view Handles(room: Size) {
  for index, (x, y) in grips.corners(scene.plan.house.rooms[room].rect) key index {
    at = geometry.corner(x, y)
    <circle class="handle" cx={at.x} cy={at.y} r="20"/>
  }
}

// Shows what a press here would do.
view Ghost(point: Point) {
  house = scene.plan.house
  edge = picking.wall_at(house, point) else return

  if editor.tool is :add(kind) and house.is_blank(edge) {
    <g class="ghost-opening">
      <Placed house={house} opening={editor.new_opening(house, edge, kind)}/>
    </g>
  }
  if editor.tool == :private_wall and picking.room_side_at(house, point) is some((index, side)) {
    <path class="ghost-private" d={geometry.lining(house.rooms[index].rect, side)}/>
  }
}
