// The drawing of the plan. It hears the pointer for all its layers, and passes it to the editor.
import ../drawing/geometry { Frame, Point }
import ../drawing/picking
import ../state/editor
import ../state/project
import ../state/scene
import ./air_drawing { Gusts, Ribbons }
import ./house_drawing { Floors, Labels, Openings, Placed, Walls }

live frame = Frame.fitting(project.plan.house)

fn point_of(event: PointerEvent) -> Point {
  picking.point_in(@frame, Point { x: event.x, y: event.y }, event.width, event.height)
}

fn press_key(event: KeyEvent) {
  if editor.selection == :nothing { return }
  match event.key {
    "ArrowUp" => editor.nudge(:top)
    "ArrowRight" => editor.nudge(:right)
    "ArrowDown" => editor.nudge(:bottom)
    "ArrowLeft" => editor.nudge(:left)
    "Delete" | "Backspace" => editor.remove_selected()
    else => return
  }

  event.prevent_default()
}

pub view PlanDrawing() {
  live can_grab =
    editor.hover is some(point) and picking.opening_at(scene.plan.house, point) is not none

  <svg
    id="plan"
    class.can-grab={@can_grab}
    class.dragging={editor.is_dragging}
    viewBox="{@frame.x} {@frame.y} {@frame.width} {@frame.height}"
    role="group"
    aria-label="House plan"
    tabindex="-1"
    on.pointerdown={if event.button == 0 { editor.press(event.id, point_of(event)) }}
    on.pointermove={editor.move_to(event.id, point_of(event))}
    on.pointerup={editor.release(event.id)}
    on.pointercancel={editor.cancel_drag()}
    on.pointerleave={editor.leave()}
    on.keydown={press_key(event)}
  >
    <g class="layers">
      <Gusts frame={@frame}/>
      <Floors/>
      <Ribbons/>
      <Walls/>
      <Openings/>
      <Labels/>
      if not editor.is_dragging and editor.hover is some(point) { <Ghost point={point}/> }
    </g>
  </svg>
}

// Shows what a press here would do.
view Ghost(point: Point) {
  house = scene.plan.house
  edge = picking.wall_at(house, point) else return

  if editor.tool is :add(kind) and house.is_blank(edge) {
    <g class="ghost-opening">
      <Placed house={house} opening={editor.new_opening(house, edge, kind)}/>
    </g>
  }
  if editor.tool == :private_wall and picking.room_side_at(house, point) is some((index, side)) {
    <path class="ghost-private" d={geometry.lining(house.rooms[index].rect, side)}/>
  }
}
