// The tools under the plan, and a line on how to use the one in hand.
import icons { Icon }
import ../drawing/aims { Tool }
import ../rules/parts { OpeningKind }
import ../state/editor
import ../state/tools
import ./symbols { Symbol }

pub view Toolbar() {
  <div class="toolbar">
    <p class="hint">
      {hint(tools.in_hand)}
      if tools.in_hand == :rooms {
        <button class="link" on.click={editor.add_room()}>"Add a room"</button>
      }
    </p>
    <div class="tools" role="group" aria-label="Tools">
      <ToolButton tool={:select} label="Move"><Icon name={icons.mouse_pointer_2}/></ToolButton>
      for kind in OpeningKind.all {
        <ToolButton tool={:add(kind)} label={kind.label}>
          <svg
            viewBox={if kind == :door { "-60 -10 120 96" } else { "-50 -30 100 60" }}
            aria-hidden="true"
          >
            <Symbol kind={kind}/>
          </svg>
        </ToolButton>
      }
      <ToolButton tool={:private_wall} label="Private wall">
        <Icon name={icons.eye_off}/>
      </ToolButton>
      <ToolButton tool={:rooms} label="Rooms"><Icon name={icons.layout_dashboard}/></ToolButton>
    </div>
  </div>
}

view ToolButton(tool: Tool, label: Str, children: view()) {
  <button class="plain tool" aria-pressed={tool == tools.in_hand} on.click={tools.pick_up(tool)}>
    children()
    {label}
  </button>
}

fn hint(tool: Tool) -> Text {
  match tool {
    :select => "Drag a window, vent or door to move it. Press one, or a room, to change it."
    :add(kind) => "Press on any wall to put in {kind.noun}."
    :private_wall =>
      "Press a wall to mark it private, or to unmark it. No opening will be suggested there."
    :rooms =>
      "Drag on the grid to draw a room. Drag a room to move it, or its corners to resize it. "
  }
}
