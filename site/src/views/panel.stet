// The column beside the plan.
import browser
import widgets/tabs
import ../rules/remedies { Need }
import ../state/editor
import ../state/help
import ./ideas { Ideas }
import ./opening_editor { OpeningEditor }
import ./room_editor { RoomEditor }
import ./room_help { RoomHelp }
import ./routes_list { RoutesList }
import ./site_editor { SiteEditor }
import ./verdict { Verdict }

table Topic | label: Str {
  ideas     | "What would help"
  site      | "Winds and site"
  routes    | "Routes"
}

var topic = Topic.ideas

pub live shows_ideas = @topic == :ideas and editor.selection == :nothing
pub live shows_help = @shows_ideas or editor.selected_room is not none

pub fn show_ideas() {
  editor.pick_up(:select)
  @topic = :ideas
}

// The answer is above the ideas, so it stays in sight when the room's panel is closed.
pub fn ask_for_help(need: Need) {
  @topic = :ideas
  help.ask(need)
  Window.focus("help")
}

// The button or tick box that's being pressed, if a field has the focus.
fn pressed_after_typing(event: PointerEvent) -> HTMLElement? {
  if document.active_element?.tag_name != "INPUT" { return none }
  target = try browser.event_of(event.handle)?.target?.as<Element>()
  target.closest("button, label:has([type=checkbox])")?.as<HTMLElement>()
}

// During a drag the panel shows the draft, which a second finger mustn't edit.
pub view Panel() {
  // A field is saved as it loses the focus, and the new results can push a button out from under
  // the pointer. So the focus only moves once the press is over.
  var pressed: HTMLElement? = none

  <aside
    class="panel"
    inert={editor.is_dragging}
    on.mousedown={
      @pressed = pressed_after_typing(event)
      if @pressed is not none { event.prevent_default() }
    }
    on.mouseup={if @pressed.take() is some(control) { control.focus(focus_visible: false) }}
  >
    <Verdict/>
    match editor.selection {
      :opening(index) => <OpeningEditor key={index} index={index}/>
      :room(index) => <RoomEditor key={index} index={index}/>
      :nothing => <Topics/>
    }
  </aside>
}

view Topics() {
  <tabs.Tabs
    id="topics"
    aria-label="Topics"
    items={Topic.all}
    selected={@topic}
    on.select={@topic = value}
  >
    view label(item) { {item.label} }
  </tabs.Tabs>
  <tabs.Panel id="topics" class="topic">
    match @topic {
      :ideas => {
        if help.current is not none {
          <RoomHelp/>
          <h3>"For the whole house"</h3>
        }
        <Ideas/>
      }
      :site => <SiteEditor/>
      :routes => <RoutesList/>
    }
  </tabs.Panel>
}
