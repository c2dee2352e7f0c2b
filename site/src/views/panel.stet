// The column beside the plan.
import widgets/tabs
import ../rules/help_search { Need }
import ../state/gesture
import ../state/help
import ../state/selection
import ../state/tools
import ./ideas { Ideas }
import ./opening_editor { OpeningEditor }
import ./room_editor { RoomEditor }
import ./room_help { RoomHelp }
import ./routes_list { RoutesList }
import ./site_editor { SiteEditor }
import ./verdict { Verdict }

table Topic | label: Str {
  ideas     | "What would help"
  site      | "Winds and site"
  routes    | "Routes"
}

var topic = Topic.ideas

pub live shows_ideas = @topic == :ideas and selection.current == :nothing
pub live shows_help = @shows_ideas or selection.room is not none

pub fn show_ideas() {
  tools.pick_up(:select)
  @topic = :ideas
}

// The answer is above the ideas, so it stays in sight when the room's panel is closed.
pub fn ask_for_help(need: Need) {
  @topic = :ideas
  help.ask(need)
  Window.focus("help")
}

// During a drag the panel shows the draft, which a second finger mustn't edit.
pub view Panel() {
  <aside class="panel" inert={gesture.is_dragging}>
    <Verdict/>
    match selection.current {
      :opening(index) => <OpeningEditor key={index} index={index}/>
      :room(index) => <RoomEditor key={index} index={index}/>
      :nothing => <Topics/>
    }
  </aside>
}

view Topics() {
  <tabs.Tabs
    id="topics"
    aria-label="Topics"
    items={Topic.all}
    selected={@topic}
    on.select={@topic = value}
  >
    view label(item) { {item.label} }
  </tabs.Tabs>
  <tabs.Panel id="topics" class="topic">
    match @topic {
      :ideas => {
        if help.current is not none {
          <RoomHelp/>
          <h3>"For the whole house"</h3>
        }
        <Ideas/>
      }
      :site => <SiteEditor/>
      :routes => <RoutesList/>
    }
  </tabs.Panel>
}
