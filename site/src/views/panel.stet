// The column beside the plan.
import ../state/editor
import ./opening_editor { OpeningEditor }
import ./room_editor { RoomEditor }
import ./verdict { Verdict }

pub view Panel() {
  <aside class="panel">
    <Verdict/>
    match editor.selection {
      :opening(index) => <OpeningEditor key={index} index={index}/>
      :room(index) => <RoomEditor key={index} index={index}/>
      :nothing => {}
    }
  </aside>
}
