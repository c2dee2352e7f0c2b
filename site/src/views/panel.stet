// The column beside the plan.
import ../state/editor
import ./opening_editor { OpeningEditor }
import ./verdict { Verdict }

pub view Panel() {
  <aside class="panel">
    <Verdict/>
    match editor.selection {
      :opening(index) => <OpeningEditor key={index} index={index}/>
      :nothing => {}
    }
  </aside>
}
