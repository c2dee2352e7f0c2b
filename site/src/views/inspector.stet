// The frame round the panel for whatever is selected.
import icons { Icon }
import ../state/editor
import ../state/selection

pub view Inspector(title: Str, detail: Str, removal: Str, children: view()) {
  <section id="inspector" aria-label="Selected" tabindex="-1">
    <header>
      <hgroup><h2>{title}</h2><p>{detail}</p></hgroup>
      <button
        class="ghost icon"
        aria-label={removal}
        data-tip={removal}
        on.click={editor.remove_selected()}
      >
        <Icon name={icons.trash_2}/>
      </button>
      <button class="small" on.click={selection.clear()}>"Done"</button>
    </header>
    children()
  </section>
}
