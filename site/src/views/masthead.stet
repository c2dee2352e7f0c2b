// The bar along the top of the page.
import icons { Icon }
import ../state/project

pub view Masthead() {
  <header class="masthead">
    <h1><Icon name={icons.wind}/>"Breeze Through the House"</h1>
    <div class="row end commands">
      <button class="ghost" disabled={not project.can_undo} on.click={project.undo_change()}>
        <Icon name={icons.undo_2}/>"Undo"
      </button>
      <button class="ghost" disabled={not project.can_redo} on.click={project.redo_change()}>
        <Icon name={icons.redo_2}/>"Redo"
      </button>
    </div>
  </header>
}
