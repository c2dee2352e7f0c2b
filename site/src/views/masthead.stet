// The bar along the top of the page.
import icons { Icon }
import uploads
import widgets/menus
import ../rules/samples { Sample }
import ../state/files
import ../state/ideas
import ../state/printer { Printer }
import ../state/project
import ./panel
import ./typing

action print_report() {
  skip if running

  // The panel says that it's still looking, and may be closed again during the wait.
  panel.show_ideas()
  await until ideas.current is not none
  panel.show_ideas()
  await next_draw()
  Printer.print()
}

pub view Masthead() {
  <header class="masthead">
    <h1><Icon name={icons.wind}/>"Breeze Through the House"</h1>
    <input
      class="plan-name"
      aria-label="Name of this plan"
      placeholder="Name this plan"
      maxlength="60"
      value={project.plan.name}
      on.change={project.change(it => it.name = copy value)}
      on.keydown.escape={typing.put_back(project.plan.name)}
    />
    <div class="row commands">
      <button class="ghost" disabled={not project.can_undo} on.click={project.undo_change()}>
        <Icon name={icons.undo_2}/><span>"Undo"</span>
      </button>
      <button class="ghost" disabled={not project.can_redo} on.click={project.redo_change()}>
        <Icon name={icons.redo_2}/><span>"Redo"</span>
      </button>
      <menus.Menu class="ghost">
        view label() { <Icon name={icons.house_plus}/><span>"New"</span> }
        for sample in Sample.all {
          <menus.MenuItem on.click={files.start_from(sample)}>{sample.label}</menus.MenuItem>
        }
      </menus.Menu>
      <uploads.FileButton
        class="ghost"
        accept=".json"
        multiple={false}
        on.files={for file in value { files.open(file) }}
      >
        <Icon name={icons.folder_open}/><span>"Open"</span>
      </uploads.FileButton>
      <button class="ghost" on.click={files.download()}>
        <Icon name={icons.download}/><span>"Save a copy"</span>
      </button>
      <button class="ghost" on.click={print_report()}>
        <Icon name={icons.printer}/><span>"Print"</span>
      </button>
    </div>
  </header>
  if project.is_unreadable {
    <p class="alert warning" role="alert">
      "The plan that was saved in this browser couldn't be read, so this is a sample house."
    </p>
  }
}
