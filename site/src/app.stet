// A house plan that shows which rooms get a breeze. README.md says how the files fit together.
import widgets/dialog
import widgets/shortcuts
import widgets/toasts
import widgets/tooltips
import ./state/commands
import ./views/about { About }
import ./views/key { Key }
import ./views/masthead { Masthead }
import ./views/openings_table { OpeningsTable }
import ./views/panel { Panel }
import ./views/results_table { ResultsTables }
import ./views/stage { Stage }

view Page() {
  var listener = shortcuts.Listener()

  <div
    class="app"
    on.keydown={if @listener.press(event, commands.all) is some(id) { commands.run(id) }}
  >
    <Masthead/>
    <main>
      <div class="workbench">
        <div class="board"><Stage/><Key/></div>
        <Panel/>
      </div>
      <ResultsTables/>
      <OpeningsTable/>
      <About/>
    </main>
    <dialog.ConfirmDialog/>
    <toasts.ToastList/>
    <tooltips.Tooltips/>
  </div>
}
