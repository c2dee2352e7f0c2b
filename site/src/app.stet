// A house plan that shows which rooms get a breeze. README.md says how the files fit together.
import browser
import widgets/dialog
import widgets/shortcuts
import widgets/toasts
import widgets/tooltips
import ./rules/house { House }
import ./rules/samples { Sample }
import ./state/commands
import ./state/editor
import ./state/gesture
import ./state/printer { BrowserPrinter, Printer }
import ./views/about { About }
import ./views/key { Key }
import ./views/masthead { Masthead }
import ./views/opening_editor
import ./views/openings_table { OpeningsTable }
import ./views/panel { Panel }
import ./views/results_table { ResultsTables }
import ./views/room_editor
import ./views/stage { Stage }
import ./views/typing

// Only the controls that ask about a habit or a private wall can change one. Nor can any other
// handler get round that by taking something out and putting it back, or by building a new house.
claim never uses House.set_habit except [opening_editor.choose_habit]
claim never uses House.set_private except [room_editor.choose_privacy, gesture.toggle_private]
claim never uses House.unmark_both_sides except [gesture.toggle_private]
claim never uses House.remove_opening except [editor.remove_selected]
claim never uses House.remove_room except [editor.remove_selected]
claim never uses House.empty except [Sample.plan]

// Only its tick box gives a door a grille.
claim never uses House.set_grille except [opening_editor.choose_grille]

with Printer = BrowserPrinter {}

view Page() {
  var listener = shortcuts.Listener()

  <div
    class="app"
    on.mount={typing.guard_presses(element)}
    on.keydown={if @listener.press(event, commands.all) is some(id) { commands.run(id) }}
  >
    <Masthead/>
    <main>
      <div class="workbench">
        <div class="board"><Stage/><Key/></div>
        <Panel/>
      </div>
      <ResultsTables/>
      <OpeningsTable/>
      <About/>
    </main>
    <dialog.ConfirmDialog/>
    <toasts.ToastList/>
    <tooltips.Tooltips/>
  </div>
}
