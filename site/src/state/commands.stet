// The keyboard shortcuts that work all over the page.
import widgets/shortcuts { Command }
import ./project
import ./tools

pub type Shortcut = undo | redo | put_down

pub const all: List<Command<Shortcut>> = [
  Command { id: :undo, label: "Undo", keys: "mod+z" },
  Command { id: :redo, label: "Redo", keys: "mod+shift+z" },
  Command { id: :put_down, label: "Stop dragging, and put down the tool", keys: "escape" },
]

pub fn run(shortcut: Shortcut) {
  match shortcut {
    :undo => project.undo_change()
    :redo => project.redo_change()
    :put_down => tools.pick_up(:select)
  }
}
