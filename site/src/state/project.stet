// The plan that's being worked on, which is saved in the browser, and its history.
import storage
import extra/undo
import widgets/toasts
import ../rules/house { Refusal }
import ../rules/plan { Plan }
import ../rules/samples { Sample }
import ../words
import ./gesture
import ./selection

live saved = storage.slot(
  "plan",
  Sample.three_bedroom.plan(),
  from_text: Plan.read,
  on.outside_change: follow_other_tab(),
)

var history = undo.History<Plan>.new(max_steps: 200)

pub live plan = @saved.value
pub live is_unreadable = @saved.is_unreadable
pub live can_undo = @history.can_undo()
pub live can_redo = @history.can_redo()

// Makes `next` the plan, as one step that can be undone.
pub fn save(next: Plan) {
  gesture.cancel()
  if next == @plan { return }
  @history.record(@plan)
  @saved.set(next)
}

// If the house refuses the change, the plan stays as it was and the person is told why.
pub fn change(make_change: fn(edit Plan) fails Refusal) -> ignorable Bool {
  // The controls show a drag's draft, whose rooms and openings may be numbered differently.
  if gesture.is_dragging {
    gesture.cancel()
    return false
  }

  var next = copy @plan
  make_change(edit next) catch refusal {
    toasts.show(words.explain(refusal), kind: :warning)
    return false
  }

  save(next)
  true
}

pub fn undo_change() {
  selection.clear()
  var next = copy @plan
  if @history.undo(edit next) { @saved.set(next) }
}

pub fn redo_change() {
  selection.clear()
  var next = copy @plan
  if @history.redo(edit next) { @saved.set(next) }
}

// Undo would wipe out the other tab's work, and what's selected may be gone.
fn follow_other_tab() {
  selection.clear()
  @history.clear()
}
