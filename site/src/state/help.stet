// The help that's been asked for one room. Finding it takes thousands of trials, so a worker does
// it. It isn't saved.
import worker
import widgets/toasts
import ../rules/help_alterations { altered }
import ../rules/help_search { Help, Need, best_help }
import ../rules/plan { Plan }
import ./project
import ./selection

pub type Answer = looking | nothing | found(Help)

pub data Inquiry { plan: Plan, need: Need, answer: Answer }

var latest: Inquiry? = none

// An answer for an earlier plan or another room is never shown.
pub live current: Inquiry? = if @latest is some(it)
    and it.plan == project.plan
    and (selection.room is none or selection.room == it.need.room) {
  it
} else {
  none
}

pub live found: Help? = if @current?.answer is some(:found(it)) { it } else { none }

// An answer that's gone doesn't come back after an Undo, or when its room is chosen again.
task forget {
  run while @latest is not none and @current is none

  close()
}

pub fn ask(need: Need) {
  if @current?.need != need { search(need) }
}

action search(need: Need) {
  restart if running

  plan = copy project.plan
  @latest = Inquiry { plan, need, answer: :looking }

  // Without a worker the search would freeze the page, and couldn't be stopped.
  answer = (await worker.run(() => answer_to(plan, need))) else {
    @latest = none
    toasts.show("The search couldn't start. Check the connection, and try again.", kind: :error)
    return
  }

  @latest = Inquiry { plan, need, answer }
}

fn answer_to(plan: Plan, need: Need) -> Answer {
  if best_help(plan, need) is some(it) { :found(it) } else { :nothing }
}

pub fn close() {
  search.stop()
  @latest = none
}

// `plan` is the one that the answer was for. The press may since have saved a name, or a size,
// after which the answer's promises don't hold.
pub fn adopt(plan: Plan, answer: Help) {
  if plan.unnamed() != project.plan.unnamed() {
    toasts.show(
      "That help was for the plan as it was, so it wasn't tried. Ask again.",
      kind: :warning,
    )
    return
  }

  if altered(project.plan, answer.alterations) is some(next) { project.save(next) }
}
