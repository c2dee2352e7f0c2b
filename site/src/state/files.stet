// Swapping the plan for a sample or a file, and saving it as a file.
import browser
import json
import unicode
import widgets/dialog
import widgets/toasts
import ../rules/plan { Plan }
import ../rules/samples { Sample }
import ./project
import ./tools

// The largest plan is well under a tenth of this.
const max_file_bytes = 1_000_000

// The local winds stay, so that houses can be compared in them.
pub action start_from(sample: Sample) {
  skip if running

  await swap_for(Plan { ..sample.plan(), winds: project.plan.winds, shelter: project.plan.shelter })
}

pub action open(file: File) {
  queue if running

  text = if Files.size(file) > max_file_bytes { none } else { await Files.read_text(file) }
  next = Plan.read(text else "") else {
    toasts.show("That file isn't a plan that this page can read.", kind: :error)
    return
  }

  await swap_for(next)
}

// Undo can bring the old plan back, but not after a reload, so work is only replaced by consent.
fn swap_for(next: Plan) {
  if not Sample.all.any(sample => sample.plan() == project.plan) {
    detail = "To keep the one that's open, cancel and choose Save a copy first."
    if not await dialog.confirm("Replace this plan?", detail: detail, accept: "Replace") { return }
  }

  tools.pick_up(if next.house.rooms.is_empty() { :rooms } else { :select })
  project.save(next)
}

pub fn download() {
  name = unicode.trim(project.plan.name)
  Files.download(
    File([json.encode(project.plan)], "{if name.is_empty() { "House" } else { name }}.json")
  )
}
