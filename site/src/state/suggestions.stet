// The ideas for the current plan. Finding them takes hundreds of trials, so a worker does it.
import worker
import ../rules/advice { Change, Idea }
import ../rules/effects { Effect, main_effects }
import ../rules/plan { Plan }
import ./project

pub data Suggestion { idea: Idea, effects: List<Effect> }

var latest: (Plan, List<Suggestion>)? = none

// It's none while they're being worked out, so an idea for an earlier plan is never shown.
pub live current: List<Suggestion>? = if @latest is some((plan, found)) and plan == project.plan {
  found
} else {
  none
}

fn suggest(plan: Plan) -> List<Suggestion> {
  advice.ideas(plan).map(idea => Suggestion { idea, effects: main_effects(plan, idea.change) })
}

task think {
  restart on project.plan

  plan = copy project.plan
  found = (await worker.run(() => suggest(plan))) else suggest(plan)
  @latest = (plan, found)
}

pub fn adopt(change: Change) {
  if advice.with_change(project.plan, change) is some(next) { project.save(next) }
}
