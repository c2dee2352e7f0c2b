// The ideas for the current plan. Finding them takes hundreds of trials, so a worker does it.
import worker
import ../rules/effects { Effect, main_effects }
import ../rules/idea_search { Change, Idea }
import ../rules/plan { Plan }
import ./project

pub data ExplainedIdea { idea: Idea, effects: List<Effect> }

var latest: (Plan, List<ExplainedIdea>)? = none

// It's none while they're being worked out, so an idea for an earlier plan is never shown.
pub live current: List<ExplainedIdea>? = if @latest is some((plan, found))
    and plan == project.plan {
  found
} else {
  none
}

fn explained_ideas(plan: Plan) -> List<ExplainedIdea> {
  idea_search.ideas(plan)
    .map(idea => ExplainedIdea { idea, effects: main_effects(plan, idea.change) })
}

task think {
  restart on project.plan

  plan = copy project.plan
  found = (await worker.run(() => explained_ideas(plan))) else explained_ideas(plan)
  @latest = (plan, found)
}

pub fn adopt(change: Change) {
  if idea_search.with_change(project.plan, change) is some(next) { project.save(next) }
}
