// What would help most, as a list beside the plan and as numbered marks on it.
import ../state/ideas { ExplainedIdea }
import ../state/project
import ../state/scene
import ../words
import ./proposal { Badge, EffectLine, Mark }

pub view Ideas() {
  <div id="ideas" tabindex="-1" aria-busy={ideas.current is none}>
    match ideas.current {
      none => <p class="muted">"Trying every wall and every turn…"</p>
      some([]) => <p class="empty">{why_nothing()}</p>
      some(found) => {
        <ol>
          for index, explained in found key index {
            <Card number={index + 1} explained={explained}/>
          }
        </ol>
        <small>"Figures are air changes an hour."</small>
      }
    }
  </div>
}

fn why_nothing() -> Str {
  if project.plan.house.rooms.is_empty() {
    "Ideas will appear once there's a room."
  } else if scene.score.points() == 100 {
    "Every room is breezy whenever the wind blows."
  } else {
    "Nothing that was tried would add a point by itself. A closed room needs two openings: a way in and a way out."
  }
}

// The second half of a double click would land on the next idea, so it's ignored.
view Card(number: Int, explained: ExplainedIdea) {
  change = explained.idea.change
  title = words.idea_title(project.plan, change)

  <li class="idea">
    <Badge label="{number}"/>
    <div>
      <h3>{title}</h3>
      <ul>
        for index, effect in explained.effects key index {
          <li class.loss={effect.worth < 0}><EffectLine plan={project.plan} effect={effect}/></li>
        }
      </ul>
    </div>
    <div class="offer">
      <button
        class="small"
        class.primary={number == 1}
        aria-label="Try it: {title}"
        on.click={if event.click_count < 2 { ideas.adopt(change) }}
      >
        "Try it"
      </button>
      <small class="new-score">"Score {explained.idea.score.points()}"</small>
    </div>
  </li>
}

pub view IdeaMarks() {
  found = ideas.current else return

  for index, explained in found key index {
    :add(opening) = explained.idea.change else continue
    <Mark class="idea-mark" label="{index + 1}" edge={opening.edge}/>
  }
}
