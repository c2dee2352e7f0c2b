// The panel for the selected opening.
import ../rules/gaps { courtyard_from, is_beside_closed_gap }
import ../rules/house { Opening }
import ../rules/parts { Habit, OpeningKind, Screen }
import ../state/project
import ../state/scene
import ../words
import ./inspector { Inspector }

fn choose_habit(index: Size, habit: Habit) {
  project.change(it => it.house.set_habit(index, habit))
}

fn fit(index: Size, kind: OpeningKind, screen: Screen) {
  project.change(it => it.house.set_fitting(index, kind, screen))
}

fn choose_grille(index: Size, has_grille: Bool) {
  project.change(it => it.house.set_grille(index, has_grille))
}

pub view OpeningEditor(index: Size) {
  opening = scene.plan.house.openings[index]

  <Inspector
    title={opening.kind.label}
    detail={words.wall_name(scene.plan, opening.edge)}
    removal="Remove this opening"
  >
    <p id="opening-air" class="alert">{air_through(index, opening)}</p>
    <fieldset class="pairs">
      <legend>"What do people really do with it?"</legend>
      for habit in Habit.all {
        <label>
          <input
            type="radio"
            name="habit"
            checked={habit == opening.habit}
            on.change={choose_habit(index, habit)}
          />
          {habit.label}
        </label>
      }
    </fieldset>
    if scene.plan.house.is_bedroom_door(opening) {
      <small>
        "A bedroom door counts as shut at night, unless it leads outdoors and has a security screen."
      </small>
    }
    <div class="pairs">
      <label>
        "Kind"
        <select value={opening.kind} on.change={fit(index, value, opening.screen)}>
          for kind in OpeningKind.all { <option value={kind.name}>{kind.label}</option> }
        </select>
      </label>
      <label>"Screen" <ScreenSelect index={index} opening={opening}/></label>
    </div>
    if opening.kind == :door {
      <label>
        <input
          type="checkbox"
          checked={opening.has_grille}
          on.change={choose_grille(index, checked)}
        />
        "Has a grille"
      </label>
    }
  </Inspector>
}

fn air_through(index: Size, opening: Opening) -> Text {
  litres = scene.air.through(index)
  if is_beside_closed_gap(scene.plan.house.rooms, opening.edge) {
    "It opens into a closed gap, so it carries nothing. Rooms enclose the gap, and it's under {courtyard_from} m²."
  } else if opening.habit == :kept_shut {
    "It's kept shut, so it carries nothing{if opening.has_grille { ", even with a grille" } else { "" }}."
  } else if scene.plan.house.uses_grille(opening, scene.arrangement) {
    amount = if litres == 0 { "no air" } else { "{words.litres(litres)} a second" }
    "It's shut {scene.arrangement.phrase}, and its grille carries {amount} in this wind."
  } else if not scene.plan.house.is_open(opening, scene.arrangement) {
    "It's shut {scene.arrangement.phrase}, so it carries nothing."
  } else if litres == 0 {
    "It's open, but no air goes through it in this wind."
  } else {
    "It carries {words.litres(litres)} a second in this wind."
  }
}

pub view ScreenSelect(index: Size, opening: Opening, ...select) {
  <select value={opening.screen} on.change={fit(index, opening.kind, value)} ...>
    for screen in Screen.all { <option value={screen.name}>{screen.label}</option> }
  </select>
}

pub view HabitSelect(index: Size, opening: Opening, ...select) {
  <select value={opening.habit} on.change={choose_habit(index, value)} ...>
    for habit in Habit.all { <option value={habit.name}>{habit.label}</option> }
  </select>
}
