// The panel for the selected opening.
import ../rules/house { Opening }
import ../rules/parts { Habit, OpeningKind, Screen }
import ../state/project
import ../state/scene
import ../words
import ./inspector { Inspector }

fn choose_habit(index: Size, habit: Habit) {
  project.change(it => it.house.set_habit(index, habit))
}

fn fit(index: Size, kind: OpeningKind, screen: Screen) {
  project.change(it => it.house.set_fitting(index, kind, screen))
}

fn choose_grille(index: Size, has_grille: Bool) {
  project.change(it => it.house.set_grille(index, has_grille))
}

pub view OpeningEditor(index: Size) {
  opening = scene.plan.house.openings[index]

  <Inspector
    title={opening.kind.label}
    detail={words.wall_name(scene.plan, opening.edge)}
    removal="Remove this opening"
  >
    <p id="opening-air" class="alert">
      {words.air_through(scene.plan.house, opening, scene.arrangement, scene.air.through(index))}
    </p>
    <fieldset class="pairs">
      <legend>"What do people really do with it?"</legend>
      for habit in Habit.all {
        <label>
          <input
            type="radio"
            name="habit"
            checked={habit == opening.habit}
            on.change={choose_habit(index, habit)}
          />
          {habit.label}
        </label>
      }
    </fieldset>
    if scene.plan.house.is_bedroom_door(opening) {
      <small>
        "A bedroom door counts as shut at night, unless it leads outdoors and has a security screen."
      </small>
    }
    <div class="pairs">
      <label>
        "Kind"
        <select value={opening.kind} on.change={fit(index, value, opening.screen)}>
          for kind in OpeningKind.all { <option value={kind.name}>{kind.label}</option> }
        </select>
      </label>
      <label>"Screen" <ScreenSelect index={index} opening={opening}/></label>
    </div>
    if opening.kind == :door {
      <label>
        <input
          type="checkbox"
          checked={opening.has_grille}
          on.change={choose_grille(index, checked)}
        />
        "Has a grille"
      </label>
    }
  </Inspector>
}

pub view ScreenSelect(index: Size, opening: Opening, ...select) {
  <select value={opening.screen} on.change={fit(index, opening.kind, value)} ...>
    for screen in Screen.all { <option value={screen.name}>{screen.label}</option> }
  </select>
}

pub view HabitSelect(index: Size, opening: Opening, ...select) {
  <select value={opening.habit} on.change={choose_habit(index, value)} ...>
    for habit in Habit.all { <option value={habit.name}>{habit.label}</option> }
  </select>
}
