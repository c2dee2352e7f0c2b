// Names the stuffy rooms for the chosen wind, shows any warnings, and gives the house its score.
import icons { Icon }
import ../rules/parts { Arrangement }
import ../rules/survey { Occasion }
import ../rules/warnings { Warning }
import ../state/scene
import ../words
import ./symbols { SunOrMoon }

pub view Verdict() {
  <section class="verdict" aria-label="Stuffy rooms">
    <h2>
      "{words.wind_name(scene.wind)} "
      <small>"{scene.wind.speed} km/h from the {scene.wind.from.label}"</small>
    </h2>
    if scene.plan.house.rooms.is_empty() {
      <p class="empty">
        "There are no rooms yet. Choose Rooms below the plan, and drag to draw one."
      </p>
    } else {
      for arrangement in Arrangement.all { <Finding arrangement={arrangement}/> }
      for warning in Warning.all { <WarningLine warning={warning}/> }
      <div class="score">
        <span>"Breeze score, over all the winds"</span>
        <strong id="score">{scene.score.points()}</strong>
        <meter min="0" max="100" value={scene.score.points()} aria-label="Breeze score"></meter>
      </div>
    }
  </section>
}

view WarningLine(warning: Warning) {
  rooms = warning.rooms(scene.plan.house)

  if rooms.is_empty() { return }

  icon = match warning {
    :doorless => icons.door_closed
    :not_bedrooms => icons.bed
  }

  <p id={warning.name} class="alert warning" role="status">
    <Icon name={icon}/>
    <b>{words.warning_sentence(scene.plan.house, warning, rooms)}</b>
  </p>
}

view Finding(arrangement: Arrangement) {
  stuffy = scene.results.stuffy_rooms(Occasion { ..scene.occasion, arrangement })

  <button
    class="plain finding"
    class.stuffy={not stuffy.is_empty()}
    class.breezy={stuffy.is_empty()}
    aria-pressed={arrangement == scene.arrangement}
    on.click={scene.show_arrangement(arrangement)}
  >
    <SunOrMoon arrangement={arrangement}/>
    <span>
      <small>
        {words.heading(scene.plan.house, arrangement)}
        if scene.wind.frequency(arrangement) == :not_at_all { " (if this wind blew then)" }
      </small>
      <b>{words.stuffy_sentence(scene.plan.house, stuffy)}</b>
    </span>
  </button>
}
