// The chosen wind, the turn of the house and how sheltered it is.
import icons { Icon }
import ../drawing/geometry { Frame }
import ../rules/idea_search { turn_step }
import ../rules/plan { max_winds }
import ../rules/wind { Compass, Frequency, Shelter, Wind }
import ../state/project
import ../state/scene
import ../words
import ./typing

fn set(next: Wind) {
  index = scene.occasion.wind
  project.change(it => it.winds[index] = copy next)
}

fn add_wind() {
  added = Wind { name: "", from: :south, speed: 12, by_day: :often, at_night: :often }
  project.change(it => it.winds = it.winds + [added])
  scene.show_wind(project.plan.winds.size - 1)
  Window.focus("wind-name")
}

fn remove_wind() {
  index = scene.occasion.wind
  project.change(it => it.winds = it.winds[..index] + it.winds[index + 1..])
}

pub view SiteEditor() {
  <div class="site">
    <div class="bearings">
      <Dial/>
      <div class="turning">
        <small>"Press where “{words.wind_name(scene.wind)}” comes from, or turn the house."</small>
        <button class="small" on.click={project.change(it => it.turn_by(-turn_step))}>
          <Icon name={icons.rotate_ccw}/>"Turn left"
        </button>
        <button class="small" on.click={project.change(it => it.turn_by(turn_step))}>
          <Icon name={icons.rotate_cw}/>"Turn right"
        </button>
        <small id="turn">{words.turn_sentence(scene.plan.turn)}</small>
      </div>
    </div>
    <WindFields key={scene.occasion.wind} wind={scene.wind}/>
    <div class="row">
      <button class="small" disabled={scene.plan.winds.size == max_winds} on.click={add_wind()}>
        <Icon name={icons.plus}/>"Add a wind"
      </button>
      // A double click or a held Enter would go on to remove the next wind.
      <button
        class="small ghost"
        disabled={scene.plan.winds.size == 1}
        on.click={if event.click_count < 2 { remove_wind() }}
        on.keydown.enter={if event.repeat { event.prevent_default() }}
      >
        "Remove this wind"
      </button>
    </div>
    <label>
      "What's round the house"
      <select value={scene.plan.shelter} on.change={project.change(it => it.shelter = value)}>
        for shelter in Shelter.all { <option value={shelter.name}>{shelter.label}</option> }
      </select>
    </label>
  </div>
}

view WindFields(wind: Wind) {
  <div class="pairs">
    <label>
      "What people call it"
      <input
        id="wind-name"
        maxlength="24"
        value={wind.name}
        on.change={set(Wind { ..wind, name: value })}
        on.keydown.escape={typing.put_back(wind.name)}
      />
    </label>
    <label>
      "Speed in km/h"
      <input
        type="number"
        min="0"
        max="60"
        value={wind.speed}
        on.change={set(Wind { ..wind, speed: value })}
        on.keydown.escape={typing.put_back("{wind.speed}")}
      />
    </label>
    <label>
      "Blows by day"
      <select value={wind.by_day} on.change={set(Wind { ..wind, by_day: value })}>
        <Frequencies/>
      </select>
    </label>
    <label>
      "Blows at night"
      <select value={wind.at_night} on.change={set(Wind { ..wind, at_night: value })}>
        <Frequencies/>
      </select>
    </label>
  </div>
}

view Frequencies() {
  for frequency in Frequency.all {
    <option value={frequency.name}>{frequency.label}</option>
  }
}

// The house from above with north at the top, inside a ring of the ways that a wind can come from.
view Dial() {
  frame = Frame.fitting(scene.plan.house)
  centre = frame.centre()
  scale = 96.0 / frame.width.hypot(frame.height)

  <div class="dial" role="group" aria-label="Where the wind comes from">
    <svg viewBox="-75 -75 150 150" aria-hidden="true">
      <circle r="73"/>
      <path
        class="outline"
        d={geometry.wall_path(scene.plan.house)}
        transform="rotate({scene.plan.turn}) scale({scale}) translate({-centre.x} {-centre.y})"
      />
      <path class="gust" d="M-7 -44L0 -33L7 -44Z" transform="rotate({scene.wind.from.bearing})"/>
    </svg>
    for from in Compass.all {
      angle = F64(from.bearing).to_radians()
      <button
        class="plain"
        aria-label="From the {from.label}"
        aria-pressed={from == scene.wind.from}
        style.left="{(50.0 + 39.0 * angle.sin()).round_to(1)}%"
        style.top="{(50.0 - 39.0 * angle.cos()).round_to(1)}%"
        on.click={set(Wind { ..scene.wind, from })}
      >
        {from.short}
      </button>
    }
  </div>
}
