// The plan on its ground, with the controls that go round it.
import icons { Icon }
import ../drawing/geometry { Frame }
import ../rules/parts { Arrangement }
import ../state/scene
import ../words
import ./air_drawing { CompassRose, Gusts, Ribbons }
import ./house_drawing { Floors, Labels, Openings, Walls }

pub view Stage() {
  <section
    id="stage"
    class="stage"
    class.light={scene.arrangement == :day}
    class.dark={scene.arrangement == :night}
    aria-label="Plan"
  >
    <div class="occasions">
      <div class="segmented" role="group" aria-label="Time">
        for arrangement in Arrangement.all {
          <button
            aria-pressed={arrangement == scene.arrangement}
            on.click={scene.show_arrangement(arrangement)}
          >
            <Icon name={if arrangement == :day { icons.sun } else { icons.moon }}/>
            {arrangement.label}
          </button>
        }
      </div>
      <div class="segmented winds" role="group" aria-label="Wind">
        for index, wind in scene.plan.winds key index {
          <button
            aria-label={words.wind_name(wind)}
            aria-pressed={index == scene.occasion.wind}
            on.click={scene.show_wind(index)}
          >
            {words.wind_name(wind)}
            <small>"{wind.from.short} {wind.speed} km/h"</small>
          </button>
        }
      </div>
    </div>
    <div class="ground"><Drawing/><CompassRose/></div>
  </section>
}

view Drawing() {
  live frame = Frame.fitting(scene.plan.house)

  <svg
    id="plan"
    viewBox="{@frame.x} {@frame.y} {@frame.width} {@frame.height}"
    role="group"
    aria-label="House plan"
  >
    <Gusts frame={@frame}/>
    <Floors/>
    <Ribbons/>
    <Walls/>
    <Openings/>
    <Labels/>
  </svg>
}
