// The plan on its ground, with the controls that go round it.
import ../rules/parts { Arrangement }
import ../state/scene
import ../words
import ./air_drawing { CompassRose }
import ./plan_drawing { PlanDrawing }
import ./symbols { SunOrMoon }
import ./toolbar { Toolbar }

// More than three winds are shared evenly between two rows, so that none is left alone.
fn buttons_across(winds: Int) -> Int {
  if winds <= 3 { winds } else { winds.ceil_div(2) }
}

pub view Stage() {
  <section
    id="stage"
    class="stage"
    class.light={scene.arrangement == :day}
    class.dark={scene.arrangement == :night}
    aria-label="Plan"
  >
    <div class="occasions">
      <div class="segmented" role="group" aria-label="Time">
        for arrangement in Arrangement.all {
          <button
            aria-pressed={arrangement == scene.arrangement}
            on.click={scene.show_arrangement(arrangement)}
          >
            <SunOrMoon arrangement={arrangement}/>
            {arrangement.label}
          </button>
        }
      </div>
      <div
        class="segmented winds"
        role="group"
        aria-label="Wind"
        style.--across={buttons_across(scene.plan.winds.size)}
      >
        for index, wind in scene.plan.winds key index {
          <button
            aria-label={words.wind_name(wind)}
            aria-pressed={index == scene.occasion.wind}
            on.click={scene.show_wind(index)}
          >
            {words.wind_name(wind)}
            <small>"{wind.from.short} {wind.speed} km/h"</small>
          </button>
        }
      </div>
    </div>
    <div class="ground"><PlanDrawing/><CompassRose/></div>
    <Toolbar/>
  </section>
}
