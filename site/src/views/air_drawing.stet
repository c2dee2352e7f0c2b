// The layers that draw the wind outdoors and the air's routes indoors.
import ../drawing/geometry { Frame }
import ../drawing/ribbons { ribbons }
import ../rules/wind { Compass }
import ../state/scene

// The style sheet slides the arrows by one spacing, over and over, so it has this number too.
const gust_spacing = 360
const gust_path: Text = gusts()

// Staggered rows of small arrows that point down, enough to cover the view at any angle.
fn gusts() -> Text {
  var path = ""
  for column in -12..=12 {
    for row in -6..=6 {
      (x, y) =
        (column * 160, row * gust_spacing + (column * column * 83 + column * 140) % gust_spacing)
      path.add("M{x} {y}v80m-11 -17l11 17l11 -17")
    }
  }

  path
}

pub view Gusts(frame: Frame) {
  if scene.wind.speed == 0 { return }

  centre = frame.centre()

  <g
    class="gusts"
    transform="translate({centre.x} {centre.y}) rotate({scene.plan.bearing_of(scene.wind.from)})"
  >
    <path d={gust_path} style.animation-duration="{60000 / scene.wind.speed}ms"/>
  </g>
}

pub view Ribbons() {
  live drawn = ribbons(scene.plan.house, scene.air.routes)

  for index, ribbon in @drawn key index {
    <g class="ribbon" class.picked={scene.picked_route == scene.air.routes[index]}>
      <path class="band" d={ribbon.line} stroke-width={ribbon.width}/>
      <path class="arrowhead" d={ribbon.arrowhead}/>
      <path
        class="drift"
        d={ribbon.line}
        style.animation-duration="{(30.0 / ribbon.width).round_to(2)}s"
      />
    </g>
  }
}

// The plan stays upright, so it's north that swings round when the house turns.
pub view CompassRose() {
  north = scene.plan.bearing_of(:north)

  <svg
    class="compass"
    viewBox="-50 -50 100 100"
    role="img"
    aria-label="The top of the plan faces {scene.plan.outlook(:top).label}"
  >
    <circle r="48"/>
    <path class="needle" d="M0 -22L7 0H-7Z" transform="rotate({north})"/>
    <path class="tail" d="M0 22L7 0H-7Z" transform="rotate({north})"/>
    for point in [Compass.north, :east, :south, :west] key point.name {
      angle = F64(scene.plan.bearing_of(point)).to_radians()
      <text x={(35.0 * angle.sin()).round()} y={(-35.0 * angle.cos()).round()}>{point.short}</text>
    }
  </svg>
}
