import test_tabs { css }
import ../helpers { open_with }
import ../rules/plan { Plan }
import ../rules/samples { Sample }
import ../rules/testing/houses
import ../rules/wind { Compass, Wind }

with test_tabs

test "no wind's button is alone on a row, whatever the number of winds and the width" {
  set_time_limit(120s)
  name = each("Steady wind", "The hot wind off the sea")
  winds = Compass.all[..each(2..=6)].map(from => Wind { ..houses.westerly(), name, from })
  tab = open_with(Plan { ..houses.plan_of(houses.two_rooms()), winds })
  for width in [390, 620, 718, 910, 1100, 1280, 1440, 1680] {
    tab.resize(width, 860)
    boxes = tab.bounding_boxes(css(".winds button"))
    expect boxes.all(box => boxes.count(other => other.y.is_near(box.y, 2.0)) > 1)
    expect not tab.overflows_horizontally(css(".occasions"))
    expect not tab.overflows_horizontally(css(".winds button:last-child"))
  }
}

test "the winds' speeds are all beside their names or all under them, whatever the width" {
  set_time_limit(120s)
  sample = Sample.three_bedroom.plan()
  long = Wind { ..houses.westerly(), name: "The hot wind off the sea at dusk" }
  tab = open_with(Plan { ..sample, winds: each(sample.winds, sample.winds + [long, long]) })
  for width in [390, 601, 718, 900, 901, 920, 950, 980, 1040, 1041, 1100, 1280] {
    tab.resize(width, 860)
    speeds = tab.bounding_boxes(css(".winds small"))
    var are_under = Set<Bool>()
    for i, button in tab.bounding_boxes(css(".winds button")) {
      are_under.add(speeds[i].y + speeds[i].height / 2.0 > button.y + button.height / 2.0 + 4.0)
    }

    expect are_under.size == 1
  }
}

test "every tool is whole and on the stage, whatever the width" {
  set_time_limit(120s)
  tab = open_with(houses.plan_of(houses.two_rooms()))
  for width in [320, 390, 600, 601, 900, 901, 920, 950, 980, 1040, 1041, 1100, 1280] {
    tab.resize(width, 860)
    stage = tab.bounding_box(css("#stage"))
    for box in tab.bounding_boxes(css(".tool, .hint")) {
      expect stage.x <= box.x and box.x + box.width <= stage.x + stage.width
    }

    for number in 1..=8 {
      expect not tab.overflows_horizontally(css(".tool:nth-child({number})"))
    }
  }
}
