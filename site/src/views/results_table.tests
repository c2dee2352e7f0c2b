import test_tabs { css, open_tab }
import ../helpers { open_with }
import ../rules/testing/generators

with test_tabs

test "each room has one result for each wind and time, which is the one on the plan" {
  tab = open_tab("/")
  expect tab.count(css("#results .result")) == 8 * 3 * 2
  for time in ["Day", "Night"] {
    for wind in ["Steady wind", "Light breeze", "Storm wind"] {
      tab.click(time)
      tab.click(wind)
      expect tab.texts(css(".result[aria-pressed=true] b"))
        == tab.texts(css(".room-result")).map(text => Text(text.cut_last(' ').1 else ""))
    }
  }
}

test "choosing a result shows its wind and time" {
  tab = open_tab("/")
  tab.click("Bedroom 2, Night: Storm wind, Stuffy, 0")
  expect tab.attribute("Storm wind", "aria-pressed") == "true"
  expect tab.attribute("Night", "aria-pressed") == "true"
}

test "sixteen rooms in six winds each show their own result, once" {
  set_time_limit(120s)
  plan = generators.largest_plan()
  tab = open_with(plan)
  expect tab.count(css("#results .result")) == 16 * 6 * 2

  found = survey.survey(plan)
  var expected = List<Text>()
  for arrangement in Arrangement.all {
    for room in 0..16 {
      for wind in 0..6 {
        expected.push("{found.reading(Occasion { wind, arrangement }, room).changes}")
      }
    }
  }

  expect tab.texts(css("#results .result b")) == expected
}
