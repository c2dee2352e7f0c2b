import test_tabs { css, open_tab }

with test_tabs

test "each room has one result for each wind and time, which is the one on the plan" {
  tab = open_tab("/")
  expect tab.count(css("#results .result")) == 8 * 3 * 2
  for time in ["Day", "Night"] {
    for wind in ["Steady wind", "Light breeze", "Storm wind"] {
      tab.click(time)
      tab.click(wind)
      expect tab.texts(css(".result[aria-pressed=true] b"))
        == tab.texts(css(".room-result")).map(text => Text(text.cut_last(' ').1 else ""))
    }
  }
}

test "choosing a result shows its wind and time" {
  tab = open_tab("/")
  tab.click("Bedroom 2, Night: Storm wind, Stuffy, 0")
  expect tab.attribute("Storm wind", "aria-pressed") == "true"
  expect tab.attribute("Night", "aria-pressed") == "true"
}
