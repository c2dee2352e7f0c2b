import test_tabs { css, open_tab }

with test_tabs

test "each room is labelled with its result, for the wind and the time that are chosen" {
  tab = open_tab("/")
  expect tab.count(css(".floor")) == 8 and tab.count(css(".opening")) == 16
  expect tab.count(css(".opening .shut")) == 2 and tab.count(css(".floor.stuffy")) == 1

  // Three bedroom doors and the two outside doors are shut for the night.
  tab.click("Night")
  expect tab.count(css(".opening .shut")) == 7 and tab.count(css(".floor.stuffy")) == 6

  // The east wind presses alike on the north and south walls, so nothing crosses the living room.
  tab.click("Light breeze")
  expect tab.texts(css(".room-result")) == List.filled(8, "Stuffy · 0")
}

test "the routes and the wind's arrows follow the chosen wind" {
  tab = open_tab("/")
  expect tab.attribute(css(".gusts"), "transform") == "translate(1000 650) rotate(135)"
  tab.click("Storm wind")
  expect tab.attribute(css(".gusts"), "transform") == "translate(1000 650) rotate(315)"

  // At night, the only way through is in at the living room's louvres and out at the kitchen's.
  tab.click("Night")
  expect tab.count(css(".ribbon")) == 1
  line = tab.attribute(css(".band"), "d") else ""
  expect line.starts_with("M450 115 L450 200 ") and line.ends_with(" 450 1100 L450 1185")
}

test "the stuffy rooms are named, by day and at night" {
  tab = open_tab("/")
  expect tab.texts(css(".finding b")) == [
    "Bathroom is stuffy.",
    "Bedroom 1, Bedroom 2, Bedroom 3, Hall, Bathroom and Laundry are stuffy.",
  ]

  tab.click("Light breeze")
  expect tab.texts(css(".finding b"))[1] == "Every room is stuffy."
  expect tab.texts(css(".finding small"))[0] == "By day (if this wind blew then)"
}

test "the page fits a phone, with the selected room's panel in sight" {
  tab = open_tab("/")
  tab.resize(390, 800)
  tab.press_in("Room: Hall", "enter")
  panel = tab.bounding_box(css("#inspector"))
  expect not tab.overflows_horizontally(css("html"))
  expect panel.y + panel.height <= 800.0 and not panel.overlaps(tab.bounding_box(css("#plan")))
}

test "random use never breaks the page" {
  set_time_limit(120s)
  tab = open_tab("/")
  tab.run_random_steps(120)
}

test "the animation can be stopped" {
  tab = open_tab("/")
  expect tab.count(css(".paused")) == 0
  tab.click("Animate")
  expect tab.count(css(".paused")) == 1
}
