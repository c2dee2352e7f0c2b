// What becomes of text that's been typed without Enter, and of the press that follows it.
import test_tabs { BrowserTab, becomes_true, css }
import ./helpers {
  is_untouched_sample, open_panel, open_touch_screen, open_with, press_at, saved_plan, score,
  tap_at,
}
import ./rules/plan { Plan }
import ./rules/samples { Sample }

with test_tabs

fn sample() -> Plan { Sample.three_bedroom.plan() }

fn resized(room: Size, width: Int, depth: Int) -> Plan {
  var plan = sample()
  rect = plan.house.rooms[room].rect.resized(width, depth) else panic("it's off the grid")
  plan.house.place_room(room, rect)
  plan
}

fn open_laptop() -> BrowserTab {
  tab = open_with(sample())
  tab.resize(1366, 768)
  tab.set_reduced_motion(true)
  tab
}

// The page has time to draw while the button is down, as it does under a person's hand.
fn click_slowly(tab: BrowserTab, target: Str) {
  tab.hover(target)
  tab.pointer_down()
  tab.pointer_up()
}

test "a tap that slips after a width is typed keeps the width, and only opens the window's panel" {
  tab = open_touch_screen(1180, 740)
  tap_at(tab, 15.0, 4.0)
  tab.type("Width in metres", "6")
  tap_at(tab, 11.5, 1.99, slip: 1.0)
  expect saved_plan(tab) == resized(3, 6, 4)
  expect open_panel(tab) == "Sliding window: Bedroom 1, north wall"
  tab.tap("Undo")
  expect is_untouched_sample(tab)
}

test "a click after a width is typed keeps the width, and opens the door that was under it" {
  tab = open_laptop()
  press_at(tab, 15.0, 4.0)
  tab.type("Width in metres", "7")
  tab.point_at(css("#plan"), 1250.0, 800.0)
  tab.pointer_down()
  tab.pointer_up()
  expect saved_plan(tab) == resized(3, 7, 4) and open_panel(tab) == "Door: Hall to Bathroom"
}

test "Try it works straight after the plan is named" {
  tab = open_laptop()
  expect becomes_true(10s, () => tab.count(css(".idea")) > 0)
  tab.type("Name of this plan", "Smith")
  click_slowly(tab, css(".idea .primary"))
  expect saved_plan(tab).name == "Smith" and tab.count(css(".opening")) == 17 and score(tab) == "54"
}

test "another wind can be chosen straight after one is given a long name" {
  tab = open_laptop()
  tab.click("Winds and site")
  tab.click("Storm wind")
  tab.type("What people call it", "Wet season monsoon wind")
  click_slowly(tab, "Light breeze")
  expect saved_plan(tab).winds[2].name == "Wet season monsoon wind"
  expect tab.value("What people call it") == "Light breeze"
}
