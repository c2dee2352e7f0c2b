import test_tabs { BrowserTab, css }
import ../helpers { open_two_rooms, results, saved_plan, score }

with test_tabs

fn open_site() -> BrowserTab {
  tab = open_two_rooms()
  tab.click("Winds and site")
  tab
}

test "the breeze grows in step with the wind, and with how open the ground is" {
  tab = open_site()
  tab.type("Speed in km/h", "9")
  tab.press("enter")
  expect results(tab) == ["Breezy · 35", "Breezy · 47"]
  tab.type("What's round the house", "Close trees, fences, houses")
  expect results(tab) == ["Some air · 21", "Some air · 28"]
  tab.type("Speed in km/h", "0")
  tab.press("enter")
  expect results(tab) == ["Stuffy · 0", "Stuffy · 0"] and tab.count(css(".gusts")) == 0
}

test "a speed that's out of range or isn't a number is never saved" {
  tab = open_site()
  for typed in ["61", "-1", "", "2.5"] {
    tab.type("Speed in km/h", typed)
    tab.press("tab")
    expect saved_plan(tab).winds[0].speed == 18
  }
}

test "a wind along the house moves no air, until the house is turned to meet it" {
  tab = open_site()
  tab.click("From the north")
  expect results(tab) == ["Stuffy · 0", "Stuffy · 0"]
  for _ in 0..6 { tab.click("Turn right") }
  expect results(tab) == ["Breezy · 70", "Breezy · 94"]
  expect tab.texts(css("#turn")) == ["It's turned 90° to the right."]
  expect tab.attribute(css(".compass"), "aria-label") == "The top of the plan faces east"
  expect tab.attribute(css(".needle"), "transform") == "rotate(270)"
  expect tab.attribute(css(".gusts"), "transform") == "translate(550 350) rotate(270)"
  expect (tab.attribute(css(".outline"), "transform") else "").starts_with("rotate(90) ")
  for _ in 0..7 { tab.click("Turn left") }
  expect tab.texts(css("#turn")) == ["It's turned 15° to the left."]
}

test "how often a wind blows changes the score" {
  // The rooms weigh 8 by day, when they're breezy, and 9 at night, when they're still.
  tab = open_site()
  expect score(tab) == "47"
  tab.type("Blows at night", "Now and then")
  expect score(tab) == "72"
  tab.type("Blows by day", "Never")
  expect score(tab) == "0"
}

test "there are from one to six winds, and each gets its own results" {
  tab = open_site()
  expect tab.is_disabled("Remove this wind")
  for _ in 0..5 { tab.click("Add a wind") }
  expect tab.is_disabled("Add a wind") and tab.count(css(".result")) == 2 * 6 * 2
  tab.resize(1000, 700)
  expect not tab.overflows_horizontally(css(".occasions"))
  tab.click("Undo")
  expect tab.count(css(`.winds [aria-label="South wind"]`)) == 4
  tab.type("What people call it", "Cold change")
  tab.click("Westerly")
  tab.click("Remove this wind")
  expect saved_plan(tab).winds.map(it => it.name) == ["", "", "", "Cold change"]
}
