import test_tabs { BrowserTab, becomes_true, css, open_tab }
import ../helpers {
  idea_scores, open_sample, open_turned_sample, open_two_rooms, open_with, open_with_narrow_hall,
  press_at, results, saved_plan, score,
}
import ../rules/grid { Side }
import ../rules/idea_search
import ../rules/plan { Plan }
import ../rules/samples { Sample }
import ../rules/testing/generators
import ../rules/testing/houses
import ../rules/wind { Wind }

with test_tabs

fn titles(tab: BrowserTab) -> List<Text> {
  expect becomes_true(10s, () => tab.attribute(css("#ideas"), "aria-busy") == "false")
  tab.texts(css(".idea h3"))
}

test "README.md's example runs as shown" {
  tab = open_tab("/")
  expect score(tab) == "39"
  tab.click("Night")
  expect tab.texts(css(".finding b"))[1]
    == "Bedroom 1, Bedroom 2, Bedroom 3, Hall, Bathroom and Laundry are stuffy."
  expect results(tab)[4] == "Stuffy · 0" and results(tab)[1] == "Breezy · 38"

  expect titles(tab)[0] == "High vent: Hall to Bedroom 3"
  tab.click("Try it: High vent: Hall to Bedroom 3")
  expect score(tab) == "54"
  expect results(tab)[4] == "Some air · 15" and results(tab)[1] == "Some air · 29"
  expect tab.texts(css(".finding b"))[1] == "Bedroom 1, Bedroom 2, Bathroom and Laundry are stuffy."
  tab.click("Undo")
  expect score(tab) == "39"
}

test "a turn has no mark on the plan, and the other ideas' marks keep their numbers" {
  tab = open_turned_sample(3)
  expect score(tab) == "22" and idea_scores(tab) == ["42", "36", "35", "32"]
  expect titles(tab)[0] == "Turn the house 90° to the right"
  expect tab.texts(css(".idea-mark")) == ["2", "3", "4"]
}

test "trying the best idea gives the score and the air that it promised" {
  tab = open_two_rooms()
  expect titles(tab)[0] == "High vent: Living room to Bedroom"
  expect tab.texts(css(".idea:first-child li"))
    == ["Bedroom at night: 0 → 54", "Living room at night: 0 → 40"]
  expect tab.texts(css(".new-score"))[0] == "Score 100"
  expect tab.texts(css(`.idea-mark[transform="translate(600 250)"]`)) == ["1"]

  tab.click("Try it: High vent: Living room to Bedroom")
  tab.click("Night")
  expect results(tab) == ["Breezy · 40", "Breezy · 54"] and score(tab) == "100"
  expect titles(tab).is_empty() and tab.is_visible("Every room is breezy whenever the wind blows.")
}

test "an idea goes the moment that its wall is marked private" {
  tab = open_two_rooms()
  vent = "High vent: Living room to Bedroom"
  expect titles(tab).has(vent)
  tab.click("Private wall")
  press_at(tab, 6.1, 4.5)
  expect not tab.is_visible(vent)
  expect titles(tab) == [
    "Screened louvres: Bedroom, north wall",
    "Screened louvres: Bedroom, south wall",
    "Screened louvres: Living room, north wall",
  ]
}

test "a suggested turn is counted from the way that the house faces now" {
  tab = open_with(Plan { ..houses.plan_of(houses.two_rooms()), turn: 90 })
  expect titles(tab).has("Turn the house 15° to the right")
  tab.click("Try it: Turn the house 15° to the right")
  expect saved_plan(tab).turn == 105
}

test "a double click on Try it makes one change" {
  tab = open_two_rooms()
  _ = titles(tab)
  tab.double_click("Try it: Screened louvres: Bedroom, north wall")
  expect saved_plan(tab).house.openings.size == 4
}

test "an idea that takes air from a room says so" {
  // In this lighter wind, louvres in the living room let air out before it reaches the bedroom.
  var house = houses.two_rooms()
  for side in [Side.top, :bottom, :left] { house.set_private(1, side, true) }
  tab = open_with(Plan { ..houses.plan_of(house), winds: [Wind { ..houses.westerly(), speed: 6 }] })
  expect titles(tab)[0] == "Screened louvres: Living room, north wall"
  expect tab.texts(css(".idea:first-child .loss")) == ["But Bedroom by day: 31 → 24"]
}

test "a loss in a light wind isn't hidden by a gale" {
  var house = houses.two_rooms()
  for side in [Side.top, :bottom, :left] { house.set_private(1, side, true) }
  light = Wind { ..houses.westerly(), name: "Light", speed: 6 }
  gale = Wind { ..houses.westerly(), name: "Gale", speed: 50, by_day: :now_and_then }
  tab = open_with(Plan { ..houses.plan_of(house), winds: [gale, light] })
  expect titles(tab)[0] == "Screened louvres: Living room, north wall"
  expect tab.texts(css(".idea:first-child .loss")) == ["But Bedroom by day (Light): 31 → 24"]
}

test "an idea's two figures stay on one line, wherever the words before them end" {
  set_time_limit(120s)
  tab = open_sample()
  expect titles(tab).size == 4
  line_height = tab.bounding_boxes(css(".before-after"))[0].height
  for width in 320..=400 by 8 {
    tab.resize(width, 860)
    expect tab.bounding_boxes(css(".before-after")).all(it => it.height.is_near(line_height, 2.0))
  }
}

test "each of the breezeway house's ideas names a room that gains" {
  tab = open_with(Sample.breezeway.plan())
  expect titles(tab).size == 4 and tab.count(css(".idea:has(li:not(.loss))")) == 4
}

test "the ideas on the page are for the whole plan, with all its winds" {
  set_time_limit(120s)
  plan = generators.largest_plan()
  expected = idea_search.ideas(plan)
  tab = open_with(plan)
  expect titles(tab).size == expected.size
  expect tab.texts(css(".new-score")) == expected.map(idea => "Score {idea.score.points()}")
  tab.click(css(".idea:first-child button"))
  expect saved_plan(tab) == idea_search.with_change(plan, expected[0].change)
}

test "a wall stays private when the room that marked it is removed" {
  tab = open_sample()
  tab.press_in("Room: Bedroom 2", "delete")
  expect not titles(tab).is_empty()
  expect not titles(tab).has("Screened louvres: Bedroom 1, east wall")
  expect tab.is_visible("Bedroom 1's east wall is now private.")

  // The hall only met that wall at a corner.
  rooms = saved_plan(tab).house.rooms
  expect rooms[2].private_sides == [:left, :right] and rooms[4].private_sides.is_empty()
  tab.click("Undo")
  expect saved_plan(tab) == Sample.three_bedroom.plan() and tab.is_disabled("Undo")
}

test "the gap that a narrower hall leaves gives no air, and gets no idea" {
  tab = open_with_narrow_hall()
  expect titles(tab)[0] == "Screened louvres: Bedroom 2, east wall"
  expect tab.texts(css(".new-score"))[0] == "Score 46" and score(tab) == "31"
  expect results(tab)[0] == "Breezy · 36" and results(tab)[2] == "Some air · 16"
}
