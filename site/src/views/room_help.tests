import json
import test_tabs { BrowserTab, becomes_true, css, wait }
import ../helpers {
  FakePrinter, ask_for_help, open_sample, open_turned_sample, open_with, press_at, results,
  saved_plan, score,
}
import ../rules/house { Opening }
import ../rules/samples { Sample }
import ../rules/testing/houses
import ../state/printer { Printer }

with test_tabs

fn offers(tab: BrowserTab, room: Str) -> List<Text> {
  tab.press_in("Room: {room}", "enter")
  tab.texts(css(".help-offers button"))
}

fn answer(tab: BrowserTab) -> List<Text> {
  tab.texts(css("#help :is(.change, ul li, p), #help-score"))
}

// The room's label on the plan, in each of the samples' winds.
fn in_each_wind(tab: BrowserTab, room: Size) -> List<Text> {
  var labels = List<Text>()
  for wind in ["Steady wind", "Light breeze", "Storm wind"] {
    tab.click(wind)
    labels.push(results(tab)[room])
  }

  labels
}

const for_bedroom_1: List<Text> = [
  "Add a high vent between Bedroom 1 and Hall",
  "Steady wind: 0 → 11",
  "Light breeze: 0 → 0, still stuffy",
  "Storm wind: 0 → 15",
  "Score 44",
]

test "help is offered for each time that a room is stuffy in a wind that blows then" {
  tab = open_sample()
  expect offers(tab, "Bathroom") == ["Help this room by day", "Help this room at night"]
  expect offers(tab, "Living room") == ["Help this room at night"]
}

test "Bedroom 1's answer stays while another wind and time are looked at" {
  tab = open_sample()
  ask_for_help(tab, "Bedroom 1")
  expect answer(tab) == for_bedroom_1
  tab.click("Night")
  tab.click("Storm wind")
  tab.click("Day")
  expect answer(tab) == for_bedroom_1 and tab.is_visible("Help for Bedroom 1 at night")
  expect tab.is_disabled("Undo")
}

test "Try these gives the kitchen just what was promised, and one Undo takes it all back" {
  tab = open_sample()
  ask_for_help(tab, "Kitchen")
  expect answer(tab) == [
    "Add screened louvres to Kitchen's south wall",
    "Add a high vent between Hall and Bedroom 3",
    "Steady wind: 38 → 39",
    "Light breeze: 0 → 11",
    "Storm wind: 52 → 53",
    "Score 55",
  ]

  tab.click("Try these")
  tab.click("Night")
  expect in_each_wind(tab, 1) == ["Breezy · 39", "Some air · 11", "Breezy · 53"]
  expect saved_plan(tab).house.openings.size == 18 and score(tab) == "55"
  expect tab.count(css("#help")) == 0 and offers(tab, "Kitchen").is_empty()

  tab.click("Undo")
  expect saved_plan(tab) == Sample.three_bedroom.plan() and tab.is_disabled("Undo")
  expect offers(tab, "Kitchen").size == 1 and tab.count(css("#help")) == 0
}

test "the page says so when no set would do" {
  set_time_limit(120s)
  tab = open_sample()
  ask_for_help(tab, "Bathroom", time: each("by day", "at night"))
  expect answer(tab) == [
    "No three changes would do it without making another room stuffy, or touching what's private or kept shut.",
  ]
  expect not tab.is_visible("Try these")
}

test "a swapped window keeps its screen and its habit" {
  tab = open_with(houses.faint_wind_plan())
  ask_for_help(tab, "Bedroom")
  expect answer(tab) == [
    "Swap the sliding window in Bedroom's west wall for louvres",
    "Westerly: 7 → 12",
    "Score 48",
  ]
  tab.click("Try these")
  expect saved_plan(tab).house.openings[0]
    == Opening { edge: houses.upright(2, 3), kind: :louvres, screen: :security, habit: :night_only }
}

test "help by day is for the winds that blow by day, and owns up to its greatest loss" {
  tab = open_sample()
  tab.type("Use of Sliding window: Bedroom 1, north wall", "Open at night only")
  ask_for_help(tab, "Bedroom 1", time: "by day")
  expect answer(tab) == [
    "Add screened louvres to Bedroom 1's north wall",
    "Steady wind: 0 → 32",
    "Storm wind: 0 → 44",
    "But Bedroom 2 by day (Steady wind): 19 → 16",
    "Score 40",
  ]

  expect results(tab)[3] == "Some air · 19"
  tab.click("Try these")
  expect results(tab)[2..4] == ["Breezy · 32", "Some air · 16"] and score(tab) == "40"
}

test "the breezeway's Bedroom 2 gets two new louvres, and its old ones keep their habit" {
  tab = open_with(Sample.breezeway.plan())
  ask_for_help(tab, "Bedroom 2")
  expect tab.texts(css(".change")) == [
    "Add screened louvres to Bedroom 2's west wall",
    "Add screened louvres to Bedroom 2's east wall",
  ]

  tab.click("Try these")
  tab.click("Night")
  expect in_each_wind(tab, 4) == ["Breezy · 36", "Some air · 22", "Some air · 22"]
  expect saved_plan(tab).house.openings[..13] == Sample.breezeway.plan().house.openings
}

test "a change to the plan, another room, Stop or Close ends it for good" {
  set_time_limit(120s)
  tab = open_with(houses.plan_of(houses.two_rooms()))
  tab.press_in("Room: Bedroom", "enter")
  tab.click("Help this room at night")
  expect tab.is_visible("Looking for up to three changes…")
  is_answered = each(false, true)
  if is_answered { expect becomes_true(10s, () => tab.is_visible("Try these")) }

  match each("private", "room", "button", "other tab", "reload") {
    "private" => {
      tab.click("The north wall is private")
      tab.click("Undo")
    }
    "room" => tab.press_in("Room: Living room", "enter")
    "button" => tab.click(if is_answered { "Close" } else { "Stop" })
    "other tab" => tab.store(:local, "plan", json.encode(Plan { ..saved_plan(tab), name: "Other" }))
    else => tab.reload()
  }

  expect tab.count(css("#help")) == 0
  wait(1s)
  expect offers(tab, "Bedroom").size == 1 and tab.count(css("#help")) == 0
}

fn mark_at(tab: BrowserTab, x: Int, y: Int) -> List<Text> {
  tab.texts(css(`.help-mark[transform="translate(` + "{x} {y}" + `)"]`))
}

test "the answer's marks replace the ideas' until it's closed, even after Done" {
  tab = open_sample()
  expect becomes_true(10s, () => tab.count(css(".idea-mark")) == 3)
  ideas = tab.texts(css(".idea"))
  tab.click("Routes")
  ask_for_help(tab, "Kitchen")
  expect tab.texts(css("#help .letter")) == ["A", "B"] and tab.count(css(".help-mark")) == 2
  expect mark_at(tab, 550, 1100) == ["A"] and mark_at(tab, 1400, 650) == ["B"]

  tab.click("Done")
  expect tab.is_visible("Help for Kitchen at night") and tab.texts(css(".idea")) == ideas
  expect tab.count(css(".help-mark")) == 2 and tab.count(css(".idea-mark")) == 0
  tab.click("Close")
  expect tab.count(css(".help-mark")) == 0 and tab.count(css(".idea-mark")) == 3
}

test "a swap and two vents are lettered alike in the list and on the plan, and own up to a loss" {
  set_time_limit(120s)
  tab = open_turned_sample(6)
  ask_for_help(tab, "Bedroom 1")
  expect answer(tab) == [
    "Swap the sliding window in Bedroom 1's east wall for louvres",
    "Add a high vent between Bedroom 1 and Hall",
    "Add a high vent between Hall and Bedroom 3",
    "Steady wind: 0 → 11",
    "Light breeze: 0 → 11",
    "Storm wind: 0 → 15",
    "But Living room by day (Steady wind): 28 → 25",
    "Score 62",
  ]

  expect tab.texts(css("#help .letter")) == ["A", "B", "C"]
  expect mark_at(tab, 1150, 200) + mark_at(tab, 1150, 600) + mark_at(tab, 1400, 650)
    == ["A", "B", "C"]
  expect score(tab) == "41"
  tab.click("Try these")
  expect score(tab) == "62" and tab.count(css(".opening")) == 18
}

test "the answer is printed with the plan, and goes when a wall is marked private"
    with Printer = FakePrinter {} {
  tab = open_sample()
  ask_for_help(tab, "Bedroom 1")
  tab.click("Print")
  expect becomes_true(10s, () => Printer.print.calls.size == 1)
  tab.set_printing(true)
  expect for_bedroom_1.all(line => tab.is_visible(line)) and tab.is_visible(css(".help-mark"))
  expect tab.count(css(".idea")) == 4 and not tab.is_visible("Try these")

  tab.set_printing(false)
  tab.click("Private wall")
  press_at(tab, 3.0, 9.5)
  expect tab.count(css("#help, .help-mark")) == 0
}

test "the second half of a double click doesn't land on what takes the answer's place" {
  set_time_limit(120s)
  tab = open_sample()
  (room, openings) = each(("Bedroom 1", 17), ("Kitchen", 18))
  ask_for_help(tab, room)
  tab.double_click("Try these")
  house = saved_plan(tab).house
  expect house.openings.size == openings and house.rooms == Sample.three_bedroom.plan().house.rooms

  // A press of its own still counts, however soon it comes.
  tab.click("The north wall is private")
  expect tab.is_checked("The north wall is private")
}

test "on a phone, the answer is brought into sight when it comes" {
  tab = open_sample()
  tab.resize(390, 800)
  ask_for_help(tab, "Kitchen")
  (panel, card) = (tab.bounding_box(css("#inspector")), tab.bounding_box(css("#help")))
  expect panel.y <= card.y and card.y + card.height <= 800.0
  expect not tab.overflows_horizontally(css("#inspector"))
}
