import json
import test_tabs { becomes_true, css, open_tab, role }
import ../helpers {
  FakePrinter, drag, open_file, open_two_rooms, open_with, press_at, results, saved_plan,
}
import ../rules/plan { Plan }
import ../rules/samples { Sample }
import ../rules/testing/generators
import ../rules/testing/houses
import ../state/printer { Printer }

with test_tabs

test "work is only replaced by consent, and Undo brings it back" {
  tab = open_two_rooms()
  press_at(tab, 7.5, 3.0)
  for answer in ["Cancel", "Replace"] {
    expect tab.count(css(".floor")) == 2
    tab.click("New")
    tab.click("Empty site")
    tab.click(answer)
  }

  expect tab.count(css(".floor")) == 0 and tab.attribute("Rooms", "aria-pressed") == "true"
  expect saved_plan(tab).winds == [houses.westerly()]
  tab.click("Undo")
  expect tab.count(css(".floor")) == 2
}

test "a saved copy has the plan's name, and opens as the same plan" {
  tab = open_two_rooms()
  tab.type("Name of this plan", "Lot 12")
  tab.click("Save a copy")
  file = tab.downloads()[0]
  expect file.name == "Lot 12.json"

  other = open_tab("/", browser: "office")
  open_file(other, file.text())
  expect saved_plan(other) == saved_plan(tab) and results(other) == ["Breezy · 70", "Breezy · 94"]
}

test "a file that isn't a sound plan is refused" {
  sound = json.encode(houses.plan_of(houses.two_rooms()))
  for text in [
    "hello",
    sound.replace(`"left":6`, `"left":5`),
    sound.replace(`"speed":18`, `"speed":900`),
  ] {
    tab = open_tab("/")
    open_file(tab, text)
    expect tab.is_visible("That file isn't a plan that this page can read.")
    expect tab.count(css(".floor")) == 8
  }
}

// The text with the first use of this key spelt another way.
fn misspelt(text: Str, key: Str, wrong: Str) -> Text {
  (before, after) = text.cut_text(key)
  before + wrong + (after else panic("there's no {key}"))
}

test "a file or a saved plan with a habit, a screen or one of its lists misspelt is refused" {
  set_time_limit(120s)
  (key, wrong) = each(
    ("habit", "habbit"),
    ("private_sides", "private_side"),
    ("screen", "scren"),
    ("openings", "opennings"),
    ("rooms", "roms"),
  )

  office = open_tab("/", browser: "office")
  office.click("Save a copy")
  sound = office.downloads()[0].text()

  tab = open_with(Sample.breezeway.plan())
  open_file(tab, misspelt(sound, key, wrong))
  expect tab.is_visible("That file isn't a plan that this page can read.")
  expect saved_plan(tab) == Sample.breezeway.plan() and tab.count(css(".floor")) == 5
  open_file(tab, sound)
  expect saved_plan(tab) == Sample.three_bedroom.plan()

  tab.reload()
  expect tab.count(role(:alert)) == 0
  tab.store(:local, "plan", misspelt(sound, key, wrong))
  tab.reload()
  expect tab.texts(role(:alert))
    == ["The plan that was saved in this browser couldn't be read, so this is a sample house."]
}

test "the empty site opens again, from a saved copy and after a reload" {
  office = open_tab("/", browser: "office")
  office.click("New")
  office.click("Empty site")
  office.reload()
  expect office.count(role(:alert)) == 0 and office.count(css(".floor")) == 0
  office.click("Save a copy")

  tab = open_tab("/")
  open_file(tab, office.downloads()[0].text())
  expect saved_plan(tab) == Sample.empty.plan()
}

test "a plan that's named and then printed has its ideas on the paper"
    with Printer = FakePrinter {} {
  tab = open_two_rooms()
  tab.type("Name of this plan", "Lot 12")
  tab.click("Print")
  expect becomes_true(10s, () => Printer.print.calls.size == 1)
  expect tab.count(css(".idea")) == 3
}

test "whatever is done just before or after Print is pressed, the ideas are on show as it prints"
    with Printer = FakePrinter {} {
  set_time_limit(120s)
  tab = open_two_rooms()
  is_edit_first = each(true, false)
  if not is_edit_first { tab.click("Print") }
  match each("drag", "select", "turn", "other tab") {
    "drag" => drag(tab, (9.0, 3.5), (9.0, 4.5))
    "select" => press_at(tab, 7.5, 3.0)
    "turn" => {
      tab.click("Winds and site")
      tab.click("Turn left")
    }
    else => tab.store(:local, "plan", json.encode(Sample.breezeway.plan()))
  }

  if is_edit_first { tab.click("Print") }
  expect becomes_true(10s, () => Printer.print.calls.size == 1)
  expect tab.count(css(".idea")) > 0
}

test "a saved plan that can't be read isn't swapped for the sample in silence" {
  sound = json.encode(houses.plan_of(houses.two_rooms()))
  tab = open_two_rooms()
  expect tab.count(role(:alert)) == 0
  tab.store(:local, "plan", each(sound[..sound.size - 9], sound.replace(`"left":6`, `"left":5`)))
  tab.reload()
  expect tab.texts(role(:alert))
    == ["The plan that was saved in this browser couldn't be read, so this is a sample house."]

  tab.press_in("Room: Hall", "delete")
  expect tab.count(role(:alert)) == 0
}

test "the longest name, and six winds' results, fit on A4" {
  set_time_limit(120s)
  name = "Lot 12, Bottom Camp: the second option that the family chose"
  tab = open_with(Plan { ..generators.largest_plan(), name })
  tab.resize(718, 1000)
  tab.set_printing(true)
  expect name.size == 60 and not tab.overflows_horizontally(css(".plan-name"))
  expect tab.bounding_boxes(css("#results .result")).all(box => box.x + box.width <= 718.0)
}
