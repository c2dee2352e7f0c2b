// A door's grille, from its tick box to the results, the ideas and the saved plan.
import json
import test_tabs { BrowserTab, becomes_true, css, open_tab, role }
import ./helpers {
  ask_for_help, drag, open_file, open_sample, open_with, open_with_narrow_hall, opening_air,
  saved_plan, score,
}
import ./rules/samples { Sample }
import ./rules/testing/houses

with test_tabs

const bedroom_1_door = "Bedroom 1 to Hall"

fn tick_grille(tab: BrowserTab, door: Str) {
  tab.press_in("Door: {door}", "enter")
  tab.click("Has a grille")
}

fn sample_with_grille(door: Str) -> BrowserTab {
  tab = open_sample()
  tick_grille(tab, door)
  tab
}

// The room's air changes an hour in each wind, from the table of results.
fn figures(tab: BrowserTab, room: Str, time: Str) -> Text {
  tab.texts(css(`.result[aria-label^="` + "{room}, {time}" + `"] b`)).join(", ")
}

fn listed_with_grilles(tab: BrowserTab) -> List<Text> {
  places = tab.texts(css("#openings td .link"))
  kinds = tab.texts(css("#openings tbody tr > :nth-child(2)"))
  List.filled_by(places.size, i => i).filter(i => kinds[i].contains("grille")).map(i => places[i])
}

test "a grille airs Bedroom 1 at night, changes nothing by day, and is one Undo" {
  tab = open_sample()
  by_day = tab.texts(css(`.result[aria-label*=", Day:"]`))
  expect by_day.size == 24 and figures(tab, "Bedroom 1", "Night") == "0, 0, 0"
  expect score(tab) == "39" and listed_with_grilles(tab).is_empty()

  tick_grille(tab, bedroom_1_door)
  expect figures(tab, "Bedroom 1", "Night") == "11, 0, 15" and score(tab) == "44"
  expect tab.texts(css(`.result[aria-label*=", Day:"]`)) == by_day
  expect opening_air(tab) == "It carries 217 litres a second in this wind."
  expect tab.count(css(".opening")) == 16

  tab.click("Night")
  expect opening_air(tab)
    == "It's shut at night, and its grille carries 136 litres a second in this wind."
  tab.click("Light breeze")
  expect opening_air(tab) == "It's shut at night, and its grille carries no air in this wind."

  tab.click("Undo")
  expect saved_plan(tab) == Sample.three_bedroom.plan() and tab.is_disabled("Undo")
}

test "the plan shows a grille in a door that's open or shut, with a route through the shut one" {
  tab = open_sample()
  expect tab.count(css("#plan .grille")) == 0
  expect tab.texts(css(".key li:has(.grille)")) == ["Grille (lets air through a shut door)"]

  tick_grille(tab, bedroom_1_door)
  door = `.opening[aria-label="Door: Bedroom 1 to Hall"]`
  expect tab.is_visible(css("{door} .grille")) and tab.count(css("{door} .shut")) == 0
  tab.click("Night")
  expect tab.is_visible(css("{door} .grille")) and tab.is_visible(css("{door} .shutter"))
  expect tab.count(css("#plan .grille")) == 1 and tab.count(css(`.band[d*=" 1050 600 "]`)) == 1
}

test "a room's panel and the routes say when the air goes by a grille" {
  tab = sample_with_grille("Laundry, south wall")
  tab.click("Night")
  tab.press_in("Room: Laundry", "enter")
  expect tab.texts(css(".inward li")) == ["114 by the door's grille"]
  tab.click("Done")
  tab.click("Routes")
  expect tab.texts(css(".routes small"))
    .has("In by the south door's grille, out by the north louvres")

  tab.click("Day")
  expect tab.has_text(css(".routes"), "south door,") and not tab.has_text(css(".routes"), "grille")
}

test "a still room's panel counts its grille as a way in" {
  tab = sample_with_grille(bedroom_1_door)
  tab.click("Night")
  tab.click("Light breeze")
  tab.press_in("Room: Bedroom 1", "enter")
  expect tab.texts(css("#room-air"))
    == ["Stuffy at night. This wind has no way to push air in at one opening and out at another."]
}

test "unticking gives back the sample, and is one Undo too" {
  tab = sample_with_grille(bedroom_1_door)
  ticked = saved_plan(tab)
  tab.click("Has a grille")
  expect saved_plan(tab) == Sample.three_bedroom.plan()
  tab.click("Undo")
  expect saved_plan(tab) == ticked and listed_with_grilles(tab) == [bedroom_1_door]
}

test "three bedroom doors with grilles are listed, on the screen and on paper" {
  tab = open_sample()
  doors: List<Text> = [bedroom_1_door, "Bedroom 2 to Hall", "Hall to Bedroom 3"]
  for door in doors { tick_grille(tab, door) }

  expect figures(tab, "Bedroom 1", "Night") == "12, 2, 17"
  expect figures(tab, "Bedroom 2", "Night") == "12, 2, 17"
  expect figures(tab, "Bedroom 3", "Night") == "21, 17, 29" and score(tab) == "64"
  expect listed_with_grilles(tab) == doors
  tab.set_printing(true)
  expect listed_with_grilles(tab) == doors
}

test "a grille in the laundry's outside door airs it at night" {
  tab = sample_with_grille("Laundry, south wall")
  tab.click("Night")
  expect opening_air(tab)
    == "It's shut at night, and its grille carries 114 litres a second in this wind."
  expect not tab.texts(css(".finding b"))[1].contains("Laundry") and score(tab) == "41"
}

test "a grille works by day too, in a door that's open at night only" {
  tab = sample_with_grille(bedroom_1_door)
  tab.click(css("#inspector label", text: "Open at night only"))
  expect figures(tab, "Bedroom 1", "Day") == "14, 2, 19"
  expect figures(tab, "Bedroom 1", "Night") == "11, 0, 15"
  expect opening_air(tab).starts_with("It's shut by day, and its grille carries ")
}

test "a door that's kept shut carries nothing through its grille, and says so" {
  tab = sample_with_grille("Hall to Bathroom")
  expect opening_air(tab) == "It's kept shut, so it carries nothing, even with a grille."
  expect figures(tab, "Bathroom", "Day") == "0, 0, 0" and score(tab) == "39"
}

test "a grille into a closed gap carries nothing" {
  tab = open_with_narrow_hall()
  tab.type("Use of Door: Hall, east wall", "Open at night only")
  before = tab.texts(css(".result, .litres"))
  tick_grille(tab, "Hall, east wall")
  expect opening_air(tab).starts_with("It opens into a closed gap, so it carries nothing.")
  expect tab.texts(css(".result, .litres")) == before
}

test "a grille is dragged with its door, and is lost to another kind until that's undone" {
  tab = sample_with_grille(bedroom_1_door)
  drag(tab, (10.5, 6.0), (11.5, 6.0))
  dragged = saved_plan(tab)
  expect dragged.house.openings[7].edge == houses.level(11, 6) and tab.is_checked("Has a grille")
  expect figures(tab, "Bedroom 1", "Night") == "11, 0, 15"

  tab.type("Kind", "Open doorway")
  expect not tab.is_visible("Has a grille")
  tab.type("Kind", "Door")
  expect not tab.is_checked("Has a grille") and figures(tab, "Bedroom 1", "Night") == "0, 0, 0"

  tab.click("Undo")
  tab.click("Undo")
  expect saved_plan(tab) == dragged and figures(tab, "Bedroom 1", "Night") == "11, 0, 15"
}

test "ideas and help allow for Bedroom 3's grille, and suggest no other" {
  tab = sample_with_grille("Hall to Bedroom 3")
  expect figures(tab, "Bedroom 3", "Night") == "15, 16, 21"
  tab.press_in("Room: Bedroom 3", "enter")
  expect tab.count(css(".help-offers")) == 0

  tab.click("Done")
  expect becomes_true(10s, () => tab.count(css(".idea")) > 0)
  expect tab.texts(css(".idea h3"))[0] == "Screened louvres: Bedroom 2, east wall"

  ask_for_help(tab, "Bedroom 1")
  expect not tab.has_text(css("#help"), "grille")
  tab.click("Try these")
  expect listed_with_grilles(tab) == ["Hall to Bedroom 3"]
}

test "a grille is still there after a reload, and in a copy that another browser opens" {
  tab = sample_with_grille(bedroom_1_door)
  tab.reload()
  expect listed_with_grilles(tab) == [bedroom_1_door] and score(tab) == "44"

  tab.click("Save a copy")
  other = open_tab("/", browser: "office")
  open_file(other, tab.downloads()[0].text())
  expect listed_with_grilles(other) == [bedroom_1_door] and score(other) == "44"
}

test "a sample that was saved before there were grilles opens with none, and with no notice" {
  older = json.encode(Sample.three_bedroom.plan()).replace(`,"has_grille":false`, "")
  expect not older.contains("grille")
  tab = open_with(Sample.breezeway.plan())
  if each(true, false) {
    open_file(tab, older)
  } else {
    tab.store(:local, "plan", older)
    tab.reload()
  }

  expect saved_plan(tab) == Sample.three_bedroom.plan() and score(tab) == "39"
  expect tab.count(role(:alert)) == 0 and listed_with_grilles(tab).is_empty()
}
