import test_tabs { css }
import ../helpers {
  drag, open_two_rooms, open_with, open_with_narrow_hall, opening_air, press_at, results,
  saved_plan,
}
import ../rules/testing/houses { upright }

with test_tabs

test "an opening that's kept shut carries nothing, and no route is drawn" {
  tab = open_two_rooms()
  press_at(tab, 2.0, 3.5)
  expect opening_air(tab) == "It carries 636 litres a second in this wind."
  expect tab.count(css(".ribbon")) == 1
  tab.click(css("#inspector label", text: "Kept shut"))
  expect opening_air(tab) == "It's kept shut, so it carries nothing."
  expect tab.count(css(".ribbon")) == 0 and results(tab) == ["Stuffy · 0", "Stuffy · 0"]
}

test "a security screen, and then louvres in place of the window, change the flow" {
  tab = open_two_rooms()
  press_at(tab, 9.0, 3.5)
  tab.type("Screen", "Security screen")
  expect opening_air(tab) == "It carries 354 litres a second in this wind."
  tab.type("Kind", "Louvres")
  expect opening_air(tab) == "It carries 636 litres a second in this wind."
}

test "a bedroom door says that it's shut at night, and the window behind it that it's idle" {
  tab = open_two_rooms()
  tab.click("Night")
  press_at(tab, 6.0, 3.5)
  expect opening_air(tab) == "It's shut at night, so it carries nothing."
  expect tab.is_visible(
    "A bedroom door counts as shut at night, unless it leads outdoors and has a security screen."
  )
  press_at(tab, 9.0, 3.5)
  expect opening_air(tab) == "It's open, but no air goes through it in this wind."
}

test "removing an opening closes its panel, and so does undoing the one that was added" {
  tab = open_two_rooms()
  tab.click("Show Door: Living room to Bedroom")
  tab.click("Remove this opening")
  expect tab.count(css(".opening")) == 2 and not tab.is_visible(css("#inspector"))
  tab.click("Louvres")
  press_at(tab, 3.5, 2.0)
  expect tab.is_visible(css("#inspector"))
  tab.click("Undo")
  expect not tab.is_visible(css("#inspector"))
}

test "the list of openings changes the row that was chosen, though it's sorted" {
  tab = open_two_rooms()
  expect tab.texts(css("#openings td .link"))
    == ["Bedroom, east wall", "Living room to Bedroom", "Living room, west wall"]
  tab.type("Screen on Sliding window: Bedroom, east wall", "Security screen")
  expect tab.texts(css(".litres")) == ["354", "354", "354"]
  tab.type("Use of Louvres: Living room, west wall", "Open at night only")
  expect tab.texts(css(".litres")) == ["0", "0", "0"]
  expect tab.value("Use of Sliding window: Bedroom, east wall") == "left_open"
}

test "an opening that's kept shut stays so when it's dragged, moved by a key or refitted" {
  tab = open_two_rooms()
  press_at(tab, 9.0, 3.5)
  tab.click(css("#inspector label", text: "Kept shut"))
  tab.type("Screen", "Fly screen")
  shut = Opening { edge: upright(9, 3), kind: :window, screen: :fly, habit: :kept_shut }
  expect saved_plan(tab).house.openings[2] == shut

  drag(tab, (9.0, 3.5), (9.0, 4.5))
  expect saved_plan(tab).house.openings[2] == Opening { ..shut, edge: upright(9, 4) }
  tab.press_in("Sliding window: Bedroom, east wall", "up")
  expect saved_plan(tab).house.openings[2] == shut
  tab.type("Kind", "Louvres")
  tab.reload()
  expect saved_plan(tab).house.openings[2] == Opening { ..shut, kind: :louvres }
  expect results(tab) == ["Stuffy · 0", "Stuffy · 0"]
}

test "a door into a closed gap carries nothing in any wind, and says why" {
  tab = open_with_narrow_hall()
  press_at(tab, 13.0, 7.5)
  for wind in ["Steady wind", "Light breeze", "Storm wind"] {
    tab.click(wind)
    expect opening_air(tab)
      == "It opens into a closed gap, so it carries nothing. Rooms enclose the gap, and it's under 9 m²."
    expect tab.texts(css(`tr:has([aria-label="Show Door: Hall, east wall"]) .litres`)) == ["0"]
  }
}

test "the page never calls a bedroom's security door shut while it's open" {
  var house = houses.lone_bedroom(2, 4)
  house.set_fitting(0, :door, :security)
  tab = open_with(houses.plan_of(house))
  tab.click("Night")
  heading = "At night, with bedroom doors shut"
  expect results(tab) == ["Breezy · 92"] and tab.count(css(".opening .shut")) == 0
  expect tab.texts(css(".finding small"))[1] == "{heading} except outside security doors"
  expect tab.texts(css("#results h3")) == ["By day", "{heading} except outside security doors"]
  expect not tab.has_text(css("#openings"), "always shut at night")

  tab.type("Screen on Door: Bedroom, west wall", "Fly screen")
  expect results(tab) == ["Stuffy · 0"] and tab.count(css(".opening .shut")) == 1
  expect tab.texts(css(".finding small"))[1] == heading
  expect tab.texts(css("#results h3")) == ["By day", heading]
  expect tab.has_text(css("#openings"), "always shut at night")
}
