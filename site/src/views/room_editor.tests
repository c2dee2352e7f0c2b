import test_tabs { BrowserTab, css }
import ../helpers {
  open_panel, open_sample, open_two_rooms, open_with, open_with_narrow_hall, opening_air, point_to,
  press_at, results, room_air, saved_plan, score,
}
import ../rules/airflow { airflow }
import ../rules/grid { Side }
import ../rules/testing/generators
import ../rules/testing/houses

with test_tabs

fn private_sides(tab: BrowserTab) -> List<List<Side>> {
  saved_plan(tab).house.rooms.map(room => room.private_sides)
}

test "a room lists the air that comes in and goes out, and the two balance" {
  tab = open_two_rooms()
  tab.click("Louvres")
  press_at(tab, 9.0, 4.5)
  tab.type("Screen", "No screen")
  tab.click("Move")
  press_at(tab, 7.5, 3.0)

  // 1089 litres a second is 3920 m³ an hour, and the room holds 24.3 m³.
  expect room_air(tab)
    == "Breezy by day. The breeze replaces its air 161 times an hour. Each second:"
  expect tab.texts(css(".flows h3")) == ["Litres in: 1,089", "Litres out: 1,089"]
  expect tab.texts(css(".inward li")) == ["1,089 from Living room"]
  expect tab.texts(css(".outward li")) == ["363 by the window", "726 by the louvres"]
}

// Adds up the figures that some lines start with.
fn total_of(lines: [Text]) -> Int {
  lines.sum(line => line.cut(' ').0.replace(",", "").to_int() else panic("no figure in {line}"))
}

test "in each of sixteen rooms, the listed air adds up to the same total in and out" {
  set_time_limit(120s)
  plan = generators.largest_plan()
  air = airflow(plan, plan.winds[5], :night)
  tab = open_with(plan)
  tab.click("Night")
  tab.click(plan.winds[5].name)
  for index, room in plan.house.rooms {
    tab.press_in("Room: {room.name}", "enter")
    litres = air.entering(:room(index))
    expect total_of(tab.texts(css(".inward li"))) == litres
    expect total_of(tab.texts(css(".outward li"))) == litres
    shown = litres.with_commas()
    expect litres > 0
      and tab.texts(css(".flows h3")) == ["Litres in: {shown}", "Litres out: {shown}"]
  }
}

test "a stuffy room says why" {
  tab = open_two_rooms()
  tab.click("Night")
  press_at(tab, 7.5, 3.0)
  expect room_air(tab)
    == "Stuffy at night. Only one thing is open. A breeze needs a way in and a way out."
  tab.type("Use of Sliding window: Bedroom, east wall", "Kept shut")
  expect room_air(tab) == "Stuffy at night. Nothing is open, so no air can get in."
  tab.click("Day")
  press_at(tab, 4.0, 3.0)
  expect room_air(tab).ends_with("no way to push air in at one opening and out at another.")
}

test "a room whose way out leads into a closed gap says so" {
  var house = houses.lone_bedroom(2, 4)
  for hall in houses.halls_round_window(house) { house.add_room(hall) }
  tab = open_with(houses.plan_of(house))
  press_at(tab, 3.5, 5.5)
  expect room_air(tab)
    == "Stuffy by day. An opening into a closed gap carries nothing. A breeze needs a way in and a way out."
}

test "an opening that's kept shut still gives the closed gap as its reason, but its room doesn't" {
  set_time_limit(120s)
  tab = open_with_narrow_hall()
  tab.click("High vent")
  press_at(tab, 13.5, 6.0)
  expect open_panel(tab) == "High vent: Bedroom 2, south wall"
  for (habit, reason) in [
    ("Open day and night", "An opening into a closed gap carries nothing."),
    ("Kept shut", "Only one thing is open."),
  ] {
    tab.press_in("High vent: Bedroom 2, south wall", "enter")
    tab.click(css("#inspector label", text: habit))
    expect opening_air(tab).starts_with("It opens into a closed gap, so it carries nothing.")
    tab.press_in("Room: Bedroom 2", "enter")
    expect room_air(tab) == "Stuffy by day. {reason} A breeze needs a way in and a way out."
  }

  expect score(tab) == "31"
}

test "a room that's no longer a bedroom keeps its door open at night" {
  tab = open_two_rooms()
  tab.click("Night")
  press_at(tab, 7.5, 3.0)
  tab.type("Used as", "Kitchen")
  expect results(tab) == ["Breezy · 70", "Breezy · 94"]
}

test "a wall is marked private on the side that's pressed, and unmarked from either side" {
  tab = open_two_rooms()
  tab.click("Private wall")
  press_at(tab, 6.2, 3.5)
  press_at(tab, 3.5, 1.8)
  expect private_sides(tab) == [[:top], [:left]] and tab.count(css(".private-wall")) == 2
  press_at(tab, 5.8, 2.5)
  expect private_sides(tab) == [[:top], []]
}

test "a mouse marks a wall private as its button goes down" {
  tab = open_sample()
  tab.click("Private wall")
  point_to(tab, 17.0, 4.5)
  tab.pointer_down()
  expect private_sides(tab)[3] == [:left, :right]
  tab.pointer_up()
  expect private_sides(tab)[3] == [:left, :right]
}

test "the keyboard can mark a wall private, and add openings until a wall is full" {
  tab = open_two_rooms()
  tab.press_in("Room: Bedroom", "enter")
  tab.click("The south wall is private")
  expect private_sides(tab) == [[], [:bottom]]
  for _ in 0..3 {
    tab.press_in("Room: Bedroom", "enter")
    tab.click("Add an opening to the east wall")
  }

  expect tab.count(css(".opening")) == 5 and tab.is_visible("That wall is full.")
}
