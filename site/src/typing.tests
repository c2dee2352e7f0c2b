// What becomes of text that's been typed without Enter, and of the press that follows it.
import test_tabs { BrowserTab, becomes_true, css, role, wait }
import ./drawing/geometry { centre_of, middle_of }
import ./helpers {
  ask_for_help, click_slowly, drag, is_untouched_sample, open_panel, open_sample, open_touch_screen,
  open_turned_sample, open_two_rooms, open_with, press_at, saved_plan, score, tap_at,
}
import ./rules/house { Opening }
import ./rules/plan { Plan }
import ./rules/samples { Sample }
import ./rules/testing/houses
import ./words

with test_tabs

fn sample() -> Plan { Sample.three_bedroom.plan() }

fn resized(room: Size, width: Int, depth: Int) -> Plan {
  var plan = sample()
  rect = plan.house.rooms[room].rect.resized(width, depth) else panic("it's off the grid")
  plan.house.place_room(room, rect)
  plan
}

fn open_laptop() -> BrowserTab {
  tab = open_sample()
  tab.resize(1366, 768)
  tab.set_reduced_motion(true)
  tab
}

fn open_for(is_finger: Bool) -> BrowserTab {
  if is_finger { open_touch_screen(1366, 768) } else { open_laptop() }
}

fn type_in_room(tab: BrowserTab, room: Str, field: Str, text: Str) {
  tab.press_in("Room: {room}", "enter")
  tab.type(field, text)
}

// A press on the plan, straight after typing.

test "a name that's still being typed goes to its own room when another is pressed" {
  tab = open_two_rooms()
  press_at(tab, 7.5, 3.0)
  tab.type("Room name", "Nana's room")
  press_at(tab, 4.0, 3.0)
  tab.type("Room name", " ")
  tab.click("Done")
  expect tab.texts(css(".room-name")) == ["Living room", "Nana's room"]
}

test "a name that's still being typed is kept when a finger presses another room" {
  tab = open_two_rooms()
  press_at(tab, 7.5, 3.0)
  tab.type("Room name", "Nana's room")
  tab.finger_down(css("#plan"), 400.0, 300.0)
  tab.finger_up()
  expect tab.texts(css(".room-name")) == ["Living room", "Nana's room"]
  expect tab.value("Room name") == "Living room"
}

// What each of the page's fields stands for, with the bedroom selected.
fn entries(plan: Plan) -> List<(Str, Text)> {
  room = plan.house.rooms[1]
  [
    ("Name of this plan", plan.name),
    ("What people call it", plan.winds[0].name),
    ("Speed in km/h", "{plan.winds[0].speed}"),
    ("Room name", room.name),
    ("Width in metres", "{room.rect.width()}"),
    ("Depth in metres", "{room.rect.depth()}"),
  ]
}

test "whatever is being typed is saved when a finger taps or drags on the plan" {
  set_time_limit(120s)
  tab = open_two_rooms()
  place = each(0..6)
  field = entries(saved_plan(tab))[place].0
  tab.click("Winds and site")
  if not tab.is_visible(field) { press_at(tab, 7.5, 3.0) }
  tab.type(field, "2")

  is_drag = each(false, true)
  tab.finger_down(css("#plan"), if is_drag { 200.0 } else { 400.0 }, 350.0)
  if is_drag { tab.finger_move(css("#plan"), 200.0, 250.0) }
  tab.finger_up()
  expect entries(saved_plan(tab))[place].1 == "2"
  expect tab.texts(css("#inspector h2"))[0] == if is_drag { "Louvres" } else { "Living room" }
  expect saved_plan(tab).house.openings[0].edge.y == if is_drag { 2 } else { 3 }
}

test "a tap that slips after a width is typed keeps the width, and only opens the window's panel" {
  tab = open_touch_screen(1180, 740)
  tap_at(tab, 15.0, 4.0)
  tab.type("Width in metres", "6")
  tap_at(tab, 11.5, 1.99, slip: 1.0)
  expect saved_plan(tab) == resized(3, 6, 4)
  expect open_panel(tab) == "Sliding window: Bedroom 1, north wall"
  tab.tap("Undo")
  expect is_untouched_sample(tab)
}

test "a click after a width is typed keeps the width, and opens the door that was under it" {
  tab = open_laptop()
  press_at(tab, 15.0, 4.0)
  tab.type("Width in metres", "7")
  press_at(tab, 12.5, 8.0)
  expect saved_plan(tab) == resized(3, 7, 4) and open_panel(tab) == "Door: Hall to Bathroom"
}

// These sizes change the house's outline, or take openings along, or both.
test "after any size is typed, a press on any part opens that part and changes nothing else" {
  set_time_limit(5m)
  (room, field, text, expected) = each(
    ("Bedroom 3", "Width in metres", "6", resized(4, 6, 5)),
    ("Kitchen", "Depth in metres", "6", resized(1, 5, 6)),
    ("Hall", "Width in metres", "3", resized(5, 3, 2)),
  )

  var parts = List<(F64, F64, Text)>()
  for index, opening in sample().house.openings {
    middle = middle_of(opening.edge)
    parts.push((middle.x, middle.y, words.opening_name(expected, expected.house.openings[index])))
  }

  for it in sample().house.rooms {
    parts.push((centre_of(it.rect).x + 60.0, centre_of(it.rect).y, "{it.name}: "))
  }

  is_finger = each(false, true)
  tab = open_for(is_finger)
  for (x, y, panel) in parts {
    type_in_room(tab, room, field, text)
    drag(tab, (x / 100.0, y / 100.0), (x / 100.0, y / 100.0), is_finger: is_finger, slip: 1.0)
    expect open_panel(tab).starts_with(panel) and saved_plan(tab) == expected
    tab.press("ctrl+z")
    expect tab.is_disabled("Undo")
  }
}

test "after a size is typed, each tool acts on what was pressed, even if that has moved since" {
  set_time_limit(120s)
  var expected = resized(4, 5, 5)
  (tool, from, to) = match each(0..6) {
    0 => {
      expected.house.move_opening(6, houses.level(12, 2))
      ("Move", (11.5, 2.0), (12.5, 2.0))
    }
    1 => {
      expected.house.add_opening(Opening { edge: houses.upright(19, 7), kind: :vent, screen: :fly })

      ("High vent", (17.0, 7.5), (17.0, 7.5))
    }
    2 => {
      expected.house.set_private(4, :right, true)
      ("Private wall", (17.0, 7.5), (17.0, 7.5))
    }
    3 => ("Rooms", (17.0, 11.0), (17.0, 11.0))
    4 => {
      expected = resized(4, 4, 7)
      ("Rooms", (17.0, 11.0), (18.0, 13.0))
    }
    else => {
      expected.house.place_room(1, houses.room(:kitchen, 1, 8, 6, 11).rect)
      ("Rooms", (5.5, 9.5), (3.5, 9.5))
    }
  }

  is_finger = each(false, true)
  tab = open_for(is_finger)
  tab.press_in(tool, "enter")
  type_in_room(tab, "Bedroom 3", "Width in metres", "5")
  drag(tab, from, to, is_finger: is_finger, slip: 1.0)
  expect saved_plan(tab) == expected
}

// A press on a control, straight after typing.

test "Try it works straight after the plan is named" {
  tab = open_laptop()
  expect becomes_true(10s, () => tab.count(css(".idea")) > 0)
  tab.type("Name of this plan", "Smith")
  click_slowly(tab, css(".idea .primary"))
  expect saved_plan(tab).name == "Smith" and tab.count(css(".opening")) == 17 and score(tab) == "54"
}

test "another wind can be chosen straight after one is given a long name" {
  tab = open_laptop()
  tab.click("Winds and site")
  tab.click("Storm wind")
  tab.type("What people call it", "Wet season monsoon wind")
  click_slowly(tab, "Light breeze")
  expect saved_plan(tab).winds[2].name == "Wet season monsoon wind"
  expect tab.value("What people call it") == "Light breeze"
}

test "Undo straight after typing takes back the typing, and Redo brings it again" {
  tab = open_turned_sample(1)
  tab.type("Name of this plan", "Smith")
  click_slowly(tab, "Undo")
  expect tab.value("Name of this plan") == "Three-bedroom house"
  expect saved_plan(tab) == Plan { ..sample(), turn: 15 }
  tab.click("Redo")
  expect tab.value("Name of this plan") == "Smith"
}

// A width of 4 leaves two bedrooms with no door, and the warning pushes the room's panel down.
fn typing_narrow_hall() -> BrowserTab {
  tab = open_sample()
  type_in_room(tab, "Hall", "Width in metres", "4")
  tab
}

fn hall_width(tab: BrowserTab) -> Int { saved_plan(tab).house.rooms[5].rect.width() }

test "Done keeps a typed width and closes the panel, though a warning comes above it" {
  set_time_limit(120s)
  tab = typing_narrow_hall()
  if each(false, true) { tab.tap("Done") } else { click_slowly(tab, "Done") }
  expect hall_width(tab) == 4 and tab.count(css("#inspector")) == 0
  expect tab.count(css("#doorless")) == 1
}

test "the panel's other controls take a press after typing too, and get the focus" {
  tab = typing_narrow_hall()
  click_slowly(tab, "The north wall is private")
  expect hall_width(tab) == 4 and saved_plan(tab).house.rooms[5].private_sides == [:top]
  expect tab.is_focused("The north wall is private")

  tab.type("Width in metres", "5")
  click_slowly(tab, "Add an opening to the west wall")
  expect hall_width(tab) == 5 and saved_plan(tab).house.openings.size == 17
}

test "a drag that starts in a field and ends on a button leaves the typing as it is" {
  tab = typing_narrow_hall()
  tab.point_at("Width in metres", 30.0, 8.0)
  tab.pointer_down()
  tab.point_at("Done", 8.0, 8.0)
  tab.pointer_up()
  expect hall_width(tab) == 5 and tab.is_focused("Width in metres")
}

test "help that's asked for straight after typing is for the plan with what was typed" {
  tab = typing_narrow_hall()
  click_slowly(tab, "Help this room at night")
  expect hall_width(tab) == 4 and becomes_true(10s, () => tab.is_visible("Close"))
}

// Each of these texts moves or redraws the control beside it as it's saved.
const typed_then_pressed: List<(Str, Text, Text)> = [
  ("Name of this plan", "Smith", css(".idea:nth-child(2) button")),
  ("What people call it", "Wet season monsoon wind", "Storm wind"),
  ("What people call it", "Wet season monsoon wind", "Routes"),
  ("What people call it", "Wet season monsoon wind", "Add a wind"),
  ("What people call it", "Wet season monsoon wind", "Bedroom 2, Night: Storm wind, Stuffy, 0"),
  ("Speed in km/h", "1", "Turn left"),
  ("Room name", "A long name for the passage", "Show Door: Laundry, south wall"),
  ("Room name", "A long name for the passage", css(`[aria-label$=" to Bathroom"].link`)),
  ("Room name", "A long name for the passage", "Remove this room"),
  ("Width in metres", "4", "The north wall is private"),
  ("Width in metres", "4", "Louvres"),
]

// The plan and all that the page shows, after typing in a field and pressing a control.
fn outcome(is_finger: Bool, field: Str, text: Str, press: fn(BrowserTab)) -> (Plan, Text) {
  tab = open_for(is_finger)
  expect becomes_true(10s, () => tab.count(css(".idea")) > 0)
  if field is "What people call it" | "Speed in km/h" { tab.click("Winds and site") }
  if not tab.is_visible(field) { tab.press_in("Room: Hall", "enter") }
  tab.type(field, text)
  press(tab)
  wait(1s)
  found = (saved_plan(tab), tab.screen())
  tab.close()
  found
}

test "a press on a control straight after typing does just what it does after Enter" {
  set_time_limit(120s)
  (field, text, control) = typed_then_pressed[each(0..typed_then_pressed.size)]
  is_finger = each(false, true)
  expected = outcome(is_finger, field, text, tab => {
    tab.press("enter")
    wait(1s)
    tab.click(control)
  })

  expect expected == outcome(is_finger, field, text, tab => {
    if is_finger { tab.tap(control) } else { click_slowly(tab, control) }
  })
}

test "Try these works straight after a name is typed" {
  set_time_limit(120s)
  tab = open_laptop()
  ask_for_help(tab, "Bedroom 1")
  tab.type(each("Room name", "Name of this plan"), "Nana's")
  if each(false, true) { tab.tap("Try these") } else { click_slowly(tab, "Try these") }
  plan = saved_plan(tab)
  expect [plan.name, plan.house.rooms[2].name].has("Nana's")
  expect plan.house.openings.size == 17 and score(tab) == "44"
}

test "Try these straight after a size is typed keeps the size, and says that the help is out of date" {
  tab = open_laptop()
  ask_for_help(tab, "Bedroom 1")
  tab.type("Depth in metres", "3")
  click_slowly(tab, "Try these")
  expect saved_plan(tab) == resized(2, 4, 3)
  expect tab.is_visible("That help was for the plan as it was, so it wasn't tried. Ask again.")
}

test "help isn't looked for when the size that's just been typed airs the room" {
  var plan = houses.plan_of(houses.lone_bedroom(2, 4))
  plan.house.place_room(0, houses.room(:bedroom, 2, 4, 20, 14).rect)
  plan.winds[0].speed = 6
  tab = open_with(plan)
  type_in_room(tab, plan.house.rooms[0].name, "Depth in metres", "1")
  click_slowly(tab, "Help this room by day")
  expect tab.count(css(".floor.stuffy")) == 0 and tab.count(css("#help")) == 0
}

// Escape.

test "Escape drops a wind's speed or name, or the plan's name" {
  set_time_limit(120s)
  (field, text, before) = each(
    ("Speed in km/h", "3", "16"),
    ("What people call it", "Sea", "Steady wind"),
    ("Name of this plan", "Smith", "Three-bedroom house"),
  )

  tab = open_laptop()
  tab.click("Winds and site")
  tab.type(field, text)
  tab.press("escape")
  tab.click("Night")
  expect tab.value(field) == before and is_untouched_sample(tab)

  tab.type("Speed in km/h", "3")
  tab.press("enter")
  expect tab.value("Speed in km/h") == "3" and score(tab) == "24"
}

test "Escape in a room's field closes its panel, puts down the tool, and saves nothing" {
  tab = open_sample()
  tab.click("Rooms")
  press_at(tab, 15.0, 4.0)
  tab.type("Width in metres", "6")
  tab.press("escape")
  expect open_panel(tab) == "" and tab.attribute("Move", "aria-pressed") == "true"
  expect is_untouched_sample(tab)
}

test "a number's up arrow saves at once, so it takes Undo and not Escape to put it back" {
  tab = open_sample()
  tab.click("Winds and site")
  tab.press_in("Speed in km/h", "up")
  tab.press("escape")
  expect tab.value("Speed in km/h") == "17" and saved_plan(tab).winds[0].speed == 17
  tab.click("Undo")
  expect tab.value("Speed in km/h") == "16" and is_untouched_sample(tab)
}

// It finds the fields on the page, so it covers any that's added later.
test "in every field, Escape puts back the last thing that was saved, and saves nothing" {
  set_time_limit(120s)
  hall = css(`[role=button]:has(.floor[x="900"][y="600"])`)
  view_with_fields = each(Text("Winds and site"), hall, "Door: Hall to Bathroom")
  is_finger = each(false, true)
  tab = open_for(is_finger)
  tab.press_in(view_with_fields, "enter")
  fields = ["Name of this plan"] + tab.texts(css("label:has(input:read-write)"))
  expect fields.size == tab.count(css("input:read-write"))
  for field in fields {
    tab.press_in(view_with_fields, "enter")
    kept = if field == "Depth in metres" { "1" } else { "4" }
    tab.type(field, kept)
    tab.press("enter")
    saved = saved_plan(tab)
    for text in ["3", "", "99"] {
      tab.type(field, text)
      tab.press("escape")
      if tab.is_visible(field) { expect tab.value(field) == kept }
      drag(tab, (6.0, 1.0), (6.0, 1.0), is_finger: is_finger, slip: 1.0)
      tab.press_in(view_with_fields, "enter")
      expect tab.value(field) == kept and saved_plan(tab) == saved and tab.count(role(:alert)) == 0
    }

    tab.click("Undo")
    expect is_untouched_sample(tab)
  }
}
