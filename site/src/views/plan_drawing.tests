import test_tabs { BrowserTab, css, open_tab }
import ../helpers {
  drag, is_untouched_sample, open_panel, open_sample, open_two_rooms, point_to, press_at, results,
  saved_plan, start_drag,
}

with test_tabs

const breezy: List<Text> = ["Breezy · 70", "Breezy · 94"]
const still: List<Text> = ["Stuffy · 0", "Stuffy · 0"]

// What shows while the mouse rests at each spot.
fn previews(tab: BrowserTab, spots: [(F64, F64)]) -> List<Text> {
  spots.map(((x, y)) => {
    point_to(tab, x, y)
    [(".can-grab", "hand"), (".ghost-opening", "opening"), (".ghost-private", "mark")]
      .filter(((class, _)) => tab.count(css(class)) > 0)
      .map(((_, name)) => name)
      .join(" and ")
  })
}

test "a mouse that only points shows what a press would do, and changes nothing" {
  set_time_limit(120s)
  (tool, at_window, at_wall, at_floor) = each(
    ("Move", "hand", "", ""),
    ("Louvres", "hand", "opening", ""),
    ("Private wall", "mark", "mark", ""),
    ("Rooms", "hand", "hand", "hand"),
  )

  tab = open_sample()
  tab.click(tool)
  expect previews(tab, [(11.5, 2.0), (12.5, 2.0), (11.0, 4.0), (2.0, 5.0)])
    == [at_window, at_wall, at_floor, ""]
  expect is_untouched_sample(tab)
}

test "over a room's handle, the hand only shows where there's a floor" {
  tab = open_sample()
  tab.click("Rooms")
  press_at(tab, 15.5, 9.5)
  expect previews(tab, [(16.8, 10.8), (17.2, 11.2)]) == ["hand", ""]
}

test "the breeze follows a window as it's dragged, and the drag is one step to undo" {
  tab = open_two_rooms()
  expect results(tab) == breezy

  // Beside the louvres, the window has the same wind on it as they do.
  start_drag(tab, (9.0, 3.5), (2.0, 4.5))
  expect results(tab) == still and tab.is_disabled("Undo")
  tab.pointer_up()
  tab.click("Undo")
  expect results(tab) == breezy and tab.is_disabled("Undo")
  tab.click("Redo")
  tab.reload()
  expect results(tab) == still
}

test "Escape puts back what's being dragged, and a press that moves nothing isn't a step" {
  tab = open_two_rooms()
  start_drag(tab, (9.0, 3.5), (2.0, 4.5))
  tab.press("escape")
  tab.pointer_up()
  press_at(tab, 6.0, 3.5)
  expect results(tab) == breezy and tab.is_disabled("Undo")
}

test "a vent beside the bedroom door brings the breeze back at night" {
  tab = open_two_rooms()
  tab.click("Night")
  expect results(tab) == still
  tab.click("High vent")
  press_at(tab, 4.0, 3.5)
  expect tab.is_visible("Openings go in walls. Press on a wall to add one.")

  // 368 litres a second is 1325 m³ an hour, and the rooms hold 32.4 and 24.3 m³.
  press_at(tab, 6.0, 2.5)
  press_at(tab, 6.0, 2.5)
  expect results(tab) == ["Breezy · 40", "Breezy · 54"] and tab.count(css(".opening")) == 4
}

test "Delete in the middle of adding an opening drops that one and no other" {
  tab = open_two_rooms()
  tab.click("Door")
  start_drag(tab, (3.5, 2.0), (4.5, 2.0))
  expect tab.count(css(".opening")) == 4
  tab.press("delete")
  tab.pointer_up()
  expect tab.count(css(".opening")) == 3 and tab.is_disabled("Undo")
}

test "the keyboard moves and removes an opening" {
  tab = open_two_rooms()
  tab.focus("Sliding window: Bedroom, east wall")
  tab.press("up")
  tab.press("up")
  expect tab.is_focused("Sliding window: Bedroom, north wall")
  tab.press("delete")
  expect saved_plan(tab).house.openings.map(it => it.kind) == [:louvres, :door]
  tab.press("ctrl+z")
  expect saved_plan(tab).house.openings.size == 3
}

test "another tab's change ends a drag here, and can't be undone from here" {
  tab = open_two_rooms()
  drag(tab, (2.0, 3.5), (2.0, 2.5))
  start_drag(tab, (9.0, 3.5), (9.0, 4.5))
  other = open_tab("/")
  other.focus("Door: Living room to Bedroom")
  other.press("delete")
  tab.pointer_up()
  expect results(tab) == still and tab.is_disabled("Undo")
  expect saved_plan(tab).house.openings.size == 2
}

test "editing goes on when the browser can't save" {
  tab = open_two_rooms()
  tab.set_storage_full(true)
  drag(tab, (9.0, 3.5), (2.0, 4.5))
  expect results(tab) == still
}

test "a second finger doesn't disturb the first one's drag" {
  tab = open_two_rooms()
  tab.finger_down(css("#plan"), 900.0, 350.0)
  tab.finger_down(css("#plan"), 200.0, 350.0, finger: 2)
  tab.finger_move(css("#plan"), 350.0, 200.0, finger: 2)
  tab.finger_up(finger: 2)
  tab.finger_move(css("#plan"), 900.0, 450.0)
  tab.finger_up()
  expect saved_plan(tab).house.openings.map(it => (it.edge.x, it.edge.y))
    == [(2, 3), (6, 3), (9, 4)]
}

test "a second finger doesn't disturb a room that's being drawn" {
  tab = open_two_rooms()
  tab.click("Rooms")
  tab.finger_down(css("#plan"), 1150.0, 650.0)
  tab.finger_move(css("#plan"), 1450.0, 950.0)
  tab.finger_down(css("#plan"), 400.0, 350.0, finger: 2)
  tab.finger_up(finger: 2)
  tab.finger_up()
  expect open_panel(tab) == "Room 3: 4 m by 4 m" and saved_plan(tab).house.rooms.size == 3
}

test "a touch that's interrupted moves nothing, and the next drag works" {
  tab = open_two_rooms()
  tab.finger_down(css("#plan"), 900.0, 350.0)
  tab.finger_move(css("#plan"), 200.0, 450.0)
  expect results(tab) == still
  tab.cancel_touch()
  expect results(tab) == breezy and tab.is_disabled("Undo")
  drag(tab, (9.0, 3.5), (2.0, 4.5))
  expect results(tab) == still
}

test "Enter on an opening that's still being put in drops it, and selects nothing" {
  tab = open_two_rooms()
  tab.click("High vent")
  start_drag(tab, (3.5, 2.0), (4.5, 2.0))
  tab.press_in("High vent: Living room, north wall", "enter")
  tab.pointer_up()
  expect tab.count(css(".opening")) == 3 and not tab.is_visible(css("#inspector"))
}

test "no key on a part that's still being drawn, or on its row, reaches the saved plan" {
  set_time_limit(120s)
  (tool, target, key) = each(
    ("High vent", css(`.opening[aria-label^="High vent"]`), "delete"),
    ("High vent", css(`.opening[aria-label^="High vent"]`), "right"),
    ("High vent", css(`[aria-label^="Show High vent"]`), "enter"),
    ("High vent", css(`[aria-label^="Use of High vent"]`), "down"),
    ("High vent", css(`[aria-label^="Screen on High vent"]`), "down"),
    ("Rooms", css(`[aria-label="Room: Room 3"]`), "enter"),
    ("Rooms", css(`[aria-label="Room: Room 3"]`), "delete"),
    ("Rooms", css(`[aria-label="Room: Room 3"]`), "right"),
  )

  tab = open_two_rooms()
  tab.click(tool)
  start_drag(tab, (3.5, 1.8), (4.5, 0.5))
  expect tab.count(target) == 1
  tab.press_in(target, key)
  tab.pointer_up()
  expect tab.is_disabled("Undo") and not tab.is_visible(css("#inspector"))
}
