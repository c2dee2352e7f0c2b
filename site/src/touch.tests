// Using the plan with a finger, in windows where a part's panel rises over it.
import random
import test_tabs { BrowserTab, css, wait }
import ./drawing/geometry { middle_of }
import ./helpers {
  is_untouched_sample, open_panel, open_sample, open_touch_screen, pixels_in_metre, press_at,
  saved_plan, score, tap_at,
}
import ./rules/house { Opening }
import ./rules/samples { Sample }
import ./rules/testing/houses

with test_tabs

test "a tap on a spot that the panel then covers opens that panel, and changes nothing" {
  set_time_limit(120s)
  (width, height, x, y, panel) = each(
    (768, 954, 16.21, 8.7, "Bedroom 3: 3 m by 5 m"),
    (390, 664, 14.7, 9.68, "Bedroom 3: 3 m by 5 m"),
    (375, 553, 13.51, 6.01, "Door: Bedroom 2 to Hall"),
    (800, 700, 16.99, 9.51, "Louvres: Bedroom 3, east wall"),
    (390, 664, 17.02, 9.49, "Louvres: Bedroom 3, east wall"),
  )

  tab = open_touch_screen(width, height)
  tap_at(tab, x, y, held: each(30ms, 120ms, 250ms))
  expect open_panel(tab) == panel and is_untouched_sample(tab)
}

test "a second tap, on the bin, does remove the room" {
  tab = open_touch_screen(768, 954)
  tap_at(tab, 16.21, 8.7)
  tab.tap("Remove this room")
  expect tab.count(css(".floor")) == 7 and score(tab) == "44"
}

test "a tap with Louvres puts in louvres, and does nothing to them" {
  tab = open_touch_screen(768, 954)
  tab.tap("Louvres")
  tap_at(tab, 16.5, 11.0)
  expect saved_plan(tab).house.openings[16..]
    == [Opening { edge: houses.level(16, 11), kind: :louvres, screen: :fly, habit: :left_open }]
  expect open_panel(tab) == "Louvres: Bedroom 3, south wall" and score(tab) == "48"
  tab.tap("Undo")
  expect is_untouched_sample(tab)
}

// Puts away any panel or notice, which could cover the next spot.
fn clear_the_plan(tab: BrowserTab) {
  if open_panel(tab) != "" { tab.press_in("Done", "enter") }
  while tab.count(css(".toasts button")) > 0 { wait(2s) }
}

// Scrolls as far as it can toward having this row of the plan near the foot of the window.
fn show_row(tab: BrowserTab, y: F64, height: Int) {
  living_room = tab.bounding_boxes(css(".floor"))[0]
  at = living_room.y + (y - 2.0) * pixels_in_metre(tab)
  if not (20.0 < at < F64(height - 20)) { tab.scroll_by(css("#plan"), 0.0, at - F64(height - 60)) }
}

const windows: List<(Int, Int)> = [
  (320, 568), (375, 553), (390, 664), (768, 954), (800, 700), (844, 390), (1180, 740),
]

test "with any tool and in any window, a tap does just what a click does in a wide one" {
  set_time_limit(5m)
  window = each(0..windows.size)
  phone = open_touch_screen(windows[window].0, windows[window].1)
  desk = open_sample()
  desk.set_reduced_motion(true)
  var rng = random.new(window)
  for tool in ["Move", "Louvres", "Private wall", "Rooms"] {
    for tab in [phone, desk] { tab.press_in(tool, "enter") }
    for _ in 0..8 {
      // The panel covers the south of the house. No spot is as near to one wall as to another.
      (x, y) = (F64(rng.between(3, 17)), F64(rng.between(6, 11)))
      spot = if rng.chance(0.5) { (x + 0.5, y + 0.2) } else { (x + 0.2, y + 0.5) }
      show_row(phone, spot.1, windows[window].1)
      tap_at(phone, spot.0, spot.1)
      press_at(desk, spot.0, spot.1)
      expect open_panel(phone) == open_panel(desk) and saved_plan(phone) == saved_plan(desk)
      for tab in [phone, desk] { clear_the_plan(tab) }
    }
  }
}

test "with Move, a tap that slips never changes the plan, even at the very end of an opening" {
  set_time_limit(5m)
  window = each(0..windows.size)
  tab = open_touch_screen(windows[window].0, windows[window].1)
  var rng = random.new(window)
  for opening in Sample.three_bedroom.plan().house.openings {
    middle = middle_of(opening.edge).scaled(0.01)
    show_row(tab, middle.y, windows[window].1)
    way = if rng.chance(0.5) { 1.0 } else { -1.0 }
    tap_at(tab, middle.x + way * 0.4, middle.y, slip: way * F64(rng.between(1, 12)))
    expect open_panel(tab).starts_with("{opening.kind.label}: ") and is_untouched_sample(tab)
    clear_the_plan(tab)
  }
}
