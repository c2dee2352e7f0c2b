// Using the plan with a finger, in windows where a part's panel rises over it.
import test_tabs { css }
import ./helpers { is_untouched_sample, open_panel, open_touch_screen, saved_plan, score, tap_at }
import ./rules/helpers as houses
import ./rules/house { Opening }

with test_tabs

test "a tap on a spot that the panel then covers opens that panel, and changes nothing" {
  set_time_limit(120s)
  (width, height, x, y, panel) = each(
    (768, 954, 16.21, 8.7, "Bedroom 3: 3 m by 5 m"),
    (390, 664, 14.7, 9.68, "Bedroom 3: 3 m by 5 m"),
    (375, 553, 13.51, 6.01, "Door: Bedroom 2 to Hall"),
    (800, 700, 16.99, 9.51, "Louvres: Bedroom 3, east wall"),
    (390, 664, 17.02, 9.49, "Louvres: Bedroom 3, east wall"),
  )

  tab = open_touch_screen(width, height)
  tap_at(tab, x, y, held: each(30ms, 120ms, 250ms))
  expect open_panel(tab) == panel and is_untouched_sample(tab)
}

test "a second tap, on the bin, does remove the room" {
  tab = open_touch_screen(768, 954)
  tap_at(tab, 16.21, 8.7)
  tab.tap("Remove this room")
  expect tab.count(css(".floor")) == 7 and score(tab) == "44"
}

test "a tap with Louvres puts in louvres, and does nothing to them" {
  tab = open_touch_screen(768, 954)
  tab.tap("Louvres")
  tap_at(tab, 16.5, 11.0)
  expect saved_plan(tab).house.openings[16..]
    == [Opening { edge: houses.level(16, 11), kind: :louvres, screen: :fly, habit: :left_open }]
  expect open_panel(tab) == "Louvres: Bedroom 3, south wall" and score(tab) == "48"
  tab.tap("Undo")
  expect is_untouched_sample(tab)
}
