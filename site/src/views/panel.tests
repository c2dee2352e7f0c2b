import test_tabs { BrowserTab, becomes_true, css }
import ../helpers { click_slowly, open_sample, saved_plan }

with test_tabs

// A width of 4 leaves two bedrooms with no door, and the warning pushes the room's panel down.
fn typing_narrow_hall() -> BrowserTab {
  tab = open_sample()
  tab.press_in("Room: Hall", "enter")
  tab.type("Width in metres", "4")
  tab
}

fn hall_width(tab: BrowserTab) -> Int { saved_plan(tab).house.rooms[5].rect.width() }

test "Done keeps a typed width and closes the panel, though a warning comes above it" {
  set_time_limit(120s)
  tab = typing_narrow_hall()
  if each(false, true) { tab.tap("Done") } else { click_slowly(tab, "Done") }
  expect hall_width(tab) == 4 and tab.count(css("#inspector")) == 0
  expect tab.count(css("#doorless")) == 1
}

test "a room's panel or an opening's is printed without Done and the bin" {
  (part, bin) =
    each(("Room: Hall", "Remove this room"), ("Door: Hall to Bathroom", "Remove this opening"))
  tab = open_sample()
  tab.press_in(part, "enter")
  expect tab.is_visible("Done") and tab.is_visible(bin)
  tab.set_printing(true)
  expect tab.is_visible(css("#inspector h2"))
    and not tab.is_visible("Done")
    and not tab.is_visible(bin)
}

test "the panel's other controls take a press after typing too, and get the focus" {
  tab = typing_narrow_hall()
  click_slowly(tab, "The north wall is private")
  expect hall_width(tab) == 4 and saved_plan(tab).house.rooms[5].private_sides == [:top]
  expect tab.is_focused("The north wall is private")

  tab.type("Width in metres", "5")
  click_slowly(tab, "Add an opening to the west wall")
  expect hall_width(tab) == 5 and saved_plan(tab).house.openings.size == 17
}

test "a drag that starts in a field and ends on a button leaves the typing as it is" {
  tab = typing_narrow_hall()
  tab.point_at("Width in metres", 30.0, 8.0)
  tab.pointer_down()
  tab.point_at("Done", 8.0, 8.0)
  tab.pointer_up()
  expect hall_width(tab) == 5 and tab.is_focused("Width in metres")
}

test "help that's asked for straight after typing is for the plan with what was typed" {
  tab = typing_narrow_hall()
  click_slowly(tab, "Help this room at night")
  expect hall_width(tab) == 4 and becomes_true(10s, () => tab.is_visible("Close"))
}
