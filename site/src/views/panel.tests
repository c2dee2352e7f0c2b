import test_tabs { BrowserTab, becomes_true, css }
import ../helpers { open_with, saved_plan }
import ../rules/samples { Sample }

with test_tabs

// A width of 4 leaves two bedrooms with no door, and the warning pushes the room's panel down.
fn typing_narrow_hall() -> BrowserTab {
  tab = open_with(Sample.three_bedroom.plan())
  tab.press_in("Room: Hall", "enter")
  tab.type("Width in metres", "4")
  tab
}

// The page has time to draw while the button is down, as it does under a person's hand.
fn press_slowly(tab: BrowserTab, target: Str) {
  before = tab.bounding_box(target)
  tab.point_at(target, 8.0, 8.0)
  tab.pointer_down()

  // A button shrinks a little while it's down, so it's the middle that has to stay put.
  held = tab.bounding_box(target)
  expect (held.y + held.height / 2.0).is_near(before.y + before.height / 2.0, 0.01)
  tab.pointer_up()
}

fn hall_width(tab: BrowserTab) -> Int { saved_plan(tab).house.rooms[5].rect.width() }

test "Done keeps a typed width and closes the panel, though a warning comes above it" {
  set_time_limit(120s)
  tab = typing_narrow_hall()
  if each(false, true) { tab.tap("Done") } else { press_slowly(tab, "Done") }
  expect hall_width(tab) == 4 and tab.count(css("#inspector")) == 0
  expect tab.count(css("#doorless")) == 1
}

test "a room's panel or an opening's is printed without Done and the bin" {
  (part, bin) =
    each(("Room: Hall", "Remove this room"), ("Door: Hall to Bathroom", "Remove this opening"))
  tab = open_with(Sample.three_bedroom.plan())
  tab.press_in(part, "enter")
  expect tab.is_visible("Done") and tab.is_visible(bin)
  tab.set_printing(true)
  expect tab.is_visible(css("#inspector h2"))
    and not tab.is_visible("Done")
    and not tab.is_visible(bin)
}

test "the panel's other controls take a press after typing too, and get the focus" {
  tab = typing_narrow_hall()
  press_slowly(tab, "The north wall is private")
  expect hall_width(tab) == 4 and saved_plan(tab).house.rooms[5].private_sides == [:top]
  expect tab.is_focused("The north wall is private")

  tab.type("Width in metres", "5")
  press_slowly(tab, "Add an opening to the west wall")
  expect hall_width(tab) == 5 and saved_plan(tab).house.openings.size == 17
}

test "a drag that starts in a field and ends on a button leaves the typing as it is" {
  tab = typing_narrow_hall()
  tab.point_at("Width in metres", 30.0, 8.0)
  tab.pointer_down()
  tab.point_at("Done", 8.0, 8.0)
  tab.pointer_up()
  expect hall_width(tab) == 5 and tab.is_focused("Width in metres")
}

test "help that's asked for straight after typing is for the plan with what was typed" {
  tab = typing_narrow_hall()
  press_slowly(tab, "Help this room at night")
  expect hall_width(tab) == 4 and becomes_true(10s, () => tab.is_visible("Close"))
}
