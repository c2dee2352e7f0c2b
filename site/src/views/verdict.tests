import test_tabs { css }
import ../helpers { open_two_rooms, open_with, open_with_narrow_hall }
import ../rules/samples { Sample }

with test_tabs

test "the rooms that a narrower hall leaves with no door are named, on the page and on paper" {
  tab = open_with_narrow_hall()
  expect tab.texts(css("#doorless")) == ["Bedroom 2 and Bedroom 3 have no door."]
  tab.set_printing(true)
  expect tab.is_visible("Bedroom 2 and Bedroom 3 have no door.")
}

test "no sample starts with a room that has no door" {
  tab = open_with(each(Sample.three_bedroom, :breezeway, :empty).plan())
  expect tab.count(css("#doorless")) == 0
}

test "a door that's kept shut counts, and so does a doorway, but a window doesn't" {
  tab = open_two_rooms()
  tab.type("Use of Door: Living room to Bedroom", "Kept shut")
  expect tab.count(css("#doorless")) == 0
  tab.press_in("Door: Living room to Bedroom", "delete")
  tab.press_in("Louvres: Living room, west wall", "enter")
  tab.type("Kind", "Open doorway")
  expect tab.texts(css("#doorless")) == ["Bedroom has no door."]
}
