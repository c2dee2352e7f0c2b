import test_tabs { css }
import ../helpers { open_two_rooms, press_at }

with test_tabs

test "the routes are listed in the air's order, and pointing at one picks it out" {
  tab = open_two_rooms()
  tab.click("Louvres")
  press_at(tab, 9.0, 4.5)
  tab.type("Screen", "No screen")
  tab.click("Done")
  tab.click("Routes")
  expect tab.texts(css(".routes span")) == ["Living room → Bedroom", "Living room → Bedroom"]
  expect tab.texts(css(".routes small")) == [
    "In by the west louvres, out by the east louvres",
    "In by the west louvres, out by the east window",
  ]
  expect tab.texts(css(".routes b")) == ["726 litres", "363 litres"]
  expect tab.has_text(
    css("#routes-total"),
    "1,089 litres a second come into the house by day, and 1,089 go out.",
  )

  tab.hover(css(".routes b", text: "363 litres"))
  expect tab.attribute(css(".picked .band"), "stroke-width") == "25"
  tab.click("Night")
  expect tab.is_visible("No air gets through the house at night in this wind.")
}
