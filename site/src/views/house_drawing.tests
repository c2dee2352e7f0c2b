import test_tabs { css }
import ../helpers { open_two_rooms, open_with, open_with_narrow_hall }
import ../rules/grid { Side }
import ../rules/helpers as houses

with test_tabs

test "each opening is drawn along its wall, facing indoors, in a gap" {
  tab = open_two_rooms()
  for place in [
    "translate(200 350) rotate(-90)",
    "translate(600 350) rotate(-90)",
    "translate(900 350) rotate(90)",
  ] {
    expect tab.count(css(`.opening > [transform="` + place + `"]`)) == 1
  }

  walls = tab.attribute(css(".walls"), "d") else ""
  expect walls.contains("M600 200L600 300") and not walls.contains("M600 300L600 400")
}

test "a private wall's mark runs just inside that wall" {
  var house = houses.two_rooms()
  for side in Side.all { house.mark_private(1, side, true) }
  tab = open_with(houses.plan_of(house))
  for line in ["M600 215H900", "M885 200V500", "M600 485H900", "M615 200V500"] {
    expect tab.count(css(`.private-wall[d="` + line + `"]`)) == 1
  }
}

test "a closed gap is hatched for as long as it's there, and the key explains it" {
  tab = open_with_narrow_hall()
  gap = css("#plan .closed-gap")
  expect tab.attribute(gap, "d") == "M1300 600h100v100h-100ZM1300 700h100v100h-100Z"
  expect tab.texts(css(".key li:has(.closed-gap)")) == ["Closed gap (under 9 m², so no air)"]
  tab.click("Undo")
  expect tab.attribute(gap, "d") == ""
}
