import codec
import test_tabs { css }
import ../helpers { open_two_rooms, open_with, open_with_narrow_hall }
import ../rules/grid { Side }
import ../rules/survey { Rating }
import ../rules/testing/houses

with test_tabs

test "each opening is drawn along its wall, facing indoors, in a gap" {
  tab = open_two_rooms()
  for place in [
    "translate(200 350) rotate(-90)",
    "translate(600 350) rotate(-90)",
    "translate(900 350) rotate(90)",
  ] {
    expect tab.count(css(`.opening > [transform="` + place + `"]`)) == 1
  }

  walls = tab.attribute(css(".walls"), "d") else ""
  expect walls.contains("M600 200L600 300") and not walls.contains("M600 300L600 400")
}

test "a private wall's mark runs just inside that wall" {
  var house = houses.two_rooms()
  for side in Side.all { house.set_private(1, side, true) }
  tab = open_with(houses.plan_of(house))
  for line in ["M600 215H900", "M885 200V500", "M600 485H900", "M615 200V500"] {
    expect tab.count(css(`.private-wall[d="` + line + `"]`)) == 1
  }
}

test "a closed gap is hatched for as long as it's there, and the key explains it" {
  tab = open_with_narrow_hall()
  gap = css("#plan .closed-gap")
  expect tab.attribute(gap, "d") == "M1300 600h100v100h-100ZM1300 700h100v100h-100Z"
  expect tab.texts(css(".key li:has(.closed-gap)")) == ["Closed gap (under 9 m², so no air)"]
  tab.click("Undo")
  expect tab.attribute(gap, "d") == ""
}

test "a room of one square metre has its result on two lines, and a long name cut short" {
  var house = houses.two_rooms()
  house.add_room(houses.room(:hall, 12, 2, 13, 3))
  house.describe_room(2, "Nana’s sewing corner", :hall)
  tab = open_with(houses.plan_of(house))
  expect tab.texts(css(".room-label.stuffy text")) == ["Nana’s sew…", "Stuffy", "0"]
}

test "a room one metre wide has a name and a result that can be read, inside its walls" {
  set_time_limit(120s)
  depth = each(1, 2, 6)
  var house = houses.two_rooms()
  house.add_room(houses.room(:hall, 12, 2, 13, 2 + depth))
  house.describe_room(2, each("WC", "Living room", "Nana and the grandkids' corner"), :hall)
  tab = open_with(houses.plan_of(house))
  floor = tab.bounding_boxes(css(".floor"))[2]
  for line in [".room-name", ".room-result"] {
    // A line's thickness is about the height of its letters, whichever way it runs.
    box = tab.bounding_boxes(css(line))[2]
    expect min(box.width, box.height) >= floor.width / 4.0
    expect box.x >= floor.x - 2.0 and box.x + box.width <= floor.x + floor.width + 2.0
    expect box.y >= floor.y - 2.0 and box.y + box.height <= floor.y + floor.height + 2.0
  }
}

// A page test can't read a colour from the plan, so this takes it from the style sheet.
const style_sheet: [u8] = embed "../../style.css"

fn night_floor(rating: Rating) -> List<Int> {
  rule = style_sheet.cut_bytes(".{rating.name} \{ --tint: light-dark(").1 else panic("no such rule")
  hex = rule.cut_bytes(", #").1 else panic("no colour for the night")
  (codec.from_hex(hex[..6]) else panic("not a colour")).map(part => Int(part))
}

test "at night, each rating's floor is far in colour from the others" {
  for one in Rating.all {
    for other in Rating.all.filter(it => it != one) {
      apart = List.filled_by(3, i => night_floor(one)[i] - night_floor(other)[i])
      expect F64(apart.sum(it => it * it)).sqrt() >= 60.0
    }
  }
}
