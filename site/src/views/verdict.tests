import random
import test_tabs { BrowserTab, css }
import ../helpers {
  drag, open_sample, open_two_rooms, open_with, open_with_narrow_hall, press_at, score,
}
import ../rules/house { House, Room }
import ../rules/parts { RoomKind }
import ../rules/samples { Sample }
import ../rules/testing/generators
import ../rules/testing/houses

with test_tabs

test "the rooms that a narrower hall leaves with no door are named, on the page and on paper" {
  tab = open_with_narrow_hall()
  expect tab.texts(css("#doorless")) == ["Bedroom 2 and Bedroom 3 have no door."]
  tab.set_printing(true)
  expect tab.is_visible("Bedroom 2 and Bedroom 3 have no door.")
}

test "no sample starts with a room that has no door" {
  tab = open_with(each(Sample.three_bedroom, :breezeway, :empty).plan())
  expect tab.count(css("#doorless")) == 0
}

test "a door that's kept shut counts, and so does a doorway, but a window doesn't" {
  tab = open_two_rooms()
  tab.type("Use of Door: Living room to Bedroom", "Kept shut")
  expect tab.count(css("#doorless")) == 0
  tab.press_in("Door: Living room to Bedroom", "delete")
  tab.press_in("Louvres: Living room, west wall", "enter")
  tab.type("Kind", "Open doorway")
  expect tab.texts(css("#doorless")) == ["Bedroom has no door."]
}

fn bed_warning(tab: BrowserTab) -> List<Text> { tab.texts(css("#not_bedrooms")) }

// What the day's table gives each room as, and then the night's.
fn uses(tab: BrowserTab) -> List<Text> { tab.texts(css("#results .used-as")) }

fn rename(tab: BrowserTab, room: Str, name: Str) {
  tab.press_in("Room: {room}", "enter")
  tab.type("Room name", name)
  tab.press("enter")
}

test "a new room that's only called a bedroom is warned of, on paper too, until it's used as one" {
  set_time_limit(120s)
  tab = open_with(Sample.empty.plan())
  tab.click("Rooms")
  drag(tab, (5.5, 4.5), (8.5, 7.5))
  rename(tab, "Room 1", "Bedroom 1")
  tab.click("Sliding window")
  press_at(tab, 6.5, 4.0)
  tab.click("Door")
  press_at(tab, 6.5, 8.0)
  for is_printing in [true, false] {
    tab.set_printing(is_printing)
    expect bed_warning(tab)
      == ["Bedroom 1 isn't used as a bedroom, so its door may be open at night."]
    expect uses(tab) == ["Living room", "Living room"] and score(tab) == "78"
    expect tab.texts(css(".result b"))[3..] == ["34", "0", "47"]
  }

  tab.press_in("Room: Bedroom 1", "enter")
  tab.type("Used as", "Bedroom")
  expect bed_warning(tab).is_empty() and uses(tab) == ["Bedroom", "Bedroom"]
  expect tab.texts(css(".result b"))[3..] == ["0", "0", "0"] and score(tab) == "23"
}

test "no sample starts with a room that's only called a bedroom" {
  expect bed_warning(open_with(each(Sample.three_bedroom, :breezeway).plan())).is_empty()
}

test "one warning names every room with bed in its name, and a bedroom can be called anything" {
  tab = open_sample()
  for (room, name) in [
    ("Living room", "Spare BED"), ("Laundry", "Bedding store"), ("Bedroom 1", "Front room"),
  ] {
    rename(tab, room, name)
    expect score(tab) == "39"
  }

  expect bed_warning(tab)
    == ["Spare BED and Bedding store aren't used as bedrooms, so their doors may be open at night."]
  expect uses(tab)[2] == "Bedroom" and uses(tab)[10] == "Bedroom"
}

test "the warning about doors comes before the one about bedrooms" {
  tab = open_with_narrow_hall()
  rename(tab, "Laundry", "Spare bed")
  expect tab.texts(css(".verdict .warning")) == [
    "Bedroom 2 and Bedroom 3 have no door.",
    "Spare bed isn't used as a bedroom, so its door may be open at night.",
  ]
  expect score(tab) == "31"
}

// Each name, and whether someone would read "bed" in it.
const names: List<(Str, Bool)> = [
  ("Bedroom", true), ("BED", true), ("Nana's bEd", true), ("Sunbeds", true), ("Ébed", true),
  ("Sleepout", false), ("B ed", false), ("Be", false), ("Kitchen", false),
]

test "whatever rooms are called and used as, the tables give the use, and names change no figure" {
  set_time_limit(120s)
  var rng = random.new(each(0..4))
  var plan = generators.largest_plan()
  var warned = List<Text>()
  for index in 0..16 {
    (start, has_bed) = names[rng.below(names.size)]
    (name, kind) = ("{start} {index}.", RoomKind.all[rng.below(RoomKind.all.size)])
    plan.house.describe_room(index, name, kind)
    if has_bed and kind != :bedroom { warned.push(name) }
  }

  tab = open_with(plan)
  tab.resize(718, 1000)
  tab.set_printing(each(false, true))
  labels = plan.house.rooms.map(it => Text(it.kind.label))
  expect uses(tab) == labels + labels
  warning = bed_warning(tab).join("")
  expect plan.house.rooms.map(it => it.name).filter(name => warning.contains(name)) == warned

  figures = tab.texts(css(".result b, #score"))
  expect open_with(plan.unnamed()).texts(css(".result b, #score")) == figures
}

test "the longest warnings leave space for the panel that puts them right" {
  set_time_limit(120s)
  var house = House.empty()
  for x in 0..16 {
    house.add_room(Room {
      ..houses.room(:living, x, 0, x + 1, 3),
      name: "Bed {x} for all the grandkids",
    })
  }

  tab = open_with(houses.plan_of(house))
  tab.resize(1366, 668)
  tab.press_in("Room: Bed 3 for all the grandkids", "enter")
  (panel, column) = (tab.bounding_box(css("#inspector")), tab.bounding_box(css(".panel")))
  expect panel.height > 150.0 and panel.y + panel.height <= column.y + column.height + 1.0
}
