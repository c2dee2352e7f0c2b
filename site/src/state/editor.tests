import test_tabs { BrowserTab, css }
import ../helpers {
  drag, open_sample, open_two_rooms, open_with, point_to, press_at, results, saved_plan, start_drag,
}
import ../rules/parts { Habit }
import ../rules/samples { Sample }
import ../rules/testing/houses

with test_tabs

fn rects(tab: BrowserTab) -> List<(Int, Int, Int, Int)> {
  saved_plan(tab).house.rooms.map(it => (it.rect.left, it.rect.top, it.rect.right, it.rect.bottom))
}

test "a house is built on an empty site, and gets a breeze" {
  tab = open_with(Sample.empty.plan())
  expect tab.count(css(".finding")) == 0 and tab.is_visible("There are no rooms yet.")
  tab.click("Rooms")
  press_at(tab, 2.5, 2.5)
  expect tab.is_disabled("Undo")
  drag(tab, (8.5, 6.5), (5.5, 4.5))
  expect rects(tab) == [(5, 4, 9, 7)] and tab.texts(css(".finding b"))[0] == "Room 1 is stuffy."

  // Two fly-screened louvres act as 0.495 m². The south-east wind is 2.22 m/s at the walls, and the
  // pressure drops by 0.858, so 611 litres a second go through a room of 32.4 m³.
  tab.click("Louvres")
  press_at(tab, 6.5, 4.0)
  press_at(tab, 6.5, 7.0)
  expect results(tab) == ["Breezy · 67"]
}

test "a room that's dragged onto another stays where it last fitted" {
  tab = open_two_rooms()
  tab.click("Rooms")
  start_drag(tab, (7.5, 3.5), (7.5, 7.5))
  point_to(tab, 4.5, 3.5)
  tab.pointer_up()
  expect rects(tab) == [(2, 2, 6, 5), (6, 6, 9, 9)] and tab.count(css(".opening")) == 3
}

test "a room is resized by a corner, and stays as it last fitted if two openings would meet" {
  tab = open_two_rooms()
  tab.click("High vent")
  press_at(tab, 9.0, 4.5)
  tab.click("Rooms")
  press_at(tab, 7.5, 3.5)
  start_drag(tab, (9.0, 5.0), (11.0, 5.0))
  point_to(tab, 11.0, 4.0)
  tab.pointer_up()
  expect rects(tab)[1] == (6, 2, 11, 5) and tab.count(css(".opening")) == 4
}

test "Escape while a room is being drawn leaves nothing behind" {
  tab = open_two_rooms()
  tab.click("Rooms")
  start_drag(tab, (11.5, 6.5), (14.5, 9.5))
  expect tab.count(css(".floor")) == 3
  tab.press("escape")
  tab.pointer_up()
  expect tab.count(css(".floor")) == 2 and not tab.is_visible(css("#inspector"))
}

test "a room is added, sized, moved and removed without a pointer" {
  tab = open_two_rooms()
  tab.click("Rooms")
  tab.click("Add a room")
  expect rects(tab)[2] == (9, 0, 12, 3)
  tab.type("Width in metres", "5")
  tab.press("enter")
  tab.type("Depth in metres", "40")
  tab.press("enter")
  expect tab.is_visible("A room has to be at least 1 m across, and stay on the grid.")
  expect tab.value("Depth in metres") == "3"
  tab.press_in("Room: Room 3", "down")
  tab.press("left")
  expect rects(tab)[2] == (9, 1, 14, 4) and tab.is_visible("Another room is in the way.")
  tab.press("delete")
  expect rects(tab).size == 2
}

test "the Move tool's arrow keys leave a room where it is" {
  tab = open_two_rooms()
  press_at(tab, 7.5, 3.0)
  tab.press("down")
  expect tab.is_disabled("Undo")
}

test "drawing a seventeenth room says why nothing appears" {
  var house = houses.two_rooms()
  for x in 0..14 { house.add_room(houses.room(:hall, x, 5, x + 1, 6)) }
  tab = open_with(houses.plan_of(house))
  tab.click("Rooms")
  drag(tab, (2.5, 8.5), (5.5, 10.5))
  expect rects(tab).size == 16 and tab.is_visible("A plan can have up to 16 rooms.")
}

// What the family has said about the house: each room's private sides, and each opening's habit.
fn choices(tab: BrowserTab) -> (List<List<Side>>, List<Habit>) {
  house = saved_plan(tab).house
  (house.rooms.map(it => it.private_sides), house.openings.map(it => it.habit))
}

test "private walls and habits last through every other change to a room" {
  var house = houses.two_rooms()
  house.set_private(0, :top, true)
  for side in [Side.left, :bottom] { house.set_private(1, side, true) }
  for index, habit in [Habit.night_only, :day_only, :kept_shut] { house.set_habit(index, habit) }
  tab = open_with(houses.plan_of(house))
  said = choices(tab)
  tab.click("Rooms")

  drag(tab, (7.5, 3.5), (8.5, 7.5))
  expect rects(tab)[1] == (7, 6, 10, 9) and choices(tab) == said
  drag(tab, (10.0, 9.0), (12.0, 10.0))
  expect rects(tab)[1] == (7, 6, 12, 10) and choices(tab) == said
  tab.type("Width in metres", "4")
  tab.press("enter")
  tab.type("Depth in metres", "5")
  tab.press("enter")
  expect rects(tab)[1] == (7, 6, 11, 11) and choices(tab) == said
  tab.press_in("Room: Bedroom", "right")
  expect rects(tab)[1] == (8, 6, 12, 11) and choices(tab) == said

  tab.type("Used as", "Kitchen")
  tab.type("Room name", "Cookhouse")
  tab.press("enter")
  expect tab.texts(css(".room-name"))[1] == "Cookhouse" and choices(tab) == said
  tab.click("Add a room")
  tab.click("Remove this room")
  tab.reload()
  expect tab.count(css(".private-wall")) == 3 and choices(tab) == said
}

test "a room that's walked past the house with the arrow keys takes none of its windows" {
  set_time_limit(120s)
  tab = open_sample()
  tab.click("Rooms")
  tab.click("Add a room")
  tab.focus("Room: Room 9")
  for _ in 0..11 { tab.press("down") }
  expect rects(tab)[8] == (0, 11, 3, 14)
  expect tab.is_visible("Show Sliding window: Living room, west wall")
}

test "a room that's drawn over a bedroom's window leaves it behind when it's dragged away" {
  tab = open_sample()
  tab.click("Rooms")
  drag(tab, (10.5, 0.5), (12.5, 1.5))
  tab.reload()
  tab.click("Rooms")
  drag(tab, (11.5, 0.5), (1.5, 0.5))
  expect rects(tab)[8] == (0, 0, 3, 2)
  expect tab.is_visible("Show Sliding window: Bedroom 1, north wall")
}

test "holding Delete removes the room that has the focus, and no other" {
  tab = open_sample()
  tab.focus("Room: Bedroom 1")
  tab.key_down("delete")
  for _ in 0..8 { tab.key_repeat("delete") }
  tab.key_up("delete")
  expect rects(tab).size == 7
}

// The rooms, openings and winds that are left after the steps, on the first sample.
fn left_after(steps: fn(BrowserTab)) -> (Int, Int, Int) {
  tab = open_sample()
  tab.click("Winds and site")
  steps(tab)
  plan = saved_plan(tab)
  tab.close()
  (plan.house.rooms.size, plan.house.openings.size, plan.winds.size)
}

fn hold(tab: BrowserTab, key: Str) {
  tab.key_down(key)
  for _ in 0..3 { tab.key_repeat(key) }
  tab.key_up(key)
}

test "a held key removes no more than one press of it does" {
  set_time_limit(120s)
  (target, key) = each(
    ("Room: Kitchen", "backspace"),
    ("Door: Hall to Bathroom", "delete"),
    ("Remove this wind", "enter"),
  )

  once = left_after(tab => tab.press_in(target, key))
  held = left_after(tab => {
    tab.focus(target)
    hold(tab, key)
  })

  expect once != (8, 16, 3) and held == once
}

test "a double click on a Remove button removes one thing" {
  set_time_limit(120s)
  (chosen, button, left) = each(
    ("Room: Bathroom", "Remove this room", (7, 15, 3)),
    ("Door: Hall to Bathroom", "Remove this opening", (8, 15, 3)),
    ("Storm wind", "Remove this wind", (8, 16, 2)),
  )

  expect left == left_after(tab => {
    tab.press_in(chosen, "enter")
    tab.double_click(button)
  })
}

test "the arrow keys can bring a room into a gap in the middle of the house" {
  set_time_limit(120s)
  tab = open_sample()
  tab.press_in("Room: Hall", "delete")
  tab.click("Rooms")
  tab.click("Add a room")
  tab.type("Depth in metres", "2")
  tab.focus("Room: Room 8")
  for _ in 0..9 { tab.press("right") }
  tab.press("down")
  expect rects(tab)[7] == (9, 6, 12, 8)
}

test "Add a room uses a smaller space if that's all there is" {
  var house = House.empty()
  house.add_room(houses.room(:living, 0, 0, 18, 14))
  tab = open_with(houses.plan_of(house))
  tab.click("Rooms")
  tab.click("Add a room")
  expect rects(tab).get(1) == (18, 0, 20, 2)
}

test "a neighbour's whole side takes over a private mark, and keeps its openings" {
  tab = open_sample()
  tab.press_in("Room: Bedroom 1", "enter")
  tab.click("Remove this room")
  expect saved_plan(tab).house.rooms[0].private_sides == [:right]
  expect tab.is_visible("Living room's east wall is now private.")
  expect tab.is_visible("Show Open doorway: Living room to Hall")
}

test "the notice names each neighbour that takes over a mark, and there's none if nobody does" {
  var plan = Sample.three_bedroom.plan()
  plan.house.set_private(5, :top, true)
  plan.turn_by(90)
  tab = open_with(plan)
  tab.press_in("Room: Kitchen", "delete")
  expect not tab.has_text(css("body"), "now private")
  tab.press_in("Room: Hall", "delete")
  expect tab.is_visible("Bedroom 1's west wall and Bedroom 2's west wall are now private.")
}

test "a typed size that would bring two openings together is refused" {
  tab = open_sample()
  tab.press_in("Room: Living room", "enter")
  tab.type("Width in metres", "1")
  tab.press("enter")
  expect saved_plan(tab) == Sample.three_bedroom.plan() and tab.count(css(".opening")) == 16
  expect tab.is_visible("Two openings would meet.") and tab.value("Width in metres") == "6"
}

test "a drag stops short of a neighbour's window, and an arrow key hops over it" {
  set_time_limit(120s)
  tab = open_sample()
  tab.click("Rooms")
  drag(tab, (0.5, 2.5), (1.5, 3.5))
  tab.click("Louvres")
  press_at(tab, 2.0, 3.5)
  tab.click("Rooms")
  drag(tab, (0.5, 2.5), (1.5, 2.5))
  expect rects(tab)[8] == (1, 2, 3, 4) and tab.count(css(".opening")) == 17
  drag(tab, (1.5, 2.5), (1.5, 3.5))
  expect rects(tab)[8] == (1, 2, 3, 4) and tab.count(css(".opening")) == 17
  tab.press("down")
  expect rects(tab)[8] == (1, 4, 3, 6) and tab.count(css(".opening")) == 17

  window = saved_plan(tab).house.openings[2]
  expect window.edge == houses.upright(3, 4) and window.habit == :kept_shut
}

test "an arrow key that has nowhere to hop to says that two openings would meet" {
  var house = House.empty()
  house.add_room(houses.room(:living, 0, 0, 2, 3))
  house.add_room(houses.room(:bedroom, 2, 1, 4, 3))
  house.add_opening(Opening { edge: houses.upright(2, 0), kind: :window })
  house.add_opening(Opening { edge: houses.upright(2, 1), kind: :vent })
  tab = open_with(houses.plan_of(house))
  tab.click("Rooms")
  tab.press_in("Room: Bedroom", "up")
  expect tab.is_visible("Two openings would meet.") and tab.is_disabled("Undo")
}
