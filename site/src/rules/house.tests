import random
import ./testing/generators { RoomCount, rambling_plan }
import ./testing/houses { level, room, two_rooms, upright }

fn edges(house: House) -> List<Edge> { house.openings.map(opening => opening.edge) }

test "a wall knows what it divides and which way it looks" {
  house = two_rooms()
  expect house.spaces_beside(upright(6, 3)) == (:room(0), :room(1))
  expect house.spaces_beside(level(7, 2)) == (:outside, :room(1))
  expect house.facing(upright(2, 2)) == :left and house.facing(level(7, 5)) == :bottom
  expect house.facing(upright(6, 3)) is none and house.facing(upright(4, 3)) is none
  expect house.walls().size == 14 + 12 - 3
}

test "an opening needs a blank metre of wall" {
  var house = two_rooms()
  expect house.add_opening(Opening { edge: upright(4, 3), kind: :vent }) fails :no_wall
  expect house.add_opening(Opening { edge: upright(6, 3), kind: :vent }) fails :taken
  expect house.move_opening(0, upright(9, 3)) fails :taken
  house.move_opening(0, level(3, 2))
  expect edges(house) == [level(3, 2), upright(6, 3), upright(9, 3)]
}

test "rooms may touch but not overlap, and there can be sixteen" {
  var house = two_rooms()
  expect house.add_room(room(:hall, 8, 4, 10, 6)) fails :overlap
  expect house.place_room(1, Rect { left: 5, top: 2, right: 9, bottom: 5 }) fails :overlap
  for x in 0..14 { house.add_room(room(:hall, x, 5, x + 1, 6)) }
  expect house.add_room(room(:hall, 0, 9, 1, 10)) fails :too_many_rooms
}

test "a room takes its openings along when it moves or is resized" {
  var house = two_rooms()
  house.place_room(1, Rect { left: 7, top: 6, right: 10, bottom: 9 })
  expect edges(house) == [upright(2, 3), upright(7, 7), upright(10, 7)]
  house.place_room(1, Rect { left: 7, top: 5, right: 12, bottom: 9 })
  expect edges(house) == [upright(2, 3), upright(7, 7), upright(12, 7)]
}

// A room's rectangle, slid or stretched by up to a metre each way.
fn jostled(edit rng: random.Rng, rect: Rect) -> Rect? {
  (across, down) = (rng.below(3) - 1, rng.below(3) - 1)
  (left, top) = if rng.below(3) == 0 { (0, 0) } else { (across, down) }
  Rect.between(rect.left + left, rect.top + top, rect.right + across, rect.bottom + down)
}

test "an opening in an outside wall stays with its room, however rooms come and go beside it" (
  seed: u64,
  rooms: RoomCount,
) {
  start = rambling_plan(seed, rooms).house
  var house = copy start, rng = random.new(seed)
  for _ in 0..60 {
    before = copy house
    index = rng.below(house.rooms.size)
    if rng.below(8) == 0 {
      (x, y) = (rng.below(grid.grid_width), rng.below(grid.grid_depth))
      house.add_room(room(:hall, x, y, x + 1, y + 1)) catch _ { continue }
    } else {
      rect = jostled(edit rng, house.rooms[index].rect) else continue
      house.place_room(index, rect) catch _ { continue }
    }

    expect house.openings.size == start.openings.size
    for i, opening in start.openings {
      side = start.facing(opening.edge) else continue
      owner = start.rooms.find_where(it => it.rect.side_of(opening.edge) == side)
        else panic("an outside wall has a room")
      edge = house.openings[i].edge
      expect house.rooms[owner].rect.side_of(edge) == side
      expect owner == index or edge == before.openings[i].edge
    }
  }
}

test "a window that's moved into a shared wall belongs to both rooms" {
  var house = two_rooms()
  house.place_room(1, Rect { left: 6, top: 2, right: 10, bottom: 5 })
  house.move_opening(2, upright(6, 4))
  house.place_room(1, Rect { left: 7, top: 2, right: 11, bottom: 5 })
  expect edges(house) == [upright(2, 3), upright(7, 3), upright(7, 4)]
}

test "a house that was saved before owners were noted still opens" {
  saved = `{"rooms":[{"name":"Hall","kind":"hall","rect":{"left":0,"top":0,"right":1,"bottom":1},`
    + `"private_sides":[]}],"openings":[{"edge":{"x":1,"y":0,"is_upright":true},"kind":"vent",`
    + `"screen":"fly","habit":"kept_shut"}]}`
  house = json.try_decode<House>(saved) else panic("it should open")
  expect house.owner_side_of(house.openings[0]) == :right and house.openings[0].habit == :kept_shut
}

test "a noted side is saved under the key that older plans have" {
  var house = two_rooms()
  house.add_room(room(:hall, 9, 2, 10, 5))
  saved = json.encode(house)
  expect saved.contains(`"noted_owner":"right"`) and json.try_decode<House>(saved) == house
}

test "when a shrinking wall would bring two openings together, it's refused" {
  var house = two_rooms()
  house.add_opening(Opening { edge: upright(9, 4), kind: :vent })
  expect house.place_room(1, Rect { left: 6, top: 2, right: 9, bottom: 4 }) fails :openings_meet
  expect house.openings.map(opening => opening.kind) == [:louvres, :door, :window, :vent]
}

test "a removed room leaves only the openings in its neighbour's wall" {
  var house = two_rooms()
  house.remove_room(1)
  expect edges(house) == [upright(2, 3), upright(6, 3)]
}

test "a bedroom's door is shut at night, but its window and an open doorway aren't" {
  house = two_rooms()
  (door, window) = (house.openings[1], house.openings[2])
  expect house.is_open(door, :day) and not house.is_open(door, :night)
  expect house.is_open(window, :night) and house.is_open(Opening { ..door, kind: :doorway }, :night)
  expect house.is_open(Opening { edge: level(3, 2), kind: :door }, :night)
}

test "a bedroom's security door into a closed gap isn't an outside door" {
  var house = houses.lone_bedroom(2, 4)
  house.set_fitting(1, :door, :security)
  for hall in houses.halls_round_window(house) {
    expect house.is_open(house.openings[1], :night)
    house.add_room(hall)
  }

  expect not house.is_open(house.openings[1], :night)
}

test "a grille goes wherever its door goes, and is dropped when that becomes another kind" {
  var house = two_rooms()
  house.set_grille(1, true)
  house.move_opening(1, upright(6, 4))
  house.place_room(1, Rect { left: 7, top: 6, right: 10, bottom: 9 })
  house.set_fitting(1, :door, :fly)
  door = Opening { edge: upright(7, 8), kind: :door, screen: :fly }
  expect house.openings[1] == Opening { ..door, has_grille: true }

  house.set_fitting(1, each(OpeningKind.window, :louvres, :vent, :doorway), :fly)
  house.set_fitting(1, :door, :fly)
  expect house.openings[1] == door
}

test "a saved house may have a grille in a door, and in nothing else" {
  var house = two_rooms()
  house.set_grille(1, true)
  saved = json.encode(house)
  expect json.try_decode<House>(saved) == house
  expect json.try_decode<House>(saved.replace(`"door"`, `"doorway"`)) is none
}

test "a shared wall is private if either room has marked it" {
  var house = two_rooms()
  house.set_private(1, :left, true)
  expect house.walls().filter(edge => house.is_private(edge))
    == [upright(6, 2), upright(6, 3), upright(6, 4)]
}

test "a saved house that breaks the rules isn't loaded" {
  saved = json.encode(two_rooms())
  expect json.try_decode<House>(saved) == two_rooms()
  expect json.try_decode<House>(saved.replace(`"left":6`, `"left":5`)) is none
  expect json.try_decode<House>(saved.replace(`"x":9`, `"x":11`)) is none
}
