import ./grid { Rect }
import ./house { Opening }
import ./testing/generators { RoomCount, rambling_plan }
import ./testing/houses {
  first_room_changes, level, lone_bedroom, plan_of, room, two_rooms, upright, westerly,
}

test "turning the house turns its walls into the wind" {
  var plan = plan_of(two_rooms())
  expect plan.pressure_at(upright(2, 3), :west) == wind.pressure_coefficient(0)
  expect plan.pressure_at(upright(9, 3), :west) == wind.pressure_coefficient(180)
  expect plan.pressure_at(upright(6, 3), :west) is none

  // A quarter turn to the left brings the top wall round to the west.
  plan.turn_by(-90)
  expect plan.turn == 270 and plan.outlook(:top) == :west and plan.outlook(:left) == :south
  expect plan.pressure_at(level(3, 2), :west) == wind.pressure_coefficient(0)
  expect plan.pressure_at(upright(2, 3), :west) == wind.pressure_coefficient(90)
}

test "a wall behind another part of the house is in its lee" {
  var plan = plan_of(two_rooms())
  plan.house.add_room(room(:laundry, 11, 3, 13, 8))
  expect plan.pressure_at(upright(11, 4), :west) == wind.pressure_coefficient(180)
  expect plan.pressure_at(upright(11, 5), :west) == wind.pressure_coefficient(0)
}

test "a wing in the far corner of the grid gives shelter if it's long enough" {
  // The laundry is 21 metres upwind.
  var plan = Plan { ..plan_of(House.empty()), turn: 15 }
  plan.house.add_room(room(:bedroom, 19, 12, 20, 13))
  expect plan.pressure_at(upright(19, 12), :north_west) == wind.pressure_coefficient(30)
  plan.house.add_room(room(:laundry, 0, 1, 1, 3))
  expect plan.pressure_at(upright(19, 12), :north_west) == wind.pressure_coefficient(30)
  plan.house.place_room(1, Rect { left: 0, top: 1, right: 1, bottom: 9 })
  expect plan.pressure_at(upright(19, 12), :north_west) == wind.pressure_coefficient(180)
}

test "a shed only stops the air when it's nearer than three times its longer side" {
  (depth, between, changes) = each((1, 15, 97), (1, 3, 97), (1, 2, 0), (4, 12, 97), (4, 11, 0))
  var house = lone_bedroom(16, 5)
  house.add_room(room(:laundry, 15 - between, 6, 16 - between, 6 + depth))
  expect first_room_changes(plan_of(house)) == [changes, changes]
}

test "the shed's reach is the same in a wind from any side" {
  (between, changes) = each((3, 97), (2, 0))
  (from, louvres, window, x, y) = each(
    (Compass.north, level(9, 5), level(9, 8), 9, 4 - between),
    (Compass.east, upright(11, 6), upright(8, 6), 11 + between, 6),
    (Compass.south, level(9, 8), level(9, 5), 9, 8 + between),
  )

  var house = House.empty()
  house.add_room(room(:bedroom, 8, 5, 11, 8))
  house.add_room(room(:laundry, x, y, x + 1, y + 1))
  house.add_opening(Opening { edge: louvres, kind: :louvres })
  house.add_opening(Opening { edge: window, kind: :window })
  plan = Plan { ..plan_of(house), winds: [Wind { ..westerly(), from }] }
  expect first_room_changes(plan) == [changes, changes]
}

test "a shed that's exactly at its limit on a slant gives no shelter" {
  // The line slants by 30°, so it meets the shed's wall, 1.5 m to one side, after just 3 m.
  (turn, y) = each((330, 4), (30, 8))
  var plan = Plan { ..plan_of(lone_bedroom(8, 5)), turn }
  plan.house.add_room(room(:laundry, 5, y, 6, y + 1))
  expect plan.pressure_at(upright(8, 6), :west) == wind.pressure_coefficient(30)
}

test "a long room gives shelter from behind a shed that doesn't" {
  var house = lone_bedroom(16, 5)
  house.add_room(room(:laundry, 10, 6, 11, 7))
  house.add_room(room(:hall, 2, 6, 7, 7))
  expect first_room_changes(plan_of(house)) == [0, 0]
}

// How far a line goes, from the middle of the edge toward the bearing, before it crosses each of
// this room's walls. That's rounded to a thousandth of a millimetre, so that a tie is a tie.
fn metres_to_walls(rect: Rect, edge: Edge, bearing: Int) -> List<F64> {
  angle = F64(bearing).to_radians()
  (east, south) = (angle.sin(), -angle.cos())
  x = F64(edge.x) + if edge.is_upright { 0.0 } else { 0.5 }
  y = F64(edge.y) + if edge.is_upright { 0.5 } else { 0.0 }
  to_upright = [rect.left, rect.right]
    .map(line => (F64(line) - x) / east)
    .filter(metres => F64(rect.top) < y + south * metres < F64(rect.bottom))
  to_level = [rect.top, rect.bottom]
    .map(line => (F64(line) - y) / south)
    .filter(metres => F64(rect.left) < x + east * metres < F64(rect.right))
  (to_upright + to_level).map(metres => metres.round_to(6))
}

test "a wall that faces the wind is sheltered just when a room upwind of it is near for its size" (
  seed: u64,
  rooms: RoomCount,
  from: Compass,
) {
  plan = rambling_plan(seed, rooms)
  bearing = from.bearing - plan.turn
  for edge in plan.house.walls() {
    sides = plan.house.rooms.filter_map(it => it.rect.side_of(edge))
    found = plan.pressure_at(edge, from)
    [side] = sides else {
      expect found is none
      continue
    }

    (exposed, sheltered) =
      (wind.pressure_coefficient(bearing - side.bearing), wind.pressure_coefficient(180))
    is_covered = plan.house.rooms.any(it => {
      reach = 3.0 * F64(max(it.rect.right - it.rect.left, it.rect.bottom - it.rect.top))
      metres_to_walls(it.rect, edge, bearing).any(metres => 0.0 < metres < reach)
    })

    expect found == if exposed > 0.0 and is_covered { sheltered } else { exposed }
  }
}

test "any plan reads back as it was saved, with its habits and private walls" (
  seed: u64,
  rooms: RoomCount,
) {
  plan = rambling_plan(seed, rooms)
  expect Plan.read(json.encode(plan)) == plan
}

test "a plan that the first version of the page saved still opens" {
  saved = `{"name":"Lot 12","house":{"rooms":[{"name":"Hall","kind":"hall","rect":{"left":0,`
    + `"top":0,"right":1,"bottom":1},"private_sides":[]}],"openings":[{"edge":{"x":1,"y":0,`
    + `"is_upright":true},"kind":"vent","screen":"bare","habit":"left_open"}]},"turn":0,"winds":[`
    + `{"name":"","from":"west","speed":18,"by_day":"often","at_night":"often"}],`
    + `"shelter":"scattered"}`
  plan = Plan.read(saved) else panic("it should open")
  expect json.encode(plan) == saved.replace(`"left_open"`, `"left_open","has_grille":false`)
}

test "whichever key is misspelt or made null, the plan is refused, unless it's a grille's" (
  seed: u64,
) {
  set_time_limit(120s)
  plan = rambling_plan(seed, 3)
  pieces = json.encode(plan).split_text(`":`).list()
  var index = 0
  for at in 1..pieces.size {
    // Older plans have no such key, so without it that opening has no grille.
    var expected: Plan? = none
    if pieces[at - 1].ends_with("has_grille") {
      var next = copy plan
      if plan.house.openings[index].has_grille { next.house.set_grille(index, false) }
      expected = next
      index += 1
    }

    for slip in [`x":`, `":null,"was":`] {
      damaged = pieces[..at].join(`":`) + slip + pieces[at..].join(`":`)
      expect Plan.read(damaged) == expected
    }
  }
}

test "even an empty site has to have its lists of rooms and openings" {
  saved = json.encode(plan_of(House.empty()))
  expect Plan.read(saved) == plan_of(House.empty())
  expect Plan.read(saved.replace(each("rooms", "openings"), "other")) is none
}
