// Three ways to generate a plan: a small one that shrinks well (`Sketch`), one of any shape
// (`rambling_plan`), and one that's full of gaps (`patchwork_plan`).
import random
import ../grid { Rect, Side }
import ../house { House, Opening, Room }
import ../parts { Habit, OpeningKind, RoomKind, Screen }
import ../plan { Plan, Turn }
import ../wind { Compass, Frequency, Shelter, Wind }
import ./houses { plan_of, room, westerly }

pub type Line = Int where 2 <= it <= 5

pub data Sketch {
  columns: (Line, Line, Line),
  rows: (Line, Line),
  kinds: List<RoomKind?>,
  openings: List<(u8, OpeningKind, Screen, Habit)>,
  private_walls: List<(u8, Side)>,
  grilles: List<u8>,
  turn: Turn,
  wind: Wind,
}

// Builds up to six rooms in two rows. Each has a door in its right wall and a window in its top
// and bottom, so that air has somewhere to go, and the sketch's openings replace or add to those.
pub fn Sketch.build(self) -> Plan {
  xs = [0, @columns.0, @columns.0 + @columns.1, @columns.0 + @columns.1 + @columns.2]
  ys = [0, @rows.0, @rows.0 + @rows.1]
  var built = House.empty()
  for i in 0..6 {
    kind = (@kinds.get(i) else some(RoomKind.bedroom)) else continue
    plain = room(kind, xs[i % 3], ys[i / 3], xs[i % 3 + 1], ys[i / 3 + 1])
    private_sides = @private_walls.filter(wall => wall.0 % 6 == i).map(wall => wall.1)
    built.add_room(Room { ..plain, private_sides })
    put(edit built, Opening { edge: plain.rect.edge_at(:right, 0), kind: :door })
    for side in [Side.top, :bottom] {
      put(edit built, Opening { edge: plain.rect.edge_at(side, 0), kind: :window })
    }
  }

  walls = built.walls()
  for (place, kind, screen, habit) in @openings {
    if walls.is_empty() { break }
    put(edit built, Opening { edge: walls[place % walls.size], kind, screen, habit })
  }

  doors = doors_of(built)
  for place in @grilles {
    if not doors.is_empty() { built.set_grille(doors[place % doors.size], true) }
  }

  Plan { ..plan_of(built), turn: @turn, winds: [@wind] }
}

fn put(edit built: House, opening: Opening) {
  if built.opening_at(opening.edge) is some(index) {
    built.set_fitting(index, opening.kind, opening.screen)
    built.set_habit(index, opening.habit)
  } else {
    built.add_opening(opening)
  }
}

pub fn doors_of(built: House) -> List<Int> {
  List.filled_by(built.openings.size, i => i).filter(i => built.openings[i].kind == :door)
}

pub fn without_grilles(take plan: Plan) -> Plan {
  for door in doors_of(plan.house) { plan.house.set_grille(door, false) }

  plan
}

pub type RoomCount = Int where 1 <= it <= house.max_rooms

// A plan of any shape that the page allows, with wings, courtyards and up to six winds. It's drawn
// from a seed, since generated lists are too short to fill sixteen rooms.
pub fn rambling_plan(seed: u64, room_count: RoomCount) -> Plan {
  var rng = random.new(seed), built = House.empty()
  while built.rooms.size < room_count {
    rect = next_rect(edit rng, built) else continue
    if built.rooms.any(it => it.rect.overlaps(rect)) { continue }
    kind = pick(edit rng, RoomKind.all)
    private_sides = Side.all.filter(_ => rng.below(6) == 0)
    built.add_room(Room { name: "Room {built.rooms.size + 1}", kind, rect, private_sides })
  }

  furnished(edit rng, built)
}

// Rooms in a patchwork with some of its pieces left out, which makes gaps of many sizes and shapes.
// Some touch others at a corner, and some are at the edge of the grid.
pub fn patchwork_plan(seed: u64) -> Plan {
  var rng = random.new(seed), built = House.empty()
  (xs, ys) = (seams(edit rng, 5, grid.grid_width), seams(edit rng, 4, grid.grid_depth))
  for i in 0..20 {
    (column, row) = (i % 5, i / 5)
    is_inner = 0 < column < 4 and 0 < row < 3
    if rng.below(if is_inner { 2 } else { 8 }) == 0 or built.rooms.size == house.max_rooms {
      continue
    }

    kind = pick(edit rng, RoomKind.all)
    built.add_room(room(kind, xs[column], ys[row], xs[column + 1], ys[row + 1]))
  }

  furnished(edit rng, built)
}

// The lines between some pieces of 1 to 3 metres, at the start, the middle or the end of the grid.
fn seams(edit rng: random.Rng, pieces: Int, length: Int) -> List<Int> {
  var lines: List<Int> = [0]
  for i in 0..pieces { lines.push(lines[i] + 1 + rng.below(3)) }
  start = (length - lines[pieces]) * rng.below(3) / 2
  lines.map(line => start + line)
}

// Gives the rooms some openings, some winds and a turn, and half the doors a grille.
fn furnished(edit rng: random.Rng, take built: House) -> Plan {
  metres_per_opening = pick(edit rng, [2, 3, 4, 6])
  for edge in built.walls() {
    if rng.below(metres_per_opening) > 0 { continue }
    built.add_opening(Opening {
      edge,
      kind: pick(edit rng, OpeningKind.all),
      screen: pick(edit rng, Screen.all),
      habit: if rng.below(2) == 0 { :left_open } else { pick(edit rng, Habit.all) },
    })
  }

  // Most winds are light, since in a gale every room is breezy and all ideas score alike.
  var winds = List<Wind>()
  for number in 1..=1 + rng.below(plan.max_winds) {
    fastest = pick(edit rng, [8, 20, wind.max_speed])
    winds.push(Wind {
      name: "Wind {number}",
      from: pick(edit rng, Compass.all),
      speed: rng.below(fastest + 1),
      by_day: pick(edit rng, Frequency.all),
      at_night: pick(edit rng, Frequency.all),
    })
  }

  turn = rng.below(24) * 15 + if rng.below(4) == 0 { rng.below(15) } else { 0 }
  shelter = pick(edit rng, Shelter.all)
  for door in doors_of(built) { built.set_grille(door, rng.below(2) == 0) }

  Plan { name: "Rambling", house: built, turn, winds, shelter }
}

// Sixteen rooms in six strong winds, for the page's tests.
pub fn largest_plan() -> Plan {
  winds = Compass.all[..6].map(from => Wind { ..westerly(), name: from.label, from, speed: 40 })
  Plan { ..rambling_plan(4, 16), winds }
}

// A room usually touches an earlier one, and now and then starts a new wing anywhere on the grid.
fn next_rect(edit rng: random.Rng, built: House) -> Rect? {
  (width, depth) = (1 + rng.below(5), 1 + rng.below(5))
  var left = rng.below(grid.grid_width), top = rng.below(grid.grid_depth)
  if not built.rooms.is_empty() and rng.below(6) > 0 {
    beside = pick(edit rng, built.rooms).rect
    across = beside.left - width + 1 + rng.below(beside.width() + width - 1)
    down = beside.top - depth + 1 + rng.below(beside.depth() + depth - 1)
    (left, top) = match pick(edit rng, Side.all) {
      :top => (across, beside.top - depth)
      :bottom => (across, beside.bottom)
      :left => (beside.left - width, down)
      :right => (beside.right, down)
    }
  }

  Rect.between(left, top, left + width, top + depth)
}

fn pick<T: Copy>(edit rng: random.Rng, choices: [T]) -> T { choices[rng.below(choices.size)] }
