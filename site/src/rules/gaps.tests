import ./house { House }
import ./testing/generators { patchwork_plan }
import ./testing/houses { room }
import ./testing/models { closed_ground }

// Each # is a room of one square metre. The picture's top left corner is the grid's.
fn closed_in(picture: [Str]) -> Int {
  var built = House.empty()
  for y, line in picture {
    for x in 0..line.size {
      if line[x] == '#' { built.add_room(room(:hall, x, y, x + 1, y + 1)) }
    }
  }

  closed_squares(built.rooms).size
}

test "a gap is closed if it's enclosed and under nine square metres" {
  expect closed_in([".####.", "#....#", "#....#", ".####."]) == 8
  expect closed_in([".###.", "#...#", "#...#", "#...#", ".###."]) == 0
  expect closed_in([".##.", "#...", ".##."]) == 0
}

test "ground that only touches at a corner isn't joined" {
  expect closed_in([".##....", "#..#...", "#..###.", ".##...#", "..#...#", "...###."]) == 4 + 6
}

test "the grid's edge encloses nothing" {
  expect closed_in([".#", "##"]) == 0 and closed_in(["#.#", "###"]) == 0
}

test "the closed squares are those that labelling the whole grid finds" (seed: u64) {
  built = patchwork_plan(seed).house
  expect Set.of(closed_squares(built.rooms).map(it => (it.x, it.y))) == closed_ground(built)
}
