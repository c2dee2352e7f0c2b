import ./grid
import ./house { House, Room }
import ./testing/houses { level, lone_bedroom, plan_of, room, upright }

fn all_sets(plan: Plan) -> List<List<Alteration>> {
  sets = Sets(plan)
  sets.starts().flat_map(start => sets.longer(start))
}

test "a wall is used up to three times, from its middle outward" {
  var house = House.empty()
  house.add_room(Room { ..room(:bedroom, 2, 2, 7, 5), private_sides: [:left, :right, :bottom] })
  expect all_sets(plan_of(house)).map(set => set.map(it => it.edge(house)))
    == [[level(4, 2)], [level(4, 2), level(3, 2)], [level(4, 2), level(3, 2), level(5, 2)]]
}

test "each set comes once, and none asks more of a wall or a window than it has" {
  // The window can be swapped once, and the side walls have two blank metres each. Of the 55 ways
  // to pick up to three of five things, that rules out 6 with two swaps, and 2 with three in a
  // side.
  plan = plan_of(lone_bedroom(2, 2))
  found = all_sets(plan)
  expect found.size == 47 and Set.of(found).size == 47
  expect found.all(set => help_alterations.altered(plan, set) is not none)
  expect found.map(set => set.size).is_sorted()
}

test "a wall that's partly sheltered is tried in both parts" {
  var house = House.empty()
  house.add_room(Room { ..room(:bedroom, 6, 2, 9, 7), private_sides: [:top, :right, :bottom] })
  house.add_room(Room { ..room(:laundry, 1, 2, 3, 6), private_sides: grid.Side.all })
  expect all_sets(plan_of(house)).filter(set => set.size == 1).map(set => set[0].edge(house))
    == [upright(6, 4), upright(6, 6)]
}
