import ./helpers { plan_of, two_rooms, upright }
import ./house { Opening }

fn figures(change: Change) -> List<(Size, Arrangement, Int, Int)> {
  main_effects(plan_of(two_rooms()), change)
    .map(it => (it.room, it.arrangement, it.before, it.after))
}

test "the gains that would be felt most come first" {
  vent = Opening { edge: upright(6, 2), kind: :vent }
  expect figures(:add(vent)) == [(1, :night, 0, 54), (0, :night, 0, 40)]
}

test "a loss is owned up to" { expect figures(:turn_to(90)) == [(0, :day, 70, 0)] }
