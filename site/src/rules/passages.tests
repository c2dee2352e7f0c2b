import ./parts { Habit }
import ./testing/houses { halls_round_window, lone_bedroom }

test "a bedroom's door gives one reason at each time, and a closed gap is told even if it's shut" {
  (habit, has_grille, outdoors, into_gap) = each(
    (Habit.left_open, false, "open, shut_for_now", "closed_gap, shut_for_now"),
    (Habit.left_open, true, "open, grille", "closed_gap, closed_gap"),
    (Habit.night_only, false, "shut_for_now, shut_for_now", "shut_for_now, shut_for_now"),
    (Habit.night_only, true, "grille, grille", "closed_gap, closed_gap"),
    (Habit.kept_shut, false, "kept_shut, kept_shut", "kept_shut, kept_shut"),
    (Habit.kept_shut, true, "kept_shut, kept_shut", "kept_shut, kept_shut"),
  )

  var house = lone_bedroom(2, 4)
  door = Opening { edge: house.openings[1].edge, kind: :door, habit, has_grille }
  expect Arrangement.all.map(it => passage(house, door, it).name).join(", ") == outdoors
  expect Arrangement.all.all(it => passage_to_tell(house, door, it) == passage(house, door, it))

  for hall in halls_round_window(house) { house.add_room(hall) }
  expect Arrangement.all.map(it => passage(house, door, it).name).join(", ") == into_gap
  expect Arrangement.all.all(it => passage_to_tell(house, door, it) == :closed_gap)
}
