import ./parts { Habit, Screen }
import ./testing/generators { patchwork_plan }
import ./testing/houses { level, lone_bedroom, plan_of, room, two_rooms, upright }
import ./testing/models

fn swaps(house: House) -> List<Alteration> { choices(plan_of(house)).filter(it => it is :swap(_)) }

test "a swapped window keeps its screen and habit, and nothing else changes" {
  (screen, habit) = (Screen.all[each(0..3)], each(Habit.left_open, :day_only, :night_only))
  var plan = plan_of(two_rooms())
  plan.house.set_fitting(2, :window, screen)
  plan.house.set_habit(2, habit)
  expect swaps(plan.house) == [:swap(2)]

  next = altered(plan, [:swap(2)]) else panic("it should fit")
  expect next.house.openings
    == plan.house.openings[..2] + [Opening { edge: upright(9, 3), kind: :louvres, screen, habit }]
  expect next.house.rooms == plan.house.rooms and Plan { ..next, house: plan.house } == plan
}

test "a window isn't swapped if it's kept shut, private, indoors or facing a closed gap" {
  var house = lone_bedroom(2, 4)
  expect swaps(house) == [:swap(1)]
  match each("shut", "private", "indoors", "gap") {
    "shut" => house.set_habit(1, :kept_shut)
    "private" => house.set_private(0, :right, true)
    "indoors" => house.add_room(room(:hall, 5, 5, 6, 6))
    else => for hall in houses.halls_round_window(house) { house.add_room(hall) }
  }

  expect swaps(house).is_empty() and altered(plan_of(house), [:swap(1)]) is none
}

test "several openings may go in one wall, but not in one place or in a private wall" {
  var plan = plan_of(two_rooms())
  louvres = [6, 7].map(x => Alteration.add(Opening { edge: level(x, 2), kind: :louvres }))
  expect altered(plan, louvres)?.house.openings.size == 5
  expect altered(plan, [louvres[0], louvres[0]]) is none
  plan.house.set_private(1, :top, true)
  expect altered(plan, [:swap(2), louvres[0]]) is none
}

test "the choices are just those that README.md allows, once each" (seed: u64) {
  set_time_limit(120s)
  plan = patchwork_plan(seed)
  (found, expected) = (choices(plan), models.every_alteration(plan))
  expect found.size == expected.size and expected.all(it => found.has(it))
}
