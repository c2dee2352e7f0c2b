import ./house { Opening }
import ./parts
import ./testing/generators { RoomCount, rambling_plan }
import ./testing/houses { plan_of, two_rooms, upright, westerly }

fn figures(change: Change) -> List<(Size, parts.Arrangement, Int, Int)> {
  main_effects(plan_of(two_rooms()), change)
    .map(it => (it.room, it.occasion.arrangement, it.before, it.after))
}

test "the gains that would be felt most come first" {
  vent = Opening { edge: upright(6, 2), kind: :vent }
  expect figures(:add(vent)) == [(1, :night, 0, 54), (0, :night, 0, 40)]
}

test "a room that gains in two winds is named once" {
  plan = Plan { ..plan_of(two_rooms()), winds: [westerly(), westerly()] }
  vent = Opening { edge: upright(6, 2), kind: :vent }
  expect main_effects(plan, :add(vent)).map(it => it.room) == [1, 0]
}

test "a loss is owned up to" { expect figures(:turn_to(90)) == [(0, :day, 70, 0)] }

test "an idea names the greatest gain and the greatest loss in any wind that blows" (
  seed: u64,
  rooms: RoomCount,
) {
  set_time_limit(120s)
  plan = rambling_plan(seed, rooms)
  now = survey(plan)
  for idea in idea_search.ideas(plan) {
    next = idea_search.with_change(plan, idea.change) else panic("an idea fits its plan")
    then = survey(next)

    // What each result adds to the score, or takes from it.
    worths = now.readings.map(it => {
      time = it.occasion.arrangement
      after = then.reading(it.occasion, it.room)
      plan.winds[it.occasion.wind].frequency(time).weight
        * plan.house.rooms[it.room].kind.weight(time)
        * (comfort(after.changes) - comfort(it.changes))
    })

    shown = main_effects(plan, idea.change)
    for it in shown {
      expect it.before == now.reading(it.occasion, it.room).changes
      expect it.after == then.reading(it.occasion, it.room).changes
    }

    named = shown.map(it => it.worth)
    expect named.first() == worths.max()
    expect named.filter(it => it < 0).last() == worths.filter(it => it < 0).min()
  }
}
