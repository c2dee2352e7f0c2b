// What a change would mean for the people in each room.
import ./advice { Change }
import ./parts { Arrangement }
import ./plan { Plan }
import ./survey { comfort, survey }

// A room's air changes an hour, averaged over the winds. `worth` is how much the difference would
// be felt, and is negative if the room would be worse off.
pub data Effect { room: Size, arrangement: Arrangement, before: Int, after: Int, worth: Int }

// The two greatest gains, and then the greatest loss if there is one.
pub fn main_effects(plan: Plan, change: Change) -> List<Effect> {
  next = advice.with_change(plan, change) else return []
  felt = effects(plan, next).sorted_by(effect => -effect.worth)
  var chosen = felt.filter(effect => effect.worth > 0)
  chosen.truncate(2)
  if felt.last() is some(worst) and worst.worth < 0 { chosen.push(worst) }
  chosen
}

fn effects(plan: Plan, next: Plan) -> List<Effect> {
  (now, then) = (survey(plan), survey(next))
  var found = List<Effect>()
  for index, room in plan.house.rooms {
    for arrangement in Arrangement.all {
      before = now.average(plan, index, arrangement) else continue
      after = then.average(next, index, arrangement) else continue
      worth = room.kind.weight(arrangement) * (comfort(after) - comfort(before))
      found.push(Effect { room: index, arrangement, before, after, worth })
    }
  }

  found
}
