// What a change would mean for the people in each room.
import ./idea_search { Change }
import ./plan { Plan }
import ./survey { Occasion, comfort, survey }

// A room's air changes an hour in one wind. `worth` is how much the difference counts in the score,
// and is negative if the room would be worse off.
pub data Effect { room: Size, occasion: Occasion, before: Int, after: Int, worth: Int }

// The greatest gain, the next that's for another room or time, and the greatest loss, if there are
// such. Winds aren't averaged, since a gale would hide what happens in a light breeze.
pub fn main_effects(plan: Plan, change: Change) -> List<Effect> {
  next = idea_search.with_change(plan, change) else return []
  felt = effects(plan, next).sorted_by(effect => -effect.worth)
  var chosen = List<Effect>()
  for effect in felt {
    if effect.worth <= 0 or chosen.size == 2 { break }
    if not chosen.any(it => it.is_for_same_room_and_time(effect)) { chosen.push(effect) }
  }

  if loss_among(felt) is some(worst) { chosen.push(worst) }
  chosen
}

pub fn greatest_loss(plan: Plan, next: Plan) -> Effect? { loss_among(effects(plan, next)) }

fn loss_among(felt: [Effect]) -> Effect? {
  felt.filter(it => it.worth < 0).sorted_by(it => -it.worth).last()
}

fn Effect.is_for_same_room_and_time(self, other: Effect) -> Bool {
  @room == other.room and @occasion.arrangement == other.occasion.arrangement
}

fn effects(plan: Plan, next: Plan) -> List<Effect> {
  then = survey(next)
  survey(plan).readings.map(now => {
    (before, after) = (now.changes, then.reading(now.occasion, now.room).changes)
    worth = now.weight(plan) * (comfort(after) - comfort(before))
    Effect { room: now.room, occasion: now.occasion, before, after, worth }
  })
}
