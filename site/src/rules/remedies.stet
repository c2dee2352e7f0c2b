// Finds the few changes that would best get one room out of being stuffy, by trying each set.
import ./advice
import ./alterations { Alteration, altered }
import ./parts { Arrangement }
import ./plan { Plan }
import ./sets { Sets }
import ./survey { Occasion, Reading, Survey, stuffy_below, survey }

// A room that wants air, by day or at night.
pub data Need { room: Size, arrangement: Arrangement }

// The room's results at that time, in each wind that counts.
pub fn Need.readings(self, plan: Plan, results: Survey) -> List<Reading> {
  results.readings.filter(it => {
    it.room == @room and it.occasion.arrangement == @arrangement and counts(plan, it.occasion)
  })
}

// The winds that count, and that the room is stuffy in. It's offered help if there are any.
pub fn Need.stuffy_occasions(self, plan: Plan, results: Survey) -> List<Occasion> {
  @readings(plan, results).filter(it => it.changes < stuffy_below).map(it => it.occasion)
}

fn counts(plan: Plan, occasion: Occasion) -> Bool { time_in(plan, occasion) > 0 }

fn time_in(plan: Plan, occasion: Occasion) -> Int {
  plan.winds[occasion.wind].frequency(occasion.arrangement).weight
}

// `after` has the results once the alterations are made, and `time_gained` adds up the winds in
// which the room then comes out of being stuffy.
pub data Remedy { alterations: List<Alteration>, after: Survey, time_gained: Int }

// What's known before any set is tried.
data Search { plan: Plan, room: Size, now: Survey, stuffy: List<Occasion> }

// It's none if no allowed set would help.
pub fn best_remedy(plan: Plan, need: Need) -> Remedy? {
  now = survey(plan)
  search = Search { plan, room: need.room, now, stuffy: need.stuffy_occasions(plan, now) }
  sets = Sets(plan)
  var best: Remedy? = none
  for start in sets.starts() {
    for set in sets.longer(start) {
      if not search.could_match(set, best) { continue }
      found = search.try_out(set) else continue
      if best is some(rival) and not found.beats(rival, plan) { continue }
      best = found
    }
  }

  best
}

// It's none if the set wouldn't help, or if a room would pay for it.
fn Search.try_out(self, set: [Alteration]) -> Remedy? {
  after = survey(try altered(@plan, set))
  for it in @now.readings {
    if counts(@plan, it.occasion)
        and it.changes >= stuffy_below
        and after.reading(it.occasion, it.room).changes < stuffy_below {
      return none
    }
  }

  time_gained = @stuffy.sum(it => {
    if after.reading(it, @room).changes < stuffy_below { 0 } else { time_in(@plan, it) }
  })

  if time_gained == 0 { none } else { Remedy { alterations: set, after, time_gained } }
}

// Most sets can be dropped after a wind or two, once they can't gain enough time in the rest.
fn Search.could_match(self, set: [Alteration], best: Remedy?) -> Bool {
  needed = match best {
    none => 1
    some(it) => it.time_gained + if work_of(set) > work_of(it.alterations) { 1 } else { 0 }
  }

  var within_reach = @stuffy.sum(it => time_in(@plan, it))
  if within_reach < needed { return false }
  next = altered(@plan, set) else return false
  for occasion in @stuffy {
    if survey.read_rooms(next, occasion)[@room].changes < stuffy_below {
      within_reach -= time_in(@plan, occasion)
      if within_reach < needed { return false }
    }
  }

  true
}

fn Remedy.beats(self, other: Remedy, plan: Plan) -> Bool {
  if @time_gained != other.time_gained { return @time_gained > other.time_gained }
  (work, other_work) = (work_of(@alterations), work_of(other.alterations))
  if work != other_work { return work < other_work }
  (earned, other_earned) = (@after.earned(plan), other.after.earned(plan))
  if earned != other_earned { return earned > other_earned }
  @distance_from_middles(plan) < other.distance_from_middles(plan)
}

// The number of changes, and how many of them cut a wall.
fn work_of(set: [Alteration]) -> (Size, Size) { (set.size, set.count(it => it is :add(_))) }

fn Remedy.distance_from_middles(self, plan: Plan) -> Int {
  @alterations.sum(it => {
    if it is :add(opening) { advice.distance_from_middle(plan.house, opening.edge) } else { 0 }
  })
}
