// A room's help is the few alterations that would best get that one room out of being stuffy. This
// finds it by trying each set. state/help.stet runs it, and views/room_help.stet shows it.
import ./help_alterations { Alteration, altered, are_on_offer, respects_the_family }
import ./help_sets { Sets, goes_on_from, have_same_roles, is_in_order }
import ./offers
import ./parts { Arrangement }
import ./plan { Plan }
import ./survey { Occasion, Reading, Survey, stuffy_below, survey }

// A room that wants air, by day or at night.
pub data Need { room: Size, arrangement: Arrangement }

// The room's results at that time, in each wind that counts.
pub fn Need.readings(self, plan: Plan, results: Survey) -> List<Reading> {
  results.readings.filter(it => {
    it.room == @room and it.occasion.arrangement == @arrangement and counts(plan, it.occasion)
  })
}

// The winds that count, and that the room is stuffy in. It's offered help if there are any.
pub fn Need.stuffy_occasions(self, plan: Plan, results: Survey) -> List<Occasion> {
  claim every occasion: Occasion {
    result.has(occasion)
      == (occasion.arrangement == @arrangement
        and share(plan, occasion) > 0
        and results.is_stuffy(occasion, @room))
  }

  @readings(plan, results).filter(it => it.changes < stuffy_below).map(it => it.occasion)
}

fn counts(plan: Plan, occasion: Occasion) -> Bool { time_in(plan, occasion) > 0 }

fn time_in(plan: Plan, occasion: Occasion) -> Int {
  plan.winds[occasion.wind].frequency(occasion.arrangement).weight
}

// `after` has the results once the alterations are made, and `time_gained` adds up the winds in
// which the room then comes out of being stuffy.
pub data Help { alterations: List<Alteration>, after: Survey, time_gained: Int }

// It's none if no allowed set would help.
pub fn best_help(plan: Plan, need: Need) -> Help? {
  require need.room < plan.house.rooms.size
  spec before = survey(plan)

  // It's allowed, it spares what the family said, and it gives the results that it promises.
  claim if result is some(help) {
    is_allowed(plan, help.alterations)
      and altered(plan, help.alterations) is some(next)
      and respects_the_family(plan.house, next.house)
      and help.after == survey(next)
  }

  // It makes no room stuffy, and brings this one out in at least one wind.
  claim if result is some(help) {
    no_room_pays(plan, before, help.after) and time_gained(plan, need, before, help.after) > 0
  }

  // No allowed set beats it, and there's one if any set would do.
  claim every set: List<Alteration> {
    if is_allowed(plan, set) and is_in_order(plan, set) {
      is_as_good(plan, need, before, result, set)
    }
  }

  now = survey(plan)
  search = Search { plan, need, now, stuffy: need.stuffy_occasions(plan, now) }
  sets = Sets(plan)
  starts = sets.starts()
  var best: Help? = none
  for at, start in starts {
    invariant search.is_sound(best)
    invariant every set: List<Alteration> {
      if any done in starts[..at] { goes_on_from(plan, done, set) } {
        is_as_good(plan, need, before, best, set)
      }
    }

    best = search.best_of(sets.longer(start), best)
  }

  prove every set: List<Alteration> {
    if is_allowed(plan, set) and is_in_order(plan, set) {
      any start in starts { goes_on_from(plan, start, set) }
    }
  } by {
    if is_allowed(plan, set) and is_in_order(plan, set) {
      spec most = set[..set.size - 1]
      prove are_on_offer(plan, most) and is_in_order(plan, most)
      prove any start in starts { have_same_roles(plan, most, start) }
    }
  }

  best
}

// The rules that follow are worded apart from the search, so that a slip there can't hide.
spec fn is_allowed(plan: Plan, set: [Alteration]) -> Bool {
  1 <= set.size <= 3 and are_on_offer(plan, set)
}

spec fn no_room_pays(plan: Plan, before: Survey, after: Survey) -> Bool {
  every was in before.readings {
    every it in after.readings {
      if it.occasion == was.occasion and it.room == was.room and share(plan, was.occasion) > 0 {
        was.changes < 10 or it.changes >= 10
      }
    }
  }
}

spec fn time_gained(plan: Plan, need: Need, before: Survey, after: Survey) -> Int {
  before.readings.sum(was => {
    comes_out = was.room == need.room
      and was.occasion.arrangement == need.arrangement
      and was.changes < 10
      and not after.is_stuffy(was.occasion, was.room)
    if comes_out { share(plan, was.occasion) } else { 0 }
  })
}

spec fn share(plan: Plan, occasion: Occasion) -> Int {
  wind = plan.winds.get(occasion.wind) else return 0
  match if occasion.arrangement == :day { wind.by_day } else { wind.at_night } {
    :mostly => 6
    :often => 3
    :now_and_then => 1
    :not_at_all => 0
  }
}

// If the set would help and no room would pay, the help does at least as well.
spec fn is_as_good(plan: Plan, need: Need, before: Survey, help: Help?, set: [Alteration]) -> Bool {
  if altered(plan, set) returns some(next)
      and survey(next) returns after
      and no_room_pays(plan, before, after)
      and time_gained(plan, need, before, after) > 0 {
    help is some(it)
      and rank(plan, need, before, it.alterations, it.after) >= rank(plan, need, before, set, after)
  }
}

// The most time, then the fewest changes, then the fewest new openings, and then the highest score.
spec fn rank(
  plan: Plan,
  need: Need,
  before: Survey,
  set: [Alteration],
  after: Survey,
) -> (Int, Int, Int, Int) {
  (
    time_gained(plan, need, before, after),
    -set.size,
    -set.count(it => it is :add(_)),
    after.earned(plan),
  )
}

// What's known before any set is tried. Each set that's tried stands for its twins, which have the
// same roles.
type Search { plan: Plan, need: Need, now: Survey, stuffy: List<Occasion> }
  claim @need.room < @plan.house.rooms.size
  claim every it in @now.readings { it.occasion.wind < @plan.winds.size }
  claim every it in @stuffy { it.wind < @plan.winds.size }
  claim every after: Survey {
    gain(@plan, @need.room, @stuffy, after) == time_gained(@plan, @need, @now, after)
  }

spec fn gain(plan: Plan, room: Size, occasions: [Occasion], after: Survey) -> Int {
  occasions.sum(it => if after.is_stuffy(it, room) { 0 } else { share(plan, it) })
}

// The help, if there is any, keeps every rule, though it may not be the best.
spec fn Search.is_sound(self, help: Help?) -> Bool {
  it = help else return true
  is_allowed(@plan, it.alterations)
    and altered(@plan, it.alterations) is some(next)
    and it.after == survey(next)
    and no_room_pays(@plan, @now, it.after)
    and it.time_gained == time_gained(@plan, @need, @now, it.after)
    and it.time_gained > 0
}

// The best of these sets and an earlier answer.
fn Search.best_of(self, sets: [List<Alteration>], take earlier: Help?) -> Help? {
  proved require @is_sound(earlier) and every set in sets { is_allowed(@plan, set) }
  claim @is_sound(result)
  claim every set: List<Alteration> {
    if @is_as_good(old earlier, set) or any twin in sets { @are_twins(set, twin) } {
      @is_as_good(result, set)
    }
  }

  var best = earlier
  for at, twin in sets {
    // The best so far keeps every rule, and nothing that's been tried beats it.
    invariant @is_sound(best)
    invariant every set: List<Alteration> {
      if @is_as_good(old earlier, set) or any done in sets[..at] { @are_twins(set, done) } {
        @is_as_good(best, set)
      }
    }

    if not @could_match(twin, best) { continue }
    found = @try_out(twin) else continue
    if best is some(rival) and not found.beats(rival, @plan) { continue }
    best = found
  }

  best
}

spec fn Search.is_as_good(self, help: Help?, set: [Alteration]) -> Bool {
  is_as_good(@plan, @need, @now, help, set)
}

spec fn Search.are_twins(self, set: [Alteration], twin: [Alteration]) -> Bool {
  are_on_offer(@plan, set) and have_same_roles(@plan, set, twin)
}

// It's none if the set wouldn't help, or if a room would pay for it.
fn Search.try_out(self, twin: [Alteration]) -> Help? {
  proved require is_allowed(@plan, twin)
  claim @is_sound(result)
  claim every set: List<Alteration> {
    if @are_twins(set, twin) { @is_as_good(result, set) }
  }

  next = try altered(@plan, twin)
  after = survey(next)
  prove every set: List<Alteration> {
    if @are_twins(set, twin)
        and altered(@plan, set) returns some(other)
        and survey(other) returns results {
      results == after and work_of(set) == work_of(twin)
    }
  } by {
    if @are_twins(set, twin)
        and altered(@plan, set) returns some(other)
        and survey(other) returns _ {
      help_sets.same_roles_are_alike(@plan, set, twin, other, next)
      help_sets.same_roles_cut_alike(@plan, set, twin)
      survey.alike_plans_survey_alike(other, next)
    }
  }

  is_paid_for = @now.readings.any(it => {
    counts(@plan, it.occasion)
      and it.changes >= stuffy_below
      and after.is_stuffy(it.occasion, it.room)
  })

  gained = @stuffy.sum(it => if after.is_stuffy(it, @need.room) { 0 } else { time_in(@plan, it) })
  if is_paid_for or gained == 0 { return none }
  Help { alterations: twin, after, time_gained: gained }
}

// It's false if the set can't gain the time that it would need to do as well as the best so far.
fn Search.could_match(self, twin: [Alteration], best: Help?) -> Bool {
  proved require is_allowed(@plan, twin) and @is_sound(best)
  claim every set: List<Alteration> {
    if not result and @are_twins(set, twin) { @is_as_good(best, set) }
  }

  needed = match best {
    none => 1
    some(it) => it.time_gained + if work_of(twin) > work_of(it.alterations) { 1 } else { 0 }
  }

  prove every set: List<Alteration> {
    if @are_twins(set, twin) { work_of(set) == work_of(twin) }
  }

  @could_gain(twin, needed)
}

// Most sets can be dropped after a wind or two, once there's too little time in the rest.
fn Search.could_gain(self, twin: [Alteration], needed: Int) -> Bool {
  proved require are_on_offer(@plan, twin)
  claim every set: List<Alteration> {
    if not result
        and @are_twins(set, twin)
        and altered(@plan, set) returns some(other)
        and survey(other) returns after {
      time_gained(@plan, @need, @now, after) < needed
    }
  }

  var within_reach = @stuffy.sum(it => time_in(@plan, it))
  if within_reach < needed { return false }
  next = altered(@plan, twin) else return false
  prove every set: List<Alteration> {
    if @are_twins(set, twin) and altered(@plan, set) returns some(other) {
      survey.are_alike(next, other)
    }
  } by {
    if @are_twins(set, twin) and altered(@plan, set) returns some(other) {
      help_sets.same_roles_are_alike(@plan, twin, set, next, other)
    }
  }

  for at, occasion in @stuffy {
    invariant every other: Plan {
      if survey.are_alike(next, other) and survey(other) returns after {
        gain(@plan, @need.room, @stuffy[..at], after) + @stuffy[at..].sum(it => time_in(@plan, it))
          <= within_reach
      }
    }

    if within_reach < needed { return false }
    if survey.is_stuffy_in(next, occasion, @need.room) { within_reach -= time_in(@plan, occasion) }
  }

  within_reach >= needed
}

fn Help.beats(self, other: Help, plan: Plan) -> Bool {
  if @time_gained != other.time_gained { return @time_gained > other.time_gained }
  (work, other_work) = (work_of(@alterations), work_of(other.alterations))
  if work != other_work { return work < other_work }
  (earned, other_earned) = (@after.earned(plan), other.after.earned(plan))
  if earned != other_earned { return earned > other_earned }
  @distance_from_middles(plan) < other.distance_from_middles(plan)
}

// The number of changes, and how many of them cut a wall.
fn work_of(set: [Alteration]) -> (Size, Size) { (set.size, set.count(it => it is :add(_))) }

fn Help.distance_from_middles(self, plan: Plan) -> Int {
  @alterations.sum(it => {
    if it is :add(opening) { offers.distance_from_middle(plan.house, opening.edge) } else { 0 }
  })
}
