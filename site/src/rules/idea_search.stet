// An idea is one change for the whole house: the extra opening, or the turn, that would raise its
// score most. This finds them by trying each. state/ideas.stet runs it, and views/ideas.stet shows
// them.
import ./airflow
import ./gaps { is_beside_closed_gap }
import ./house { House, Opening }
import ./offers { Job, Wall, job_at, wall_of }
import ./plan { Plan, Turn }
import ./survey { Score, survey }

pub const turn_step = 15

const max_openings_suggested = 3

pub type Change = add(Opening) | turn_to(Turn)

pub data Idea { change: Change, score: Score }

// The ideas that would raise the score, best first. There's at most one for each wall, and one
// turn.
pub fn ideas(plan: Plan) -> List<Idea> {
  claim every idea in result { spares_private_walls(plan.house, idea.change) }
  claim every idea in result {
    if idea.change is :add(opening) { not is_beside_closed_gap(plan.house.rooms, opening.edge) }
  }

  claim every i in 1..result.size { result[i - 1].score.hundredths >= result[i].score.hundredths }

  // Each is on offer, gives the score that it promises, and adds at least a point.
  claim every idea in result {
    is_on_offer(plan, idea.change)
      and try_out(plan, idea.change) == some(idea)
      and idea.score.points() > survey(plan).score(plan).points()
  }

  // No change on offer that would add a point does better than the first idea.
  claim every change: Change {
    if is_on_offer(plan, change)
        and try_out(plan, change) returns some(other)
        and other.score.points() > survey(plan).score(plan).points() {
      result.size > 0 and result[0].score.hundredths >= other.score.hundredths
    }
  }

  now = survey(plan).score(plan).points()
  var found = best_openings(plan)
  if best_turn(plan) is some(turn) { found.push(turn) }

  // One of these does as well as any change, so the best of them does. Saying so keeps the proof
  // quick.
  prove every change: Change {
    if is_on_offer(plan, change) and try_out(plan, change) returns _ {
      any idea in found { is_as_good(plan, idea, change) }
    }
  }

  found.retain(idea => idea.score.points() > now)
  found.sort_by(idea => -idea.score.hundredths)
  found
}

// The idea does at least as well as the change would.
spec fn is_as_good(plan: Plan, idea: Idea?, change: Change) -> Bool {
  if try_out(plan, change) returns some(other) {
    idea is some(it) and it.score.hundredths >= other.score.hundredths
  }
}

// What may be suggested. This is worded apart from the search, so that a slip there can't hide.
spec fn is_on_offer(plan: Plan, change: Change) -> Bool {
  match change {
    :turn_to(turn) => turn != plan.turn and (turn - plan.turn) % 15 == 0
    :add(opening) => offers.is_on_offer(plan, opening)
  }
}

// The change puts no opening in a private wall.
spec fn spares_private_walls(house: House, change: Change) -> Bool {
  if change is :add(opening) { offers.spares_private_walls(house, opening) }
}

// The plan with the change made. It's none if the change no longer fits, as when its wall has been
// marked private since it was suggested.
pub fn with_change(plan: Plan, change: Change) -> Plan? {
  claim if result is not none { spares_private_walls(plan.house, change) }
  claim (result is not none) == match change {
    :add(opening) => plan.house.is_blank(opening.edge) and spares_private_walls(plan.house, change)
    :turn_to(_) => true
  }

  claim if result is some(next) {
    next == Plan {
      ..plan,
      house: next.house,
      turn: if change is :turn_to(turn) { turn } else { plan.turn },
    }
  }

  claim if result is some(next) {
    next.house.rooms == plan.house.rooms
      and next.house.openings == match change {
        :add(opening) => plan.house.openings + [opening]
        :turn_to(_) => plan.house.openings
      }
  }

  var next = copy plan
  match change {
    :add(opening) if plan.house.is_private(opening.edge) => return none
    :add(opening) => next.house.add_opening(opening) catch _ { return none }
    :turn_to(turn) => next.turn = turn
  }

  next
}

fn try_out(plan: Plan, change: Change) -> Idea? {
  claim if result is some(idea) {
    idea.change == change and spares_private_walls(plan.house, change)
  }

  claim if with_change(plan, change) is some(next) {
    result == some(Idea { change, score: survey(next).score(next) })
  } else {
    result is none
  }

  next = try with_change(plan, change)
  Idea { change, score: survey(next).score(next) }
}

// Of turns that do equally well, this gives the smallest.
fn best_turn(plan: Plan) -> Idea? {
  claim if result is some(idea) {
    idea.change is :turn_to(_)
      and is_on_offer(plan, idea.change)
      and try_out(plan, idea.change) == some(idea)
  }

  claim every turn: Turn {
    if is_on_offer(plan, :turn_to(turn)) { is_as_good(plan, result, :turn_to(turn)) }
  }

  turns(plan)
    .filter_map(turn => try_out(plan, :turn_to(turn)))
    .max_by(idea => idea.score.hundredths)
}

// The smallest come first.
fn turns(plan: Plan) -> List<Turn> {
  claim every turn: Turn { result.has(turn) == is_on_offer(plan, :turn_to(turn)) }

  var found = List<Turn>()
  for degrees in turn_step..=180 by turn_step {
    invariant every turn: Turn {
      found.has(turn)
        == (is_on_offer(plan, :turn_to(turn))
          and ((turn - plan.turn).floor_mod(360) < degrees
            or (plan.turn - turn).floor_mod(360) < degrees))
    }

    found.push((plan.turn + degrees).floor_mod(360))
    found.push((plan.turn - degrees).floor_mod(360))
  }

  found
}

fn best_openings(plan: Plan) -> List<Idea> {
  claim every idea in result {
    is_on_offer(plan, idea.change) and try_out(plan, idea.change) == some(idea)
  }

  claim every opening: Opening {
    if is_on_offer(plan, :add(opening)) { is_as_good(plan, result.first(), :add(opening)) }
  }

  places = candidates(plan)
  var tried = places.filter_map(opening => try_out(plan, :add(opening)))
  tried.sort_by(idea => -idea.score.hundredths)
  prove every it in places { try_out(plan, :add(it)) returns _ }
  prove every it in places { is_as_good(plan, tried.first(), :add(it)) }
  prove every opening: Opening {
    if is_on_offer(plan, :add(opening)) { is_as_good(plan, tried.first(), :add(opening)) }
  } by {
    if is_on_offer(plan, :add(opening))
        and places.first_where(it => job_at(plan, it.edge) == job_at(plan, opening.edge))
          is some(twin) {
      same_job_same_score(plan, twin, opening)
    }
  }

  var best = List<Idea>(), walls = Set<Wall>()
  for at, idea in tried {
    invariant if at == 0 {
      best.is_empty() and walls.size == 0
    } else {
      best.first() == tried.first()
    }

    :add(opening) = idea.change else continue
    wall = wall_of(plan.house, opening.edge)
    if best.size < max_openings_suggested and not walls.has(wall) {
      walls.add(wall)
      best.push(idea)
    }
  }

  best
}

// Of the places that do one job, only the one that's nearest the middle is tried.
fn candidates(plan: Plan) -> List<Opening> {
  claim every opening in result { is_on_offer(plan, :add(opening)) }
  claim every opening: Opening {
    if is_on_offer(plan, :add(opening)) {
      any it in result { job_at(plan, it.edge) == job_at(plan, opening.edge) }
    }
  }

  var found = List<Opening>(), seen = Set<Job>()
  openings = offers.openings_on_offer(plan)
  for at, opening in openings {
    invariant every job in seen {
      any it in found { job_at(plan, it.edge) == job }
    }

    invariant every done in openings[..at] { seen.has(job_at(plan, done.edge)) }

    job = job_at(plan, opening.edge)
    if not seen.has(job) {
      seen.add(job)
      found.push(opening)
    }
  }

  found
}

// This is why the search may skip the other places that do a job.
proof fn same_job_same_score(plan: Plan, first: Opening, second: Opening) {
  require is_on_offer(plan, :add(first)) and is_on_offer(plan, :add(second))
  require job_at(plan, first.edge) == job_at(plan, second.edge)
  claim if try_out(plan, :add(first)) returns some(one)
      and try_out(plan, :add(second)) returns some(other) {
    one.score == other.score
  }

  if with_change(plan, :add(first)) is some(one)
      and with_change(plan, :add(second)) is some(other) {
    prove every wind in plan.winds { airflow.are_alike(one, other, wind) }
    if survey(one) returns _ and survey(other) returns _ {
      survey.alike_plans_survey_alike(one, other)
    }
  }
}
