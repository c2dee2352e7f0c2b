// Finds the extra opening, or the turn of the house, that would help most, by trying each of them.
import ./airflow
import ./gaps { is_beside_closed_gap }
import ./grid { Edge }
import ./house { House, Opening, Space }
import ./plan { Plan, Turn }
import ./survey { Score, survey }

pub const turn_step = 15

const max_openings_suggested = 3

pub type Change = add(Opening) | turn_to(Turn)

pub data Idea { change: Change, score: Score }

// The ideas that would raise the score, best first. There's at most one for each wall, and one
// turn.
pub fn ideas(plan: Plan) -> List<Idea> {
  claim every idea in result { spares_private_walls(plan.house, idea.change) }
  claim every idea in result {
    if idea.change is :add(opening) { not is_beside_closed_gap(plan.house.rooms, opening.edge) }
  }

  claim every i in 1..result.size { result[i - 1].score.hundredths >= result[i].score.hundredths }

  // Each is on offer, gives the score that it promises, and adds at least a point.
  claim every idea in result {
    is_on_offer(plan, idea.change)
      and try_out(plan, idea.change) == some(idea)
      and idea.score.points() > survey(plan).score(plan).points()
  }

  // No change on offer that would add a point does better than the first idea.
  claim every change: Change {
    if is_on_offer(plan, change)
        and try_out(plan, change) returns some(other)
        and other.score.points() > survey(plan).score(plan).points() {
      result.size > 0 and result[0].score.hundredths >= other.score.hundredths
    }
  }

  now = survey(plan).score(plan).points()
  var found = best_openings(plan)
  if best_turn(plan) is some(turn) { found.push(turn) }

  // One of these does as well as any change, so the best of them does. Saying so keeps the proof
  // quick.
  prove every change: Change {
    if is_on_offer(plan, change) and try_out(plan, change) returns _ {
      any idea in found { is_as_good(plan, idea, change) }
    }
  }

  found.retain(idea => idea.score.points() > now)
  found.sort_by(idea => -idea.score.hundredths)
  found
}

// The idea does at least as well as the change would.
spec fn is_as_good(plan: Plan, idea: Idea?, change: Change) -> Bool {
  if try_out(plan, change) returns some(other) {
    idea is some(it) and it.score.hundredths >= other.score.hundredths
  }
}

// What may be suggested. This is worded apart from the search, so that a slip there can't hide.
pub spec fn is_on_offer(plan: Plan, change: Change) -> Bool {
  match change {
    :turn_to(turn) => turn != plan.turn and (turn - plan.turn) % 15 == 0
    :add(opening) => {
      edge = opening.edge
      sides = plan.house.spaces_beside(edge)
      suits_wall = if sides.0 == :outside or sides.1 == :outside {
        opening == Opening { edge, kind: :louvres, screen: :security }
      } else {
        opening == Opening { edge, kind: :vent } and not plan.house.is_wall_of(:bathroom, edge)
      }

      suits_wall
        and not is_beside_closed_gap(plan.house.rooms, edge)
        and plan.house.is_blank(edge)
        and spares_private_walls(plan.house, change)
    }
  }
}

// The change puts no opening in any side that any room has marked private.
pub spec fn spares_private_walls(house: House, change: Change) -> Bool {
  :add(opening) = change else return true
  every room in house.rooms {
    every side in room.private_sides { room.rect.side_of(opening.edge) != some(side) }
  }
}

// The plan with the change made. It's none if the change no longer fits, as when its wall has been
// marked private since it was suggested.
pub fn with_change(plan: Plan, change: Change) -> Plan? {
  claim if result is not none { spares_private_walls(plan.house, change) }
  claim (result is not none) == match change {
    :add(opening) => plan.house.is_blank(opening.edge) and spares_private_walls(plan.house, change)
    :turn_to(_) => true
  }

  claim if result is some(next) {
    next == Plan {
      ..plan,
      house: next.house,
      turn: if change is :turn_to(turn) { turn } else { plan.turn },
    }
  }

  claim if result is some(next) {
    next.house.rooms == plan.house.rooms
      and next.house.openings == match change {
        :add(opening) => plan.house.openings + [opening]
        :turn_to(_) => plan.house.openings
      }
  }

  var next = copy plan
  match change {
    :add(opening) if plan.house.is_private(opening.edge) => return none
    :add(opening) => next.house.add_opening(opening) catch _ { return none }
    :turn_to(turn) => next.turn = turn
  }

  next
}

fn try_out(plan: Plan, change: Change) -> Idea? {
  claim if result is some(idea) {
    idea.change == change and spares_private_walls(plan.house, change)
  }

  claim if with_change(plan, change) is some(next) {
    result == some(Idea { change, score: survey(next).score(next) })
  } else {
    result is none
  }

  next = try with_change(plan, change)
  Idea { change, score: survey(next).score(next) }
}

// Of turns that do equally well, this gives the smallest.
fn best_turn(plan: Plan) -> Idea? {
  claim if result is some(idea) {
    idea.change is :turn_to(_)
      and is_on_offer(plan, idea.change)
      and try_out(plan, idea.change) == some(idea)
  }

  claim every turn: Turn {
    if is_on_offer(plan, :turn_to(turn)) { is_as_good(plan, result, :turn_to(turn)) }
  }

  turns(plan)
    .filter_map(turn => try_out(plan, :turn_to(turn)))
    .max_by(idea => idea.score.hundredths)
}

// The smallest come first.
fn turns(plan: Plan) -> List<Turn> {
  claim every turn: Turn { result.has(turn) == is_on_offer(plan, :turn_to(turn)) }

  var found = List<Turn>()
  for degrees in turn_step..=180 by turn_step {
    invariant every turn: Turn {
      found.has(turn)
        == (is_on_offer(plan, :turn_to(turn))
          and ((turn - plan.turn).floor_mod(360) < degrees
            or (plan.turn - turn).floor_mod(360) < degrees))
    }

    found.push((plan.turn + degrees).floor_mod(360))
    found.push((plan.turn - degrees).floor_mod(360))
  }

  found
}

fn best_openings(plan: Plan) -> List<Idea> {
  claim every idea in result {
    is_on_offer(plan, idea.change) and try_out(plan, idea.change) == some(idea)
  }

  claim every opening: Opening {
    if is_on_offer(plan, :add(opening)) { is_as_good(plan, result.first(), :add(opening)) }
  }

  places = candidates(plan)
  var tried = places.filter_map(opening => try_out(plan, :add(opening)))
  tried.sort_by(idea => -idea.score.hundredths)
  prove every it in places { try_out(plan, :add(it)) returns _ }
  prove every it in places { is_as_good(plan, tried.first(), :add(it)) }
  prove every opening: Opening {
    if is_on_offer(plan, :add(opening)) { is_as_good(plan, tried.first(), :add(opening)) }
  } by {
    if is_on_offer(plan, :add(opening))
        and places.first_where(it => job_at(plan, it.edge) == job_at(plan, opening.edge))
          is some(twin) {
      same_job_same_score(plan, twin, opening)
    }
  }

  var best = List<Idea>(), walls = Set<Wall>()
  for at, idea in tried {
    invariant if at == 0 {
      best.is_empty() and walls.size == 0
    } else {
      best.first() == tried.first()
    }

    :add(opening) = idea.change else continue
    wall = wall_of(plan.house, opening.edge)
    if best.size < max_openings_suggested and not walls.has(wall) {
      walls.add(wall)
      best.push(idea)
    }
  }

  best
}

// A stretch of wall that has the same things on each side of it all along.
pub data Wall { spaces: (Space, Space), is_upright: Bool }

fn wall_of(house: House, edge: Edge) -> Wall {
  Wall { spaces: house.spaces_beside(edge), is_upright: edge.is_upright }
}

// Two places in one wall do the same job if each wind presses on them alike.
pub data Job { wall: Wall, pressures: List<u64> }

pub fn job_at(plan: Plan, edge: Edge) -> Job {
  pressures = plan.winds.map(wind => (plan.pressure_at(edge, wind.from) else 0.0).bits())
  Job { wall: wall_of(plan.house, edge), pressures }
}

// This is why the search may skip the other places that do a job.
proof fn same_job_same_score(plan: Plan, first: Opening, second: Opening) {
  require is_on_offer(plan, :add(first)) and is_on_offer(plan, :add(second))
  require job_at(plan, first.edge) == job_at(plan, second.edge)
  claim if try_out(plan, :add(first)) returns some(one)
      and try_out(plan, :add(second)) returns some(other) {
    one.score == other.score
  }

  if with_change(plan, :add(first)) is some(one)
      and with_change(plan, :add(second)) is some(other) {
    prove every wind in plan.winds { airflow.are_alike(one, other, wind) }
    if survey(one) returns _ and survey(other) returns _ {
      survey.alike_plans_survey_alike(one, other)
    }
  }
}

// Of the places that do one job, only the one that's nearest the middle is tried.
fn candidates(plan: Plan) -> List<Opening> {
  claim every opening in result { is_on_offer(plan, :add(opening)) }
  claim every opening: Opening {
    if is_on_offer(plan, :add(opening)) {
      any it in result { job_at(plan, it.edge) == job_at(plan, opening.edge) }
    }
  }

  var found = List<Opening>(), seen = Set<Job>()
  edges = plan.house.walls().sorted_by(edge => distance_from_middle(plan.house, edge))
  for at, edge in edges {
    invariant every job in seen {
      any it in found { job_at(plan, it.edge) == job }
    }

    invariant every done in edges[..at] {
      opening_for(plan.house, done) is none or seen.has(job_at(plan, done))
    }

    opening = opening_for(plan.house, edge) else continue
    job = job_at(plan, edge)
    if not seen.has(job) {
      seen.add(job)
      found.push(opening)
    }
  }

  prove every opening: Opening {
    if is_on_offer(plan, :add(opening)) {
      edges.has(opening.edge)
        and opening_for(plan.house, opening.edge) is not none
        and seen.has(job_at(plan, opening.edge))
    }
  }

  found
}

// Every opening that's on offer, with those nearest the middles of their walls first.
pub fn openings_on_offer(plan: Plan) -> List<Opening> {
  claim every opening: Opening { result.has(opening) == is_on_offer(plan, :add(opening)) }

  edges = plan.house.walls().sorted_by(edge => distance_from_middle(plan.house, edge))
  prove every opening: Opening {
    if is_on_offer(plan, :add(opening)) {
      edges.has(opening.edge) and opening_for(plan.house, opening.edge) == some(opening)
    }
  }

  edges.filter_map(edge => opening_for(plan.house, edge))
}

// An outside wall is offered louvres, with a security screen so that they can stay open at night.
// An inside wall is offered a high vent, unless it's a bathroom's. A closed gap's is neither.
fn opening_for(house: House, edge: Edge) -> Opening? {
  if not house.is_blank(edge) or house.is_private(edge) { return none }
  if is_beside_closed_gap(house.rooms, edge) { return none }
  if house.facing(edge) is not none { return Opening { edge, kind: :louvres, screen: :security } }
  if house.is_wall_of(:bathroom, edge) { return none }
  Opening { edge, kind: :vent }
}

// In half metres, along the wall, added up for the rooms that share it.
pub fn distance_from_middle(house: House, edge: Edge) -> Int {
  house.rooms.filter(room => room.rect.side_of(edge) is not none).sum(room => {
    rect = room.rect
    if edge.is_upright {
      (2 * edge.y + 1 - rect.top - rect.bottom).abs()
    } else {
      (2 * edge.x + 1 - rect.left - rect.right).abs()
    }
  })
}
