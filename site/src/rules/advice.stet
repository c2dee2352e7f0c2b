// Finds the extra opening, or the turn of the house, that would help most, by trying each of them.
import ./grid { Edge }
import ./house { House, Opening, Space }
import ./plan { Plan, Turn }
import ./survey { Score, survey }

pub const turn_step = 15

const max_openings_suggested = 3

pub type Change = add(Opening) | turn_to(Turn)

pub data Idea { change: Change, score: Score }

// The ideas that would raise the score, best first. There's at most one for each wall, and one
// turn.
pub fn ideas(plan: Plan) -> List<Idea> {
  claim every idea in result { spares_private_walls(plan.house, idea.change) }
  claim every i in 1..result.size { result[i - 1].score.hundredths >= result[i].score.hundredths }

  // Each is on offer, gives the score that it promises, and adds at least a point.
  claim every idea in result {
    is_on_offer(plan, idea.change)
      and try_out(plan, idea.change) == some(idea)
      and idea.score.points() > survey(plan).score(plan).points()
  }

  now = survey(plan).score(plan).points()
  var found = best_openings(plan)
  if best_turn(plan) is some(turn) { found.push(turn) }
  found.retain(idea => idea.score.points() > now)
  found.sort_by(idea => -idea.score.hundredths)
  found
}

// What may be suggested. This is worded apart from the search, so that a slip there can't hide.
spec fn is_on_offer(plan: Plan, change: Change) -> Bool {
  match change {
    :turn_to(turn) => turn != plan.turn and (turn - plan.turn) % 15 == 0
    :add(opening) => {
      edge = opening.edge
      sides = plan.house.spaces_beside(edge)
      suits_wall = if sides.0 == :outside or sides.1 == :outside {
        opening == Opening { edge, kind: :louvres, screen: :security }
      } else {
        opening == Opening { edge, kind: :vent } and not plan.house.is_wall_of(:bathroom, edge)
      }

      suits_wall and plan.house.is_blank(edge) and spares_private_walls(plan.house, change)
    }
  }
}

// The change puts no opening in any side that any room has marked private.
pub spec fn spares_private_walls(house: House, change: Change) -> Bool {
  :add(opening) = change else return true
  every room in house.rooms {
    every side in room.private_sides { room.rect.side_of(opening.edge) != some(side) }
  }
}

// The plan with the change made. It's none if the change no longer fits, as when its wall has been
// marked private since it was suggested.
pub fn with_change(plan: Plan, change: Change) -> Plan? {
  claim if result is not none { spares_private_walls(plan.house, change) }
  claim (result is not none) == match change {
    :add(opening) => plan.house.is_blank(opening.edge) and spares_private_walls(plan.house, change)
    :turn_to(_) => true
  }

  claim if result is some(next) {
    next == Plan {
      ..plan,
      house: next.house,
      turn: if change is :turn_to(turn) { turn } else { plan.turn },
    }
  }

  claim if result is some(next) {
    next.house.rooms == plan.house.rooms
      and next.house.openings == match change {
        :add(opening) => plan.house.openings + [opening]
        :turn_to(_) => plan.house.openings
      }
  }

  var next = copy plan
  match change {
    :add(opening) if plan.house.is_private(opening.edge) => return none
    :add(opening) => next.house.add_opening(opening) catch _ { return none }
    :turn_to(turn) => next.turn = turn
  }

  next
}

fn try_out(plan: Plan, change: Change) -> Idea? {
  claim if result is some(idea) {
    idea.change == change and spares_private_walls(plan.house, change)
  }

  claim if with_change(plan, change) is some(next) {
    result == some(Idea { change, score: survey(next).score(next) })
  } else {
    result is none
  }

  next = try with_change(plan, change)
  Idea { change, score: survey(next).score(next) }
}

// Of turns that do equally well, this gives the smallest.
fn best_turn(plan: Plan) -> Idea? {
  claim if result is some(idea) { idea.change is :turn_to(_) }
  claim if result is some(idea) {
    is_on_offer(plan, idea.change) and try_out(plan, idea.change) == some(idea)
  }

  var best: Idea? = none
  for degrees in turn_step..=180 by turn_step {
    for turn in [plan.turn + degrees, plan.turn - degrees] {
      idea = try_out(plan, :turn_to(turn.floor_mod(360))) else continue
      if best is none or idea.score.hundredths > (best?.score.hundredths else 0) { best = idea }
    }
  }

  best
}

fn best_openings(plan: Plan) -> List<Idea> {
  claim every idea in result {
    is_on_offer(plan, idea.change) and try_out(plan, idea.change) == some(idea)
  }

  var tried = candidates(plan).filter_map(opening => try_out(plan, :add(opening)))
  tried.sort_by(idea => -idea.score.hundredths)

  var best = List<Idea>(), walls = Set<Wall>()
  for idea in tried {
    :add(opening) = idea.change else continue
    wall = wall_of(plan.house, opening.edge)
    if best.size < max_openings_suggested and not walls.has(wall) {
      walls.add(wall)
      best.push(idea)
    }
  }

  best
}

// A stretch of wall that has the same things on each side of it all along.
data Wall { spaces: (Space, Space), is_upright: Bool }

fn wall_of(house: House, edge: Edge) -> Wall {
  Wall { spaces: house.spaces_beside(edge), is_upright: edge.is_upright }
}

// Two places in one wall do the same job if each wind presses on them alike, so only the one that's
// nearest the middle is tried.
fn candidates(plan: Plan) -> List<Opening> {
  claim every opening in result { is_on_offer(plan, :add(opening)) }

  var found = List<Opening>(), seen = Set<(Wall, List<u64>)>()
  for edge in plan.house.walls().sorted_by(edge => distance_from_middle(plan.house, edge)) {
    opening = opening_for(plan.house, edge) else continue
    pressures = plan.winds.filter_map(wind => plan.pressure_at(edge, wind.from))
    job = (wall_of(plan.house, edge), pressures.map(pressure => pressure.bits()))
    if not seen.has(job) {
      seen.add(job)
      found.push(opening)
    }
  }

  found
}

// An outside wall is offered louvres, with a security screen so that they can stay open at night.
// An inside wall is offered a high vent, unless it's a bathroom's.
fn opening_for(house: House, edge: Edge) -> Opening? {
  if not house.is_blank(edge) or house.is_private(edge) { return none }
  if house.facing(edge) is not none { return Opening { edge, kind: :louvres, screen: :security } }
  if house.is_wall_of(:bathroom, edge) { return none }
  Opening { edge, kind: :vent }
}

// In half metres, along the wall, added up for the rooms that share it.
fn distance_from_middle(house: House, edge: Edge) -> Int {
  house.rooms.filter(room => room.rect.side_of(edge) is not none).sum(room => {
    rect = room.rect
    if edge.is_upright {
      (2 * edge.y + 1 - rect.top - rect.bottom).abs()
    } else {
      (2 * edge.x + 1 - rect.left - rect.right).abs()
    }
  })
}
