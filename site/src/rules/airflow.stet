// Works out how a wind moves air through a house.
import ./gaps { is_beside_closed_gap }
import ./house { House, Opening, Space, only_opening_is }
import ./network { End, Gap }
import ./parts { Arrangement, OpeningKind }
import ./passages { passage }
import ./plan { Plan }
import ./route { Airflow, Crossing, Route }
import ./wind { Wind }

part airflow/comparisons

// Air necks down as it passes a sharp edge, so it only uses this much of a gap.
const discharge = 0.6

// The air that the solver sends through one opening, and that no route has accounted for yet.
data Stream { crossing: Crossing, litres: F64 }

// Every room balances, as it does in any Airflow (see `route.always_balances`).
pub fn airflow(plan: Plan, wind: Wind, arrangement: Arrangement) -> Airflow {
  claim every route in result.routes {
    every crossing in route.crossings { is_passable(plan.house, arrangement, crossing) }
  }

  claim every index, opening in plan.house.openings {
    if opening.habit == :kept_shut { result.through(index) == 0 }
  }

  claim every index, opening in plan.house.openings {
    if is_shut_for_now(plan.house, opening, arrangement) and not opening.has_grille {
      result.through(index) == 0
    }
  }

  claim every index, opening in plan.house.openings {
    if is_beside_closed_gap(plan.house.rooms, opening.edge) { result.through(index) == 0 }
  }

  Airflow { routes: trace_routes(streams(plan, wind, arrangement)) }
}

// The crossing goes through an opening that's open, or the grille of a door that isn't kept shut,
// from one side of it to the other. There's no closed gap behind it.
spec fn is_passable(house: House, arrangement: Arrangement, crossing: Crossing) -> Bool {
  opening = house.openings.get(crossing.opening) else return false
  sides = house.spaces_beside(opening.edge)
  (house.is_open(opening, arrangement) or (opening.has_grille and opening.habit != :kept_shut))
    and not is_beside_closed_gap(house.rooms, opening.edge)
    and (sides == (crossing.from, crossing.to) or sides == (crossing.to, crossing.from))
}

// This is worded apart from `House.is_open`, so that a slip there can't hide.
spec fn is_shut_for_now(house: House, opening: Opening, arrangement: Arrangement) -> Bool {
  is_bedroom_door = opening.kind == :door and any room in house.rooms {
    room.kind == :bedroom and room.rect.side_of(opening.edge) is not none
  }

  sides = house.spaces_beside(opening.edge)
  is_secure_way_out = opening.screen == :security
    and (sides.0 == :outside or sides.1 == :outside)
    and not is_beside_closed_gap(house.rooms, opening.edge)
  match arrangement {
    :day => opening.habit == :night_only
    :night => opening.habit == :day_only or (is_bedroom_door and not is_secure_way_out)
  }
}

fn streams(plan: Plan, wind: Wind, arrangement: Arrangement) -> List<Stream> {
  claim every stream in result { is_passable(plan.house, arrangement, stream.crossing) }

  // No opening that people leave open, and no grille in a door that they use, is counted twice, or
  // left out unless it's into a closed gap.
  claim every index, opening in plan.house.openings {
    if opening.habit != :kept_shut
        and (opening.has_grille or not is_shut_for_now(plan.house, opening, arrangement))
        and not is_beside_closed_gap(plan.house.rooms, opening.edge) {
      result.count(stream => stream.crossing.opening == index) == 1
    }
  }

  crossings = open_crossings(plan.house, arrangement)
  gaps = crossings.map(crossing => gap_for(plan, wind, arrangement, crossing))
  flows = network.solve(gaps, plan.house.rooms.size).flows

  // The network is solved for a wind of one metre a second, and each flow grows in step with it.
  directed(crossings, flows, plan.speed_at_walls(wind) * 1000.0)
}

fn directed(crossings: [Crossing], flows: [F64], scale: F64) -> List<Stream> {
  claim result.map(stream => stream.crossing.opening) == crossings.map(it => it.opening)

  var found = List<Stream>()
  for i, crossing in crossings {
    backward = Crossing { ..crossing, from: crossing.to, to: crossing.from }
    litres = flows[i].abs() * scale
    found.push(Stream { crossing: if flows[i] < 0.0 { backward } else { crossing }, litres })
  }

  found
}

fn open_crossings(house: House, arrangement: Arrangement) -> List<Crossing> {
  claim every crossing in result { is_passable(house, arrangement, crossing) }
  claim every index: Size {
    result.count(it => it.opening == index)
      == if index < house.openings.size
          and passage(house, house.openings[index], arrangement).lets_air_by {
            1
          } else {
            0
          }
  }

  claim result
    == range_list(0, house.openings.size)
      .map(index => crossing_at(house, arrangement, index))
      .filter_map(it => it)

  var crossings = List<Crossing>()
  for index in 0..house.openings.size {
    if crossing_at(house, arrangement, index) is some(crossing) { crossings.push(crossing) }
  }

  crossings
}

// It's none if no air can get by.
fn crossing_at(house: House, arrangement: Arrangement, index: Size) -> Crossing? {
  opening = house.openings[index]
  (from, to) = house.spaces_beside(opening.edge)
  if passage(house, opening, arrangement).lets_air_by {
    Crossing { opening: index, from, to }
  } else {
    none
  }
}

fn gap_for(plan: Plan, wind: Wind, arrangement: Arrangement, crossing: Crossing) -> Gap {
  // An opening with no grille has its own kind's area.
  claim if plan.house.openings.get(crossing.opening) is some(it) and not it.has_grille {
    identical(result.area, 0.6 * it.kind.area * it.screen.passes)
  }

  opening = plan.house.openings[crossing.opening]
  pressure = plan.pressure_at(opening.edge, wind.from) else 0.0
  kind: OpeningKind = if plan.house.uses_grille(opening, arrangement) {
    :vent
  } else {
    opening.kind
  }

  area = discharge * kind.area * opening.screen.passes
  Gap { from: end_in(crossing.from, pressure), to: end_in(crossing.to, pressure), area }
}

fn end_in(space: Space, wind_pressure: F64) -> End {
  if space is :room(index) { :indoors(index) } else { :outdoors(wind_pressure) }
}

// Splits the streams into routes of whole litres. Each round follows the strongest streams from
// outside, and takes away as much as the weakest of them holds, which uses that one up.
fn trace_routes(take streams: List<Stream>) -> List<Route> {
  claim every route in result {
    every crossing in route.crossings {
      any stream in old streams { stream.crossing == crossing }
    }
  }

  var routes = List<Route>()
  for _ in 0..streams.size {
    // Only the amounts change.
    invariant streams.size == (old streams).size
    invariant every i, stream in streams { stream.crossing == (old streams)[i].crossing }

    path = strongest_path(streams)
    litres = path.map(i => streams[i].litres).min() else break
    for i in path { streams[i].litres -= litres }

    // A path can only stop indoors on a crumb that the solver's rounding left behind.
    crossings = path.map(i => streams[i].crossing)
    whole = litres.round().to_int_clamped(0)
    if whole > 0 and crossings[crossings.size - 1].to == :outside {
      routes.push(Route(crossings, whole))
    }
  }

  routes.sort_by(route => -route.litres)
  routes
}

fn strongest_path(streams: [Stream]) -> List<Size> {
  claim every i in result { i < streams.size }
  claim is_unbroken(streams, result)

  var path = List<Size>(), here = Space.outside
  for _ in 0..streams.size {
    invariant here == if path.last() is some(i) { streams[i].crossing.to } else { :outside }

    next = strongest_from(streams, here) else break
    path.push(next)
    here = streams[next].crossing.to
    if here == :outside { break }
  }

  path
}

// The path starts outside, and each of its streams goes on from where the last one ended.
spec fn is_unbroken(streams: [Stream], path: [Size]) -> Bool {
  if path.is_empty() { return true }
  streams[path[0]].crossing.from == :outside and every step in 1..path.size {
    streams[path[step - 1]].crossing.to == streams[path[step]].crossing.from
  }
}

fn strongest_from(streams: [Stream], space: Space) -> Size? {
  claim if result is some(i) { i < streams.size and streams[i].crossing.from == space }

  var strongest: Size? = none, most = 0.01
  for i, stream in streams {
    if stream.crossing.from == space and stream.litres > most {
      (strongest, most) = (i, stream.litres)
    }
  }

  strongest
}
