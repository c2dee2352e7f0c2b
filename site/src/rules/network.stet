// Finds how much air goes through each gap in a network of rooms.
//
// A gap passes `area * sqrt(pressure drop)`, and each room settles at the pressure at which what
// comes in equals what goes out. This is Newton's method on the flows and pressures together, as
// used for water mains (Todini and Pilati, 1988). It works in floating point and proves nothing:
// airflow.stet takes its answer as a proposal.

const max_rounds = 60
const tolerance = 1e-7

// A gap's resistance falls to nothing as its flow does, so a flow counts as at least this speed.
const least_speed = 1e-4

// This ties a sealed room to the outside, so that it has a pressure at all.
const leak = 1e-9

// One end of a gap is in a room, or else outdoors, where the wind sets the pressure.
pub type End = indoors(room: Size) | outdoors(pressure: F64)

pub data Gap { from: End, to: End, area: F64 }

// A flow is positive from its gap's `from` to its `to`.
pub data Solution { flows: List<F64>, pressures: List<F64> }

// A straight line that stands in for a gap's square root: flow = base + slope * pressure drop.
data Line { base: F64, slope: F64 }

pub fn solve(gaps: [Gap], room_count: Size) -> Solution {
  // Starting from a network of straight lines leaves dead ends with no flow from the first round.
  var solution = solve_lines(gaps, gaps.map(gap => Line { base: 0.0, slope: gap.area }), room_count)
  for _ in 0..max_rounds {
    lines = List.filled_by(gaps.size, i => tangent(gaps[i], solution.flows[i]))
    last = replace(edit solution, solve_lines(gaps, lines, room_count))
    if is_settled(last.flows, solution.flows) { break }
  }

  solution
}

fn is_settled(last: [F64], next: [F64]) -> Bool {
  for i, flow in next {
    if not flow.is_near(last[i], tolerance) { return false }
  }

  true
}

fn tangent(gap: Gap, flow: F64) -> Line {
  speed = flow / gap.area
  slope = gap.area / (2.0 * max(speed.abs(), least_speed))
  Line { base: flow - slope * speed * speed.abs(), slope }
}

// Each room has one equation, a row of `rows`, which says that its flows add up to nothing.
fn solve_lines(gaps: [Gap], lines: [Line], room_count: Size) -> Solution {
  var rows = List.filled(room_count, List.filled(room_count + 1, 0.0))
  for room in 0..room_count { rows[room][room] = leak }
  for i, gap in gaps {
    add_outflow(edit rows, gap.from, gap.to, lines[i].base, lines[i].slope)
    add_outflow(edit rows, gap.to, gap.from, -lines[i].base, lines[i].slope)
  }

  pressures = eliminate(rows)
  flows = List.filled_by(gaps.size, i => lines[i].base + lines[i].slope * gaps[i].drop(pressures))
  Solution { flows, pressures }
}

fn add_outflow(edit rows: List<List<F64>>, here: End, there: End, base: F64, slope: F64) {
  :indoors(room) = here else return
  last = rows.size
  rows[room][room] += slope
  rows[room][last] -= base
  match there {
    :indoors(other) => rows[room][other] -= slope
    :outdoors(pressure) => rows[room][last] += slope * pressure
  }
}

// Gaussian elimination. The diagonal outweighs the rest of each row, so no rows need swapping.
fn eliminate(take rows: List<List<F64>>) -> List<F64> {
  size = rows.size
  for pivot in 0..size {
    for row in pivot + 1..size {
      factor = rows[row][pivot] / rows[pivot][pivot]
      if factor == 0.0 { continue }
      for column in pivot..=size { rows[row][column] -= factor * rows[pivot][column] }
    }
  }

  var answer = List.filled(size, 0.0)
  for row in reverse 0..size {
    var rest = rows[row][size]
    for column in row + 1..size { rest -= rows[row][column] * answer[column] }
    answer[row] = rest / rows[row][row]
  }

  answer
}

fn Gap.drop(self, pressures: [F64]) -> F64 { @from.pressure(pressures) - @to.pressure(pressures) }

fn End.pressure(self, pressures: [F64]) -> F64 {
  match self {
    :indoors(room) => pressures[room]
    :outdoors(pressure) => pressure
  }
}
