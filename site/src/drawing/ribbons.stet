// Turns each route into a curved ribbon that passes through its openings.
import ../rules/grid { Edge, Rect }
import ../rules/house { House }
import ../rules/route { Crossing, Route }
import ./geometry { Point, along, metre, middle_of, through }

// How far a ribbon runs outdoors at each end.
const tail = 85.0

// Where a ribbon passes through an opening, and which way it's heading.
pub data Gate { at: Point, heading: Point }

// `line` and `arrowhead` are SVG paths.
pub data Ribbon { line: Text, arrowhead: Text, width: F64 }

pub fn ribbons(house: House, routes: [Route]) -> List<Ribbon> {
  List.filled_by(routes.size, index => {
    route = routes[index]
    gates = route.crossings.map(crossing => gate(house, routes, index, crossing))
    width = width_of(route)
    Ribbon {
      line: line(house, route, gates),
      arrowhead: arrowhead(gates[gates.size - 1], width),
      width,
    }
  })
}

fn width_of(route: Route) -> F64 { min(2.0 + 1.2 * F64(route.litres).sqrt(), 44.0).round() }

fn edge_of(house: House, crossing: Crossing) -> Edge { house.openings[crossing.opening].edge }

// The routes that share an opening run through it side by side, squeezed together if need be.
fn gate(house: House, routes: [Route], index: Size, crossing: Crossing) -> Gate {
  edge = edge_of(house, crossing)
  var lanes =
    List.filled_by(routes.size, i => i).filter(i => routes[i].through(crossing.opening) > 0)
  lanes.sort_by(i => lean(house, routes[i], crossing.opening))

  var total = 0.0, middle = 0.0
  for lane in lanes {
    if lane == index { middle = total + width_of(routes[lane]) / 2.0 }
    total += width_of(routes[lane])
  }

  span = if house.openings[crossing.opening].kind == :vent { 36.0 } else { 68.0 }
  offset = (middle - total / 2.0) * min(1.0, span / total)
  sign = if house.spaces_beside(edge).0 == crossing.from { 1.0 } else { -1.0 }
  Gate { at: middle_of(edge).plus(along(edge), times: offset), heading: through(edge).scaled(sign) }
}

// How far along the opening's wall the route's other openings lie, with the nearest counting most.
// Ordering the lanes by this keeps most ribbons from crossing.
fn lean(house: House, route: Route, opening: Size) -> Int {
  here = route.crossings.find_where(it => it.opening == opening) else panic("the route isn't there")
  edge = house.openings[opening].edge
  var total = 0.0
  for step, crossing in route.crossings {
    away = middle_of(edge_of(house, crossing)).plus(middle_of(edge), times: -1.0)
    total += (if edge.is_upright { away.y } else { away.x }) * 100.0
      / F64(8).powi((step - here).abs())
  }

  total.to_int_clamped()
}

fn line(house: House, route: Route, gates: [Gate]) -> Text {
  (first, last) = (gates[0], gates[gates.size - 1])
  var path = "M{first.at.plus(first.heading, times: -tail).spelled()} L{first.at.spelled()}"
  for step in 1..gates.size {
    :room(index) = route.crossings[step].from else continue
    rect = house.rooms[index].rect
    (from, to) = (gates[step - 1], gates[step])

    // A curve stays between its control points, so keeping those in the room keeps it off the
    // walls.
    pull = from.at.distance_to(to.at) * 0.45
    leaving = from.at.plus(from.heading, times: min(pull, 0.8 * extent(rect, from)))
    arriving = to.at.plus(to.heading, times: -min(pull, 0.8 * extent(rect, to)))
    path.add(" C{leaving.spelled()} {arriving.spelled()} {to.at.spelled()}")
  }

  "{path} L{last.at.plus(last.heading, times: tail).spelled()}"
}

// How far it is across the room, in the direction that a gate faces.
fn extent(rect: Rect, gate: Gate) -> F64 {
  F64(if gate.heading.x == 0.0 { rect.depth() } else { rect.width() }) * metre
}

fn arrowhead(exit: Gate, width: F64) -> Text {
  base = exit.at.plus(exit.heading, times: tail)
  sideways = Point { x: exit.heading.y, y: exit.heading.x }.scaled(width * 0.5 + 10.0)
  tip = base.plus(exit.heading, times: width * 0.6 + 18.0)
  "M{base.plus(sideways).spelled()} L{tip.spelled()} L{base.plus(sideways, times: -1.0).spelled()}Z"
}
