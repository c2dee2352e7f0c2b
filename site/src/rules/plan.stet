// A house on its site, which is all that's saved.
import json { Json }
import ./grid { Edge, Side }
import ./house { House }
import ./parts { Habit, Screen }
import ./wind { Compass, Shelter, Wind }

pub const max_winds = 6

// A rule of thumb: the calm behind a room reaches this many times its longer side.
const lee_lengths = 3

// In metres. Sines are rounded, so a room that's exactly at its limit can come out a hair nearer.
const hair = 1e-9

// Degrees clockwise. At 0, the top of the plan looks north.
pub type Turn = Int where 0 <= it < 360

pub type Winds = List<Wind> where 1 <= it.size <= max_winds

pub data Plan { name: Text, house: House, turn: Turn, winds: Winds, shelter: Shelter }
pub Plan is Json

// What the family has said, which has to be spelt out in anything that's read. House, Room and
// Opening have defaults for it, which would open a window, drop a screen or unmark a wall if a key
// were misspelt.
data StatedPlan is Json { house: StatedHouse }
data StatedHouse is Json { rooms: List<StatedRoom>, openings: List<StatedOpening> }
data StatedRoom is Json { private_sides: List<Side> }
data StatedOpening is Json { screen: Screen, habit: Habit }

// Reads a file, or what's saved in the browser.
pub fn Plan.read(text: Str) -> Plan? {
  _ = try json.try_decode<StatedPlan>(text)
  json.try_decode<Plan>(text)
}

pub fn Plan.turn_by(edit self, degrees: Int) { @turn = (@turn + degrees).floor_mod(360) }

// The plan without its own name or its rooms', which make no difference to the air.
pub fn Plan.unnamed(self) -> Plan {
  var next = Plan { ..self, name: "" }
  for index, room in @house.rooms { next.house.describe_room(index, "", room.kind) }
  next
}

// The way that a wall on this side of a room looks.
pub fn Plan.outlook(self, side: Side) -> Compass { Compass.nearest(side.bearing + @turn) }

// Where a wind comes from, in degrees clockwise from the top of the plan.
pub fn Plan.bearing_of(self, from: Compass) -> Int { (from.bearing - @turn).floor_mod(360) }

// In metres a second.
pub fn Plan.speed_at_walls(self, blowing: Wind) -> F64 {
  F64(blowing.speed) / 3.6 * @shelter.reaches
}

// The wind's pressure coefficient at a metre of outside wall. It's none for an inside wall.
pub fn Plan.pressure_at(self, edge: Edge, from: Compass) -> F64? {
  side = try @house.facing(edge)
  bearing = @bearing_of(from)
  pressure = wind.pressure_coefficient(bearing - side.bearing)
  if pressure > 0.0 and is_in_lee(@house, edge, bearing) { return wind.pressure_coefficient(180) }
  pressure
}

// Whether a room stands between the middle of this edge and the wind, and is near enough to shelter
// it.
fn is_in_lee(house: House, edge: Edge, bearing: Int) -> Bool {
  angle = F64(bearing).to_radians()
  (east, south) = (angle.sin(), -angle.cos())
  x = F64(edge.x) + if edge.is_upright { 0.0 } else { 0.5 }
  y = F64(edge.y) + if edge.is_upright { 0.5 } else { 0.0 }
  house.rooms.any(room => {
    rect = room.rect
    across = span(x, east, rect.left, rect.right)
    down = span(y, south, rect.top, rect.bottom)
    (enters, leaves) = (max(across.0, down.0), min(across.1, down.1))
    0.0 < enters < leaves and enters + hair < F64(lee_lengths * max(rect.width(), rect.depth()))
  })
}

// How far along a line it comes between two grid lines, and how far along it leaves them. If it
// runs alongside them, those are infinite.
fn span(start: F64, step: F64, low: Int, high: Int) -> (F64, F64) {
  (at_low, at_high) = ((F64(low) - start) / step, (F64(high) - start) / step)
  (min(at_low, at_high), max(at_low, at_high))
}
