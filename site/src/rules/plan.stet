// A house on its site, which is all that's saved.
import json { Json }
import ./grid { Edge, Side, grid_depth, grid_width }
import ./house { House }
import ./wind { Compass, Shelter, Wind }

pub const max_winds = 6

// Degrees clockwise. At 0, the top of the plan looks north.
pub type Turn = Int where 0 <= it < 360

pub type Winds = List<Wind> where 1 <= it.size <= max_winds

pub data Plan { name: Text, house: House, turn: Turn, winds: Winds, shelter: Shelter }
pub Plan is Json

pub fn Plan.turn_by(edit self, degrees: Int) { @turn = (@turn + degrees).floor_mod(360) }

// The way that a wall on this side of a room looks.
pub fn Plan.outlook(self, side: Side) -> Compass { Compass.nearest(side.bearing + @turn) }

// Where a wind comes from, in degrees clockwise from the top of the plan.
pub fn Plan.bearing_of(self, from: Compass) -> Int { (from.bearing - @turn).floor_mod(360) }

// In metres a second.
pub fn Plan.speed_at_walls(self, blowing: Wind) -> F64 {
  F64(blowing.speed) / 3.6 * @shelter.reaches
}

// The wind's pressure coefficient at a metre of outside wall. It's none for an inside wall.
pub fn Plan.pressure_at(self, edge: Edge, from: Compass) -> F64? {
  side = try @house.facing(edge)
  bearing = @bearing_of(from)
  pressure = wind.pressure_coefficient(bearing - side.bearing)
  if pressure > 0.0 and is_in_lee(@house, edge, bearing) { return wind.pressure_coefficient(180) }
  pressure
}

// Whether another part of the house stands between this edge and the wind.
fn is_in_lee(house: House, edge: Edge, bearing: Int) -> Bool {
  angle = F64(bearing).to_radians()
  (east, south) = (angle.sin(), -angle.cos())
  x = F64(edge.x) + if edge.is_upright { 0.0 } else { 0.5 }
  y = F64(edge.y) + if edge.is_upright { 0.5 } else { 0.0 }
  for half_metres in 1..=2 * (grid_width + grid_depth) {
    distance = F64(half_metres) / 2.0
    column = (x + east * distance).floor().to_int_clamped()
    row = (y + south * distance).floor().to_int_clamped()
    if not (0 <= column < grid_width and 0 <= row < grid_depth) { break }
    if house.space_at(column, row) != :outside { return true }
  }

  false
}
