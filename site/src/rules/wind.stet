// The local winds, and how hard they push on a wall.
import json { Json }
import ./parts { Arrangement }

pub const max_speed = 60

// The bearing is in degrees clockwise from north.
pub table Compass | label: Str   | short: Str | bearing: Int {
  north           | "north"      | "N"        | 0
  north_east      | "north-east" | "NE"       | 45
  east            | "east"       | "E"        | 90
  south_east      | "south-east" | "SE"       | 135
  south           | "south"      | "S"        | 180
  south_west      | "south-west" | "SW"       | 225
  west            | "west"       | "W"        | 270
  north_west      | "north-west" | "NW"       | 315
}

pub fn Compass.nearest(bearing: Int) -> Compass { Compass.all[(bearing + 22).floor_mod(360) / 45] }

pub table Frequency | label: Str     | weight: Int {
  not_at_all        | "Never"        | 0
  now_and_then      | "Now and then" | 1
  often             | "Often"        | 3
  mostly            | "Mostly"       | 6
}

// `reaches` is the share of a weather station's wind speed that's left at the house's walls.
pub table Shelter | label: Str                    | reaches: F64 {
  open_ground     | "Open ground"                 | 0.7
  scattered       | "A few trees or houses"       | 0.5
  crowded         | "Close trees, fences, houses" | 0.3
}

// In kilometres an hour.
pub type Speed = Int where 0 <= it <= max_speed, "Give a speed from 0 to 60 km/h."

pub data Wind { name: Text, from: Compass, speed: Speed, by_day: Frequency, at_night: Frequency }
pub Wind is Json

pub fn Wind.frequency(self, arrangement: Arrangement) -> Frequency {
  if arrangement == :day { @by_day } else { @at_night }
}

// The pressure on a wall, as a share of the wind's full push. It's negative where the wind sucks.
// `degrees` is 0 for a wind that blows straight at the wall, and 180 for one from behind it.
// This is Swami and Chandra's 1988 fit for low buildings, for a square plan.
pub fn pressure_coefficient(degrees: Int) -> F64 {
  angle = F64(((degrees + 180).floor_mod(360) - 180).abs()).to_radians()
  (half_sin, half_cos) = ((angle / 2.0).sin(), (angle / 2.0).cos())
  sum = 1.248
    - 0.703 * half_sin
    - 1.175 * angle.sin().powi(2)
    + 0.769 * half_cos
    + 0.717 * half_cos.powi(2)
  0.6 * sum.ln()
}

test "the wind pushes on the wall that faces it, and sucks at the sides and the back" {
  for (degrees, expected) in [(0, 0.603), (45, 0.323), (90, -0.443), (135, -0.535), (180, -0.364)] {
    expect pressure_coefficient(degrees).is_near(expected, 0.001)
    expect pressure_coefficient(-degrees) == pressure_coefficient(degrees)
    expect pressure_coefficient(degrees + 720) == pressure_coefficient(degrees)
  }
}

test "a bearing is named by the nearest point of the compass" {
  expect [0, 22, 23, 90, 337, 338, -45, 405].map(bearing => Compass.nearest(bearing).short)
    == ["N", "N", "NE", "E", "NW", "N", "NW", "NE"]
}
