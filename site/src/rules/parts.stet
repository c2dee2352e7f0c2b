// The kinds of room and opening, and the ways that people use an opening.

// The two door arrangements. At night, the bedroom doors are shut, but for outside security doors.
pub table Arrangement | label: Str | phrase: Str | heading: Str {
  day                 | "Day"      | "by day"    | "By day"
  night               | "Night"    | "at night"  | "At night, with bedroom doors shut"
}

// The last two columns say how much a breeze matters in such a room, by day and at night.
pub table RoomKind | label: Str    | day_weight: Int | night_weight: Int {
  bedroom          | "Bedroom"     | 2               | 6
  living           | "Living room" | 6               | 3
  kitchen          | "Kitchen"     | 4               | 1
  bathroom         | "Bathroom"    | 1               | 1
  laundry          | "Laundry"     | 1               | 1
  hall             | "Hall"        | 1               | 1
}

pub fn RoomKind.weight(self, arrangement: Arrangement) -> Int {
  if arrangement == :day { @day_weight } else { @night_weight }
}

// `area` is the gap that air can pass through when it's wide open, in square metres.
pub table OpeningKind | label: Str       | noun: Str   | area: F64 {
  window              | "Sliding window" | "a window"  | 0.5
  louvres             | "Louvres"        | "louvres"   | 1.0
  vent                | "High vent"      | "a vent"    | 0.3
  door                | "Door"           | "a door"    | 1.6
  doorway             | "Open doorway"   | "a doorway" | 2.0
}

// `passes` is the share of an opening's area that the screen leaves useful.
pub table Screen | label: Str        | passes: F64 {
  bare           | "No screen"       | 1.0
  fly            | "Fly screen"      | 0.7
  security       | "Security screen" | 0.5
}

// What the residents really do with an opening.
pub table Habit | label: Str {
  left_open     | "Open day and night"
  day_only      | "Open by day only"
  night_only    | "Open at night only"
  kept_shut     | "Kept shut"
}

pub table leaves_open(habit: Habit, arrangement: Arrangement) -> Bool {
  :left_open  | _      => true
  :day_only   | :day   => true
  :night_only | :night => true
  _           | _      => false
}
