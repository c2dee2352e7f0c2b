// What the page calls things, and the sentences that it builds from a plan.
import unicode
import ./rules/effects { Effect }
import ./rules/gaps { courtyard_from }
import ./rules/grid { Edge, Side }
import ./rules/help_alterations { Alteration }
import ./rules/house { House, Opening, Refusal, Space }
import ./rules/idea_search { Change }
import ./rules/parts { Arrangement }
import ./rules/passages { passage, passage_to_tell }
import ./rules/plan { Plan }
import ./rules/warnings { Warning }
import ./rules/wind { Wind }

pub fn room_name(house: House, index: Size) -> Text {
  room = house.rooms[index]
  if unicode.trim(room.name).is_empty() { room.kind.label } else { room.name }
}

pub fn space_name(house: House, space: Space) -> Text {
  if space is :room(index) { room_name(house, index) } else { "outside" }
}

pub fn wind_name(wind: Wind) -> Text {
  if not unicode.trim(wind.name).is_empty() { return wind.name }
  "{wind.from.label[..1].upper_ascii()}{wind.from.label[1..]} wind"
}

// What a wall is known by. An outside one has its room's name and its outlook, as in "north wall".
type WallWords = outside(room: Text, wall: Text) | shared(first: Text, second: Text)

fn wall_words(plan: Plan, edge: Edge) -> WallWords {
  (first, second) = plan.house.spaces_beside(edge)
  side = plan.house.facing(edge)
    else return :shared(space_name(plan.house, first), space_name(plan.house, second))
  inside = if first == :outside { second } else { first }
  :outside(space_name(plan.house, inside), side_name(plan, side))
}

// As in "north wall".
pub fn side_name(plan: Plan, side: Side) -> Text { "{plan.outlook(side).label} wall" }

// As in "Bedroom 1, north wall" or "Bedroom 1 to Hall".
pub fn wall_name(plan: Plan, edge: Edge) -> Text {
  match wall_words(plan, edge) {
    :outside(room, wall) => "{room}, {wall}"
    :shared(first, second) => "{first} to {second}"
  }
}

pub fn opening_name(plan: Plan, opening: Opening) -> Text {
  "{opening.kind.label}: {wall_name(plan, opening.edge)}"
}

// What the air goes through, as in "louvres" or "door's grille".
pub fn way_name(house: House, opening: Opening, arrangement: Arrangement) -> Text {
  if house.uses_grille(opening, arrangement) { "door's grille" } else { opening.kind.name }
}

// As in "High vent: Hall to Bedroom 3".
pub fn idea_title(plan: Plan, change: Change) -> Text {
  match change {
    :add(opening) if opening.screen == :security =>
      "Screened louvres: {wall_name(plan, opening.edge)}"
    :add(opening) => opening_name(plan, opening)
    :turn_to(turn) => "Turn the house {turning(turn - plan.turn)}"
  }
}

// As in "Add a high vent between Bedroom 1 and Hall".
pub fn instruction(plan: Plan, alteration: Alteration) -> Text {
  match (wall_words(plan, alteration.edge(plan.house)), alteration) {
    (:shared(first, second), _) => "Add a high vent between {first} and {second}"
    (:outside(room, wall), :add(_)) => "Add screened louvres to {room}'s {wall}"
    (:outside(room, wall), :swap(_)) => "Swap the sliding window in {room}'s {wall} for louvres"
  }
}

// As in "But Bedroom 1 at night (Light breeze)".
pub fn effect_label(plan: Plan, effect: Effect) -> Text {
  (winds, time) = (plan.winds, effect.occasion.arrangement.phrase)
  wind = if winds.size == 1 { "" } else { " ({wind_name(winds[effect.occasion.wind])})" }
  label = "{room_name(plan.house, effect.room)} {time}{wind}"
  if effect.worth < 0 { "But {label}" } else { label }
}

// The night's heading says that the bedroom doors are shut, which may need an exception.
pub fn heading(house: House, arrangement: Arrangement) -> Text {
  has_exception = arrangement == :night
    and house.openings.any(it => house.is_bedroom_door(it) and house.is_open(it, :night))
  "{arrangement.heading}{if has_exception { " except outside security doors" } else { "" }}"
}

// What an opening's panel says, when it carries this many litres a second.
pub fn air_through(house: House, opening: Opening, arrangement: Arrangement, amount: Int) -> Text {
  flow = if amount == 0 { "no air" } else { "{litres(amount)} a second" }
  match passage_to_tell(house, opening, arrangement) {
    :open if amount == 0 => "It's open, but no air goes through it in this wind."
    :open => "It carries {flow} in this wind."
    :grille => "It's shut {arrangement.phrase}, and its grille carries {flow} in this wind."
    :shut_for_now => "It's shut {arrangement.phrase}, so it carries nothing."
    :kept_shut if opening.has_grille => "It's kept shut, so it carries nothing, even with a grille."
    :kept_shut => "It's kept shut, so it carries nothing."
    :closed_gap => "It opens into a closed gap, so it carries nothing. Rooms enclose the gap, and it's under {courtyard_from} m²."
  }
}

// What a room's panel says, when no air goes through it.
pub fn why_still(house: House, room: Size, arrangement: Arrangement) -> Text {
  found = house.openings
    .filter(it => house.rooms[room].rect.side_of(it.edge) is not none)
    .map(it => passage(house, it, arrangement))

  match found.count(it => it.lets_air_by) {
    0 | 1 if found.has(:closed_gap) =>
      "An opening into a closed gap carries nothing. A breeze needs a way in and a way out."
    0 => "Nothing is open, so no air can get in."
    1 => "Only one thing is open. A breeze needs a way in and a way out."
    else => "This wind has no way to push air in at one opening and out at another."
  }
}

pub fn stuffy_sentence(house: House, stuffy: [Size]) -> Text {
  if stuffy.is_empty() { return "No room is stuffy." }
  if stuffy.size == house.rooms.size and stuffy.size > 1 { return "Every room is stuffy." }
  names = listed(stuffy.map(index => room_name(house, index)))
  if stuffy.size == 1 { "{names} is stuffy." } else { "{names} are stuffy." }
}

pub fn warning_sentence(house: House, warning: Warning, rooms: [Size]) -> Text {
  names = listed(rooms.map(index => room_name(house, index)))
  match (warning, rooms.size) {
    (:doorless, 1) => "{names} has no door."
    (:doorless, _) => "{names} have no door."
    (:not_bedrooms, 1) => "{names} isn't used as a bedroom, so its door may be open at night."
    (:not_bedrooms, _) => "{names} aren't used as bedrooms, so their doors may be open at night."
  }
}

// Names the walls that take over this room's private marks when it's removed, if any do.
pub fn inherited_marks_sentence(plan: Plan, removed: Size) -> Text? {
  var walls = List<Text>()
  for index, room in plan.house.rooms {
    side = room.side_private_to(plan.house.rooms[removed]) else continue
    walls.push("{room_name(plan.house, index)}'s {side_name(plan, side)}")
  }

  if walls.is_empty() { return none }
  "{listed(walls)} {if walls.size == 1 { "is" } else { "are" }} now private."
}

pub fn explain(refusal: Refusal) -> Text {
  match refusal {
    :overlap => "Another room is in the way."
    :openings_meet => "Two openings would meet."
    :too_many_rooms => "A plan can have up to {house.max_rooms} rooms."
    :no_wall => "Openings go in walls."
    :taken => "There's already an opening there."
  }
}

pub fn turn_sentence(turn: Int) -> Text {
  if turn == 0 { "The top of the plan faces north." } else { "It's turned {turning(turn)}." }
}

// The shorter way round, as in "30° to the left".
pub fn turning(degrees: Int) -> Text {
  clockwise = degrees.floor_mod(360)
  if clockwise <= 180 { "{clockwise}° to the right" } else { "{360 - clockwise}° to the left" }
}

pub fn litres(amount: Int) -> Text { amount.with_noun("litre", "litres") }

// As in "A, B and C".
pub fn listed(names: [Text]) -> Text {
  last = names.last() else return ""
  if names.size == 1 { last } else { "{names[..names.size - 1].join(", ")} and {last}" }
}
