// Houses that are small enough to work out by hand.
import ../grid { Edge, Rect }
import ../house { House, Opening, Room }
import ../parts { RoomKind }
import ../plan { Plan }
import ../survey { survey }
import ../wind { Wind }

pub fn upright(x: Int, y: Int) -> Edge { Edge { x, y, is_upright: true } }
pub fn level(x: Int, y: Int) -> Edge { Edge { x, y, is_upright: false } }

pub fn room(kind: RoomKind, left: Int, top: Int, right: Int, bottom: Int) -> Room {
  Room { name: kind.label, kind, rect: Rect { left, top, right, bottom } }
}

// A living room of 4 by 3 metres, with a bedroom of 3 by 3 to its right. Air can come in by louvres
// on the left, go through the door between them, and leave by a window on the right.
pub fn two_rooms() -> House {
  var built = House.empty()
  built.add_room(room(:living, 2, 2, 6, 5))
  built.add_room(room(:bedroom, 6, 2, 9, 5))
  built.add_opening(Opening { edge: upright(2, 3), kind: :louvres })
  built.add_opening(Opening { edge: upright(6, 3), kind: :door })
  built.add_opening(Opening { edge: upright(9, 3), kind: :window })
  built
}

// A bedroom of 3 by 3 metres, with louvres in the middle of its left wall and a window opposite.
pub fn lone_bedroom(left: Int, top: Int) -> House {
  var built = House.empty()
  built.add_room(room(:bedroom, left, top, left + 3, top + 3))
  built.add_opening(Opening { edge: upright(left, top + 1), kind: :louvres })
  built.add_opening(Opening { edge: upright(left + 3, top + 1), kind: :window })
  built
}

// Three small halls, which together make a closed gap of the square outside the lone bedroom's
// window.
pub fn halls_round_window(lone: House) -> List<Room> {
  Edge { x, y, .. } = lone.openings[1].edge
  [(x, y - 1), (x + 1, y), (x, y + 1)].map(
    ((left, top)) => room(:hall, left, top, left + 1, top + 1)
  )
}

// The first room's air changes an hour in the first wind, by day and at night.
pub fn first_room_changes(plan: Plan) -> List<Int> {
  survey(plan).readings.filter(it => it.room == 0 and it.occasion.wind == 0).map(it => it.changes)
}

// It reaches the walls at 2.5 metres a second.
pub fn westerly() -> Wind {
  Wind { name: "Westerly", from: :west, speed: 18, by_day: :often, at_night: :often }
}

pub fn plan_of(built: House) -> Plan {
  Plan { name: "Test", house: built, turn: 0, winds: [westerly()], shelter: :scattered }
}

// A bedroom of 4 by 4 metres in a faint westerly, with a window for the night on that side and
// louvres opposite.
pub fn faint_wind_plan() -> Plan {
  var built = House.empty()
  built.add_room(room(:bedroom, 2, 2, 6, 6))
  built.add_opening(Opening {
    edge: upright(2, 3),
    kind: :window,
    screen: :security,
    habit: :night_only,
  })

  built.add_opening(Opening { edge: upright(6, 3), kind: :louvres, screen: :security })
  faint = Wind { ..westerly(), speed: 5, by_day: :mostly, at_night: :mostly }
  Plan { ..plan_of(built), winds: [faint] }
}
