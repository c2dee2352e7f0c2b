// Plans to start from. The houses and their winds are made up.
import json
import ./grid { Edge, Rect, Side }
import ./house { House, Opening, Room }
import ./parts { Habit, OpeningKind, RoomKind, Screen }
import ./plan { Plan }
import ./wind { Wind }

pub table Sample | label: Str {
  three_bedroom  | "Three-bedroom house"
  breezeway      | "Breezeway house"
  empty          | "Empty site"
}

pub fn Sample.plan(self) -> Plan {
  house = match self {
    :three_bedroom => three_bedroom_house()
    :breezeway => breezeway_house()
    :empty => House.empty()
  }

  winds: List<Wind> = [
    Wind { name: "Steady wind", from: :south_east, speed: 16, by_day: :mostly, at_night: :often },
    Wind { name: "Light breeze", from: :east, speed: 9, by_day: :not_at_all, at_night: :mostly },
    Wind {
      name: "Storm wind",
      from: :north_west,
      speed: 22,
      by_day: :often,
      at_night: :now_and_then,
    },
  ]

  Plan { name: @label, house, turn: 0, winds, shelter: :scattered }
}

fn three_bedroom_house() -> House {
  rooms = [
    room("Living room", :living, (3, 2), (9, 8)),
    room("Kitchen", :kitchen, (3, 8), (8, 11)),
    room("Bedroom 1", :bedroom, (9, 2), (13, 6), private_sides: [:left]),
    room("Bedroom 2", :bedroom, (13, 2), (17, 6), private_sides: [:left]),
    room("Bedroom 3", :bedroom, (14, 6), (17, 11), private_sides: [:top]),
    room("Hall", :hall, (9, 6), (14, 8)),
    room("Bathroom", :bathroom, (11, 8), (14, 11)),
    room("Laundry", :laundry, (8, 8), (11, 11)),
  ]

  build(rooms, [
    across(4, 2, :louvres, screen: :security),
    across(7, 2, :door, screen: :security, habit: :day_only),
    down(3, 4, :window, screen: :security, habit: :kept_shut),
    across(5, 8, :doorway),
    across(4, 11, :louvres, screen: :security),
    down(9, 7, :doorway),
    across(11, 2, :window, screen: :security),
    across(10, 6, :door, habit: :day_only),
    across(15, 2, :window, screen: :security),
    across(13, 6, :door, habit: :day_only),
    down(17, 9, :louvres, screen: :security),
    down(14, 7, :door, habit: :day_only),
    across(12, 8, :door, habit: :kept_shut),
    across(12, 11, :window, screen: :fly),
    across(10, 8, :doorway),
    across(9, 11, :door, screen: :security, habit: :day_only),
  ])
}

// Two wings with an open way between them, so that every room has two outside walls or more.
fn breezeway_house() -> House {
  rooms = [
    room("Living room", :living, (2, 3), (8, 7)),
    room("Kitchen", :kitchen, (2, 7), (5, 10)),
    room("Bathroom", :bathroom, (5, 7), (8, 10)),
    room("Bedroom 1", :bedroom, (11, 3), (16, 6), private_sides: [:bottom]),
    room("Bedroom 2", :bedroom, (11, 6), (16, 10)),
  ]

  build(rooms, [
    across(3, 3, :louvres, screen: :security),
    across(6, 3, :louvres, screen: :security),
    down(8, 5, :door, screen: :security),
    across(3, 7, :doorway),
    across(3, 10, :louvres, screen: :security),
    down(8, 8, :door, habit: :kept_shut),
    across(6, 10, :louvres, screen: :fly),
    down(11, 4, :door, habit: :day_only),
    across(13, 3, :louvres, screen: :security),
    down(16, 4, :louvres, screen: :security),
    down(11, 7, :door, habit: :day_only),
    across(13, 10, :louvres, screen: :security),
    down(16, 7, :louvres, screen: :security, habit: :day_only),
  ])
}

fn room(
  name: Str,
  kind: RoomKind,
  from: (Int, Int),
  to: (Int, Int),
  private_sides: List<Side> = [],
) -> Room {
  Room {
    name,
    kind,
    rect: Rect { left: from.0, top: from.1, right: to.0, bottom: to.1 },
    private_sides,
  }
}

fn across(
  x: Int,
  y: Int,
  kind: OpeningKind,
  screen: Screen = :bare,
  habit: Habit = :left_open,
) -> Opening {
  Opening { edge: Edge { x, y, is_upright: false }, kind, screen, habit }
}

fn down(
  x: Int,
  y: Int,
  kind: OpeningKind,
  screen: Screen = :bare,
  habit: Habit = :left_open,
) -> Opening {
  Opening { edge: Edge { x, y, is_upright: true }, kind, screen, habit }
}

fn build(rooms: [Room], openings: [Opening]) -> House {
  var built = House.empty()
  for room in rooms {
    built.add_room(room) catch _ { panic("a sample's rooms overlap") }
  }

  for opening in openings {
    built.add_opening(opening) catch _ { panic("a sample's opening isn't in a blank wall") }
  }

  built
}

test "each sample can be built, saved and read back" {
  for sample in Sample.all {
    expect Plan.read(json.encode(sample.plan())) == sample.plan()
  }
}
