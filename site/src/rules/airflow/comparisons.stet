// Proofs that compare two plans, and show that the air moves alike in both.
part of airflow

// The plans differ at most in where their openings are along their walls, and not so that this wind
// presses on one differently.
pub spec fn are_alike(one: Plan, other: Plan, wind: Wind) -> Bool {
  one.house.rooms == other.house.rooms
    and one.shelter == other.shelter
    and one.house.openings.size == other.house.openings.size
    and every i, opening in one.house.openings {
      twin = other.house.openings[i]
      twin == Opening { ..opening, edge: twin.edge }
        and one.house.spaces_beside(opening.edge) == other.house.spaces_beside(twin.edge)
        and is_beside_closed_gap(one.house.rooms, opening.edge)
          == is_beside_closed_gap(other.house.rooms, twin.edge)
        and identical(
          one.pressure_at(opening.edge, wind.from) else 0.0,
          other.pressure_at(twin.edge, wind.from) else 0.0,
        )
    }
}

// The solver is handed the same network for both, so this needn't know what it does.
pub proof fn alike_plans_blow_alike(one: Plan, other: Plan, wind: Wind, arrangement: Arrangement) {
  require are_alike(one, other, wind)
  claim if airflow(one, wind, arrangement) returns air
      and airflow(other, wind, arrangement) returns twin {
    air == twin
  }

  spec places = range_list(0, one.house.openings.size)
  prove places.map(i => crossing_at(one.house, arrangement, i))
    == places.map(i => crossing_at(other.house, arrangement, i))
}

// A grille makes no difference at a time when its door is open, or to a door that's kept shut.
pub proof fn idle_grille_changes_nothing(
  plan: Plan,
  other: Plan,
  index: Size,
  wind: Wind,
  arrangement: Arrangement,
) {
  require index < plan.house.openings.size

  spec door = plan.house.openings[index]

  require door.habit == :kept_shut or not is_shut_for_now(plan.house, door, arrangement)
  require differ_only_in(plan, other, index, Opening { ..door, has_grille: false })

  claim blow_alike(plan, other, wind, arrangement)

  spec places = range_list(0, plan.house.openings.size)
  prove places.map(i => crossing_at(plan.house, arrangement, i))
    == places.map(i => crossing_at(other.house, arrangement, i))
}

// While its door is shut for the day or the night, it's a high vent there, with the door's screen.
pub proof fn grille_works_as_vent(
  plan: Plan,
  other: Plan,
  index: Size,
  wind: Wind,
  arrangement: Arrangement,
) {
  require index < plan.house.openings.size

  spec door = plan.house.openings[index]

  require door.has_grille
    and door.habit != :kept_shut
    and is_shut_for_now(plan.house, door, arrangement)
  require differ_only_in(plan, other, index, Opening {
    edge: door.edge,
    kind: :vent,
    screen: door.screen,
  })

  claim blow_alike(plan, other, wind, arrangement)

  spec places = range_list(0, plan.house.openings.size)
  prove places.map(i => crossing_at(plan.house, arrangement, i))
    == places.map(i => crossing_at(other.house, arrangement, i))
}

// The other plan is the same, but that it has `opening` at `index`.
spec fn differ_only_in(plan: Plan, other: Plan, index: Size, opening: Opening) -> Bool {
  other == Plan { ..plan, house: other.house }
    and only_opening_is(plan.house, other.house, index, opening)
}

spec fn blow_alike(one: Plan, other: Plan, wind: Wind, arrangement: Arrangement) -> Bool {
  if airflow(one, wind, arrangement) returns air
      and airflow(other, wind, arrangement) returns twin {
    air == twin
  }
}
