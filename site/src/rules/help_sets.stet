// The sets of alterations that are worth trying for a room's help. Of those that differ only by
// where along a wall an opening does its job, there's just one.
import ./airflow
import ./help_alterations { Alteration, are_made, are_on_offer, is_on_offer, new_openings }
import ./house { Opening, Space }
import ./offers { Job }
import ./plan { Plan }

// Two alterations with one role move the air alike.
type Role = swap(Size) | add(Job)

fn role_of(plan: Plan, alteration: Alteration) -> Role {
  match alteration {
    :swap(index) => :swap(index)
    :add(opening) => :add(offers.job_at(plan, opening.edge))
  }
}

// The order of a house's openings can tip a result's rounding, so a set is always made in this one.
fn Role.order(self) -> (Bool, Int, Int, Bool, List<u64>) {
  match self {
    :swap(index) => (false, index, 0, false, [])
    :add(Job { wall, pressures }) =>
      (true, number_of(wall.spaces.0), number_of(wall.spaces.1), wall.is_upright, pressures)
  }
}

fn number_of(space: Space) -> Int {
  if space is :room(index) { index } else { -1 }
}

pub spec fn is_in_order(plan: Plan, set: [Alteration]) -> Bool {
  every i in 1..set.size {
    not (role_of(plan, set[i]).order() < role_of(plan, set[i - 1]).order())
  }
}

pub spec fn have_same_roles(plan: Plan, one: [Alteration], other: [Alteration]) -> Bool {
  one.size == other.size and every i, it in one { role_of(plan, it) == role_of(plan, other[i]) }
}

// The alterations that have one role, nearest the middle first.
data Group { role: Role, members: List<Alteration> }

// A large plan has too many sets to list, so they're made a few at a time, from shorter ones.
pub type Sets { pub readonly plan: Plan, groups: List<Group> }
  claim every group in @groups {
    every it: Alteration {
      group.members.has(it) == (is_on_offer(@plan, it) and role_of(@plan, it) == group.role)
    }
  }
  claim every it: Alteration {
    if is_on_offer(@plan, it) {
      any group in @groups { group.role == role_of(@plan, it) }
    }
  }

pub fn Sets.new(plan: Plan) -> Sets {
  claim identical(result.plan, plan)

  choices = help_alterations.choices(plan)
  roles = Set.of(choices.map(it => role_of(plan, it))).keys()
  groups =
    roles.map(role => Group { role, members: choices.filter(it => role_of(plan, it) == role) })
  Sets { plan, groups }
}

// Every set of up to two, shortest first.
pub fn Sets.starts(self) -> List<List<Alteration>> {
  claim every start in result {
    start.size <= 2 and are_on_offer(@plan, start) and is_in_order(@plan, start)
  }

  claim every set: List<Alteration> {
    if set.size <= 2 and are_on_offer(@plan, set) and is_in_order(@plan, set) {
      any twin in result { have_same_roles(@plan, set, twin) }
    }
  }

  singles = @longer([])
  pairs = singles.flat_map(it => @longer(it))
  prove every set: List<Alteration> {
    if set.size == 2 and are_on_offer(@plan, set) and is_in_order(@plan, set) {
      any twin in pairs { have_same_roles(@plan, set, twin) }
    }
  } by {
    if set.size == 2 and are_on_offer(@plan, set) and is_in_order(@plan, set) {
      if singles.first_where(it => have_same_roles(@plan, [set[0]], it)) is some(start) {
        prove goes_on_from(@plan, start, set)
        prove any twin in @longer(start) { have_same_roles(@plan, set, twin) }
      }
    }
  }

  [List<Alteration>()] + singles + pairs
}

// The sets that have one more alteration at the end.
pub fn Sets.longer(self, start: [Alteration]) -> List<List<Alteration>> {
  claim if are_on_offer(@plan, start) and is_in_order(@plan, start) {
    every set in result {
      set.size == start.size + 1 and are_on_offer(@plan, set) and is_in_order(@plan, set)
    }
  }

  claim every set: List<Alteration> {
    if goes_on_from(@plan, start, set) {
      any twin in result { have_same_roles(@plan, set, twin) }
    }
  }

  nexts = @next_after(start)
  found = nexts.map(next => start + [next])
  prove every set: List<Alteration> {
    if goes_on_from(@plan, start, set) {
      any twin in found { have_same_roles(@plan, set, twin) }
    }
  } by {
    if goes_on_from(@plan, start, set) { one_is_spare(@plan, start, set) }
  }

  found
}

// The set has one more alteration in its last role than `start` has, so they can't all be taken.
proof fn one_is_spare(plan: Plan, start: [Alteration], set: [Alteration]) {
  require goes_on_from(plan, start, set)
  claim any it in set {
    role_of(plan, it) == role_of(plan, set[start.size]) and can_follow(plan, start, it)
  }

  spec role = role_of(plan, set[start.size])
  prove not start.has(set[start.size])
    or (start.size > 0 and role_of(plan, set[0]) == role and not start.has(set[0]))
    or (start.size > 1 and role_of(plan, set[1]) == role and not start.has(set[1]))
}

// It's a set of up to three, and all but its last have the roles that `start` has.
pub spec fn goes_on_from(plan: Plan, start: [Alteration], set: [Alteration]) -> Bool {
  set.size <= 3
    and set.size == start.size + 1
    and are_on_offer(plan, set)
    and is_in_order(plan, set)
    and have_same_roles(plan, set[..start.size], start)
}

// For each role that may come next, the first of its alterations that isn't taken.
fn Sets.next_after(self, start: [Alteration]) -> List<Alteration> {
  claim every it in result { can_follow(@plan, start, it) }
  claim every it: Alteration {
    if can_follow(@plan, start, it) {
      any twin in result { role_of(@plan, twin) == role_of(@plan, it) }
    }
  }

  @groups
    .filter(
      group => start.is_empty()
        or not (group.role.order() < role_of(@plan, start[start.size - 1]).order())
    )
    .filter_map(group => group.members.first_where(it => not start.has(it)))
}

spec fn can_follow(plan: Plan, start: [Alteration], next: Alteration) -> Bool {
  is_on_offer(plan, next)
    and not start.has(next)
    and if start.last() is some(last) {
      not (role_of(plan, next).order() < role_of(plan, last).order())
    }
}

// This is why the search may skip the other sets that have the same roles.
pub proof fn same_roles_are_alike(
  plan: Plan,
  set: [Alteration],
  twin: [Alteration],
  one: Plan,
  other: Plan,
) {
  require are_on_offer(plan, set) and are_on_offer(plan, twin) and have_same_roles(plan, set, twin)
  require are_made(plan, set, one) and are_made(plan, twin, other)
  claim every wind in plan.winds { airflow.are_alike(one, other, wind) }

  same_roles_add_alike(plan, set, twin)
}

pub proof fn same_roles_cut_alike(plan: Plan, set: [Alteration], twin: [Alteration]) {
  require have_same_roles(plan, set, twin)
  claim set.count(it => it is :add(_)) == twin.count(it => it is :add(_))

  if set.size > 0 {
    same_roles_cut_alike(plan, set[..set.size - 1], twin[..set.size - 1])
  }
}

proof fn same_roles_add_alike(plan: Plan, set: [Alteration], twin: [Alteration]) {
  require are_on_offer(plan, set) and are_on_offer(plan, twin) and have_same_roles(plan, set, twin)
  claim new_openings(set).size == new_openings(twin).size
  claim every i, it in new_openings(set) { do_same_job(plan, it, new_openings(twin)[i]) }

  if set.size > 0 {
    same_roles_add_alike(plan, set[..set.size - 1], twin[..set.size - 1])
  }
}

spec fn do_same_job(plan: Plan, one: Opening, other: Opening) -> Bool {
  offers.is_on_offer(plan, one)
    and offers.is_on_offer(plan, other)
    and offers.job_at(plan, one.edge) == offers.job_at(plan, other.edge)
}
