// The sets of alterations that are worth trying. Of those that differ only by where along a wall an
// opening does its job, there's just one.
import ./advice { Job }
import ./alterations { Alteration }
import ./house { Space }
import ./plan { Plan }

pub const max_alterations = 3

// Two alterations with one role move the air alike.
type Role = swap(Size) | add(Job)

fn role_of(plan: Plan, alteration: Alteration) -> Role {
  match alteration {
    :swap(index) => :swap(index)
    :add(opening) => :add(advice.job_at(plan, opening.edge))
  }
}

// The order of a house's openings can tip a result's rounding, so a set is always made in this one.
fn Role.order(self) -> (Bool, Int, Int, Bool, List<u64>) {
  match self {
    :swap(index) => (false, index, 0, false, [])
    :add(Job { wall, pressures }) =>
      (true, number_of(wall.spaces.0), number_of(wall.spaces.1), wall.is_upright, pressures)
  }
}

fn number_of(space: Space) -> Int {
  if space is :room(index) { index } else { -1 }
}

// The alterations that have one role, nearest the middle first.
data Group { role: Role, members: List<Alteration> }

// A large plan has too many sets to list, so they're made a few at a time, from shorter ones.
pub type Sets { groups: List<Group> }

pub fn Sets.new(plan: Plan) -> Sets {
  choices = alterations.choices(plan)
  roles = Set.of(choices.map(it => role_of(plan, it))).keys()
  Sets {
    groups: roles.map(role => Group {
      role,
      members: choices.filter(it => role_of(plan, it) == role),
    }),
  }
}

// Every set that there's room to add to, shortest first.
pub fn Sets.starts(self, plan: Plan) -> List<List<Alteration>> {
  singles = @longer(plan, [])
  [List<Alteration>()] + singles + singles.flat_map(it => @longer(plan, it))
}

// The sets that have one more alteration at the end.
pub fn Sets.longer(self, plan: Plan, start: [Alteration]) -> List<List<Alteration>> {
  last = start.last().map(it => role_of(plan, it).order())
  var found = List<List<Alteration>>()
  for group in @groups {
    if last is some(order) and group.role.order() < order { continue }
    if group.members.first_where(it => not start.has(it)) is some(next) {
      found.push(start + [next])
    }
  }

  found
}
