// The routes that air takes through a house. Every flow on the page is a sum over routes, and a
// route leaves each room that it enters, so no rounding can put a room out of balance.
import ./house { Space }

// One passage through an opening, which is known by its place in the house's list.
pub data Crossing { opening: Size, from: Space, to: Space }

// `litres` is how much air goes this way each second.
pub type Route { pub readonly crossings: List<Crossing>, pub readonly litres: Int }
  claim @litres > 0 and @crossings.size > 0
  claim leads_to(@crossings, :outside)

// Whether the crossings make an unbroken path from outside to `end`.
pub spec fn leads_to(crossings: [Crossing], end: Space) -> Bool {
  if crossings.is_empty() { return end == :outside }
  crossings[0].from == :outside
    and crossings[crossings.size - 1].to == end
    and every i in 1..crossings.size { crossings[i - 1].to == crossings[i].from }
}

pub fn Route.new(take crossings: List<Crossing>, litres: Int) -> Route {
  proved require litres > 0 and crossings.size > 0 and leads_to(crossings, :outside)

  Route { crossings, litres }
}

pub fn Route.entering(self, space: Space) -> Int {
  @litres * @crossings.count(it => it.to == space)
}

pub fn Route.leaving(self, space: Space) -> Int {
  @litres * @crossings.count(it => it.from == space)
}

pub fn Route.through(self, opening: Size) -> Int {
  @litres * @crossings.count(it => it.opening == opening)
}

// The air that moves through a house for one wind and one door arrangement, in litres a second.
pub data Airflow { routes: List<Route> }

pub fn Airflow.entering(self, space: Space) -> Int { @routes.sum(route => route.entering(space)) }
pub fn Airflow.leaving(self, space: Space) -> Int { @routes.sum(route => route.leaving(space)) }
pub fn Airflow.through(self, opening: Size) -> Int { @routes.sum(route => route.through(opening)) }

// The air that makes this very crossing, in its direction.
pub fn Airflow.making(self, crossing: Crossing) -> Int {
  @routes.sum(route => route.litres * route.crossings.count(it => it == crossing))
}

// The air that enters any room equals the air that leaves it.
pub proof fn always_balances(air: Airflow, space: Space) {
  claim air.entering(space) == air.leaving(space)

  prove every route in air.routes { route.entering(space) == route.leaving(space) } by {
    path_balances(route.crossings, :outside, space)
  }
}

// A path leaves a space as often as it enters it, apart from its two ends.
proof fn path_balances(crossings: [Crossing], end: Space, space: Space) {
  require leads_to(crossings, end)

  spec at_start = if space == :outside { 1 } else { 0 }
  spec at_end = if space == end { 1 } else { 0 }
  claim crossings.count(it => it.to == space) + at_start
    == crossings.count(it => it.from == space) + at_end

  if crossings.last() is some(last) {
    path_balances(crossings[..crossings.size - 1], last.from, space)
  }
}
