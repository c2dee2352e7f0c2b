// The routes that are drawn on the plan, in words.
import ../rules/route { Crossing, Route }
import ../state/scene
import ../words

pub view RoutesList() {
  if scene.air.routes.is_empty() {
    <p class="empty">"No air gets through the house {scene.arrangement.phrase} in this wind."</p>
    return
  }

  <p id="routes-total" class="muted">
    "{words.litres(scene.air.leaving(:outside))} a second come into the house {scene.arrangement.phrase}, "
    "and {scene.air.entering(:outside).with_commas()} go out. Point at a route to pick it out on the plan."
  </p>
  <ol class="list routes">
    for index, route in scene.air.routes key index {
      <li
        tabindex="0"
        on.pointerenter={scene.pick_out(route)}
        on.pointerleave={scene.pick_out(none)}
        on.focus={scene.pick_out(route)}
        on.blur={scene.pick_out(none)}
      >
        <div>
          <span>{rooms_along(route)}</span>
          <small>
            "In by the {way(route.crossings[0])}, out by the {way(route.crossings[route.crossings.size - 1])}"
          </small>
        </div>
        <b>{words.litres(route.litres)}</b>
      </li>
    }
  </ol>
}

fn rooms_along(route: Route) -> Text {
  spaces = route.crossings[1..].map(crossing => crossing.from)
  spaces.map(space => words.space_name(scene.plan.house, space)).join(" → ")
}

// An opening to the outside, as in "south louvres".
fn way(crossing: Crossing) -> Text {
  opening = scene.plan.house.openings[crossing.opening]
  side = scene.plan.house.facing(opening.edge) else panic("a route's ends are in outside walls")
  "{scene.plan.outlook(side).label} {words.way_name(scene.plan.house, opening, scene.arrangement)}"
}
