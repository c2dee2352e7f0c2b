// The pieces that an idea and a room's help both use to show a change.
import ../drawing/geometry { middle_of }
import ../rules/effects { Effect }
import ../rules/grid { Edge }
import ../rules/plan { Plan }
import ../words

// A change's number or letter, in a list.
pub view Badge(label: Str, ...span) {<span class="list-badge" aria-hidden="true" ...>{label}</span>}

// The same, on the plan.
pub view Mark(label: Str, edge: Edge, ...g) {
  middle = middle_of(edge)

  <g class="plan-mark" transform="translate({middle.x} {middle.y})" aria-hidden="true" ...>
    <circle r="27"/>
    <text>{label}</text>
  </g>
}

// As in "Kitchen at night: 17 → 10", with the two figures on one line.
pub view Comparison(label: Str, before: Int, after: Int) {
  "{label}: " <span class="before-after">"{before} → {after}"</span>
}

// A room's gain or loss.
pub view EffectLine(plan: Plan, effect: Effect) {
  <Comparison label={words.effect_label(plan, effect)} before={effect.before} after={effect.after}/>
}
