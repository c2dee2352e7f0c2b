// What the marks on the plan mean.
import ../rules/gaps { courtyard_from }
import ../state/scene
import ./symbols { ClosedGap, Grille, Symbol }

pub view Key() {
  <ul class="key" aria-label="Key">
    <li>
      <Sample><path class="air" d="M-46 -9H18V-20L46 0L18 20V9H-46Z"/></Sample>
      "Air (wider is more)"
    </li>
    <li><Sample><Symbol kind={:door} is_open={false}/></Sample>"Shut"</li>
    <li><Sample><Symbol kind={:window} screen={:security}/></Sample>"With a screen"</li>
    <li>
      <Sample><Grille transform="scale(1.4)"/></Sample>"Grille (lets air through a shut door)"
    </li>
    <li><Sample><path class="private" d="M-46 0H46"/></Sample>"Private wall"</li>
    <li>
      <Sample><ClosedGap outline="M-46 -22H46V22H-46Z" pattern="key-hatching"/></Sample>
      "Closed gap (under {courtyard_from} m², so no air)"
    </li>
    <li>"Numbers are air changes an hour."</li>
    <li class="motion">
      <label>
        <input type="checkbox" checked={scene.is_animated} on.change={scene.animate(checked)}/>
        "Animate"
      </label>
    </li>
  </ul>
}

view Sample(children: view()) {
  <svg viewBox="-50 -25 100 50" aria-hidden="true">children()</svg>
}
