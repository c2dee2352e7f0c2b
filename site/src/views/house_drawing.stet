// The layers that draw the house itself.
import ../drawing/geometry { centre_of, metre, middle_of }
import ../drawing/labels { Layout, Line }
import ../rules/grid { Rect, Side }
import ../rules/house { House, Opening }
import ../state/scene
import ../state/selection { Selection }
import ../words
import ./symbols { ClosedGap, Symbol }

pub view Area(rect: Rect, inset: F64 = 0.0, ...rect) {
  <rect
    x={F64(rect.left) * metre + inset}
    y={F64(rect.top) * metre + inset}
    width={F64(rect.width()) * metre - 2.0 * inset}
    height={F64(rect.depth()) * metre - 2.0 * inset}
    ...
  />
}

pub view Floors() {
  for index, room in scene.plan.house.rooms key index { <Area rect={room.rect} class="shadow"/> }
  <ClosedGap outline={geometry.gap_path(scene.plan.house)} pattern="plan-hatching"/>
  for index, room in scene.plan.house.rooms key index {
    <Choosable choice={:room(index)} label="Room: {words.room_name(scene.plan.house, index)}">
      <Area
        rect={room.rect}
        class="floor {scene.results.reading(scene.occasion, index).rating().name}"
      />
      <Area rect={room.rect} inset={14.0} class="halo"/>
    </Choosable>
  }
}

pub view Walls() {
  for index, room in scene.plan.house.rooms key index {
    for side in Side.all {
      if room.private_sides.has(side) {
        <path class="private-wall" d={geometry.lining(room.rect, side)}/>
      }
    }
  }
  <path class="walls" d={geometry.wall_path(scene.plan.house)}/>
}

pub view Openings() {
  for index, opening in scene.plan.house.openings key index {
    <Choosable
      class="opening"
      choice={:opening(index)}
      label={words.opening_name(scene.plan, opening)}
    >
      middle = middle_of(opening.edge)
      <circle class="halo" cx={middle.x} cy={middle.y} r="60"/>
      <Placed house={scene.plan.house} opening={opening}/>
    </Choosable>
  }
}

// Lets the keyboard reach a part of the plan. A key that acts on the selection selects this part
// first, and then goes on to the drawing's own handler. A held Delete doesn't, since the focus has
// passed to the next part by the time that it repeats.
view Choosable(choice: Selection, label: Str, children: view(), ...g) {
  <g
    class.selected={choice == selection.current}
    role="button"
    tabindex="0"
    aria-label={label}
    on.keydown={
      is_removal = event.key is "Delete" | "Backspace" and not event.repeat
      if event.key.starts_with("Arrow") or is_removal { selection.choose(choice) }
      if event.key is "Enter" | " " {
        event.prevent_default()
        selection.choose(choice)
        Window.focus("inspector")
      }
    }
    ...
  >
    children()
  </g>
}

pub view Placed(house: House, opening: Opening) {
  middle = middle_of(opening.edge)

  <g transform="translate({middle.x} {middle.y}) rotate({swing_angle(house, opening)})">
    <Symbol
      kind={opening.kind}
      screen={opening.screen}
      is_open={house.is_open(opening, scene.arrangement)}
      has_grille={opening.has_grille}
    />
  </g>
}

// Turns a symbol so that its screen is outdoors, and its door swings indoors and away from a hall.
fn swing_angle(house: House, opening: Opening) -> Int {
  swings_back = match house.spaces_beside(opening.edge) {
    (:outside, _) => false
    (_, :outside) => true
    (_, :room(index)) => house.rooms[index].kind == :hall
  }

  (if opening.edge.is_upright { -90 } else { 0 }) + if swings_back { 180 } else { 0 }
}

pub view Labels() {
  for index, room in scene.plan.house.rooms key index {
    reading = scene.results.reading(scene.occasion, index)
    name = labels.fit(words.room_name(scene.plan.house, index), room.rect)
    rating = reading.rating()
    layout = Layout.of(room.rect)
    centre = centre_of(room.rect)
    turn = if layout == :upright { " rotate(-90)" } else { "" }
    <g class="room-label {rating.name}" transform="translate({centre.x} {centre.y}){turn}">
      if layout == :stacked {
        <Fitted class="room-name" y="-0.7em" line={name}/>
        <Fitted class="room-result" y="0.35em" line={labels.fit(rating.label, room.rect)}/>
        <Fitted class="room-changes" y="1.3em" line={labels.fit("{reading.changes}", room.rect)}/>
      } else {
        result = labels.fit("{rating.label} · {reading.changes}", room.rect)
        <Fitted class="room-name" y="-0.18em" line={name}/>
        <Fitted class="room-result" y="1.05em" line={result}/>
      }
    </g>
  }
}

view Fitted(line: Line, ...text) {
  <text
    style.--fits="{line.size}px"
    textLength={line.squeezed_to}
    lengthAdjust="spacingAndGlyphs"
    ...
  >
    {line.text}
  </text>
}
