// A room's result, with the air that comes in and goes out by each of its openings.
import ../rules/route { Crossing }
import ../state/scene
import ../words

pub view Balance(room: Size) {
  reading = scene.results.reading(scene.occasion, room)

  <div class="balance {reading.rating().name}">
    <p id="room-air">
      <b>"{reading.rating().label} {scene.arrangement.phrase}. "</b>
      if reading.litres > 0 {
        "The breeze replaces its air {reading.changes.with_noun("time", "times")} an hour. Each second:"
      } else {
        {words.why_still(scene.plan.house, room, scene.arrangement)}
      }
    </p>
    if reading.litres > 0 {
      <div class="pairs">
        <Flows room={room} is_inward={true} total={reading.litres}/>
        <Flows room={room} is_inward={false} total={scene.air.leaving(:room(room))}/>
      </div>
    }
  </div>
}

view Flows(room: Size, is_inward: Bool, total: Int) {
  house = scene.plan.house
  direction = if is_inward { "from" } else { "to" }

  <div class="flows" class.inward={is_inward} class.outward={not is_inward}>
    <h3>
      if is_inward { "Litres in: " } else { "Litres out: " } {total.with_commas()}
    </h3>
    <ul>
      for index, opening in house.openings key index {
        (first, second) = house.spaces_beside(opening.edge)
        other = if first == :room(room) { second } else { first }
        inward = Crossing { opening: index, from: other, to: :room(room) }
        outward = Crossing { opening: index, from: :room(room), to: other }
        litres = scene.air.making(if is_inward { inward } else { outward })
        if litres > 0 {
          way = if other == :outside {
            "by the {words.way_name(house, opening, scene.arrangement)}"
          } else {
            "{direction} {words.space_name(house, other)}"
          }
          <li>"{litres.with_commas()} {way}"</li>
        }
      }
    </ul>
  </div>
}
