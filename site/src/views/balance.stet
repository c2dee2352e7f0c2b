// A room's result, with the air that comes in and goes out by each of its openings.
import ../rules/gaps { is_beside_closed_gap }
import ../rules/route { Crossing }
import ../state/scene
import ../words

pub view Balance(room: Size) {
  reading = scene.results.reading(scene.occasion, room)

  <div class="balance {reading.rating().name}">
    <p id="room-air">
      <b>"{reading.rating().label} {scene.arrangement.phrase}. "</b>
      if reading.litres > 0 {
        "The breeze replaces its air {reading.changes.with_noun("time", "times")} an hour. Each second:"
      } else {
        {why_still(room)}
      }
    </p>
    if reading.litres > 0 {
      <div class="pairs">
        <Flows room={room} is_inward={true} total={reading.litres}/>
        <Flows room={room} is_inward={false} total={scene.air.leaving(:room(room))}/>
      </div>
    }
  </div>
}

fn why_still(room: Size) -> Text {
  house = scene.plan.house
  rect = house.rooms[room].rect
  ways = house.openings.filter(
    it => rect.side_of(it.edge) is not none and house.is_way_through(it, scene.arrangement)
  )
  blocked = ways.count(it => is_beside_closed_gap(house.rooms, it.edge))
  if blocked > 0 and ways.size - blocked < 2 {
    return "An opening into a closed gap carries nothing. A breeze needs a way in and a way out."
  }

  match ways.size {
    0 => "Nothing is open, so no air can get in."
    1 => "Only one thing is open. A breeze needs a way in and a way out."
    else => "This wind has no way to push air in at one opening and out at another."
  }
}

view Flows(room: Size, is_inward: Bool, total: Int) {
  house = scene.plan.house
  direction = if is_inward { "from" } else { "to" }

  <div class="flows" class.inward={is_inward} class.outward={not is_inward}>
    <h3>
      if is_inward { "Litres in: " } else { "Litres out: " } {total.with_commas()}
    </h3>
    <ul>
      for index, opening in house.openings key index {
        (first, second) = house.spaces_beside(opening.edge)
        other = if first == :room(room) { second } else { first }
        inward = Crossing { opening: index, from: other, to: :room(room) }
        outward = Crossing { opening: index, from: :room(room), to: other }
        litres = scene.air.making(if is_inward { inward } else { outward })
        if litres > 0 {
          way = if other == :outside {
            "by the {words.way_name(house, opening, scene.arrangement)}"
          } else {
            "{direction} {words.space_name(house, other)}"
          }
          <li>"{litres.with_commas()} {way}"</li>
        }
      }
    </ul>
  </div>
}
