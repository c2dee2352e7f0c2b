// What's odd about some rooms, and could make their figures mislead.
import ./house { House }

// They're shown in this order.
pub type Warning = doorless | not_bedrooms

// The rooms to name in it. There's no warning if there are none.
pub fn Warning.rooms(self, house: House) -> List<Size> {
  match self {
    :doorless => doorless_rooms(house)
    :not_bedrooms => only_called_bedrooms(house)
  }
}

// The rooms with no door or open doorway in their walls, whatever the habits.
fn doorless_rooms(house: House) -> List<Size> {
  claim every index: Size {
    result.has(index)
      == (index < house.rooms.size and every it in house.openings {
        house.rooms[index].rect.side_of(it.edge) is none or it.kind is :window | :louvres | :vent
      })
  }

  doors = house.openings.filter(it => it.kind is :door | :doorway)
  var found = List<Size>()
  for index, room in house.rooms {
    if not doors.any(it => room.rect.side_of(it.edge) is not none) { found.push(index) }
  }

  found
}

// The rooms that have "bed" in their names, and aren't used as bedrooms.
fn only_called_bedrooms(house: House) -> List<Size> {
  var found = List<Size>()
  for index, room in house.rooms {
    if room.kind != :bedroom and room.name.lower_ascii().contains("bed") { found.push(index) }
  }

  found
}
