// Every room's result in every wind and door arrangement.
import fields
import extra/data_table
import ../rules/parts { Arrangement }
import ../rules/survey { Occasion }
import ../state/scene
import ../words

data RoomRow { index: Int, name: Text, used_as: Text }
RoomRow is fields.Fields

live rows = List.filled_by(scene.plan.house.rooms.size, index => {
  house = scene.plan.house
  RoomRow { index, name: words.room_name(house, index), used_as: house.rooms[index].kind.label }
})

pub view ResultsTables() {
  <section id="results" class="sheet">
    <h2>"Every room in every wind"</h2>
    <p class="muted">
      "Each number is how many times an hour the breeze replaces the room's air. "
      "Under {survey.stuffy_below} is stuffy, and {survey.breezy_from} or more is breezy. "
      "Choose one to see it on the plan."
    </p>
    <div class="times" style.--winds={scene.plan.winds.size}>
      for arrangement in Arrangement.all { <ResultsTable arrangement={arrangement}/> }
    </div>
  </section>
}

// Each wind's column is known by the wind's place in the list.
view ResultsTable(arrangement: Arrangement) {
  live columns = [
    data_table.column("name", "Room"),
    data_table.column("used_as", "Used as", sortable: false),
  ]
    + List.filled_by(scene.plan.winds.size, index => {
      data_table.column("{index}", words.wind_name(scene.plan.winds[index]), has_data: false)
    })

  live table = data_table.table(@rows, row => "{row.index}", @columns, is_paged: false)
  live heading = words.heading(scene.plan.house, arrangement)

  <div>
    <h3>{@heading}</h3>
    <data_table.Table table={@table} label={@heading} empty="There are no rooms yet.">
      view cell(row, field) {
        if field.to_int() is some(wind) {
          <Result row={row} occasion={Occasion { wind, arrangement }}/>
        } else if field == "used_as" {
          <span class="used-as">{row.used_as}</span>
        } else {
          {row.name}
        }
      }
    </data_table.Table>
  </div>
}

view Result(row: RoomRow, occasion: Occasion) {
  reading = scene.results.reading(occasion, row.index)
  wind = words.wind_name(scene.plan.winds[occasion.wind])

  <button
    class="plain result {reading.rating().name}"
    aria-label="{row.name}, {occasion.arrangement.label}: {wind}, {reading.rating().label}, {reading.changes}"
    aria-pressed={occasion == scene.occasion}
    on.click={
      scene.show(occasion)
      Window.scroll_into_view("stage")
    }
  >
    <span>{reading.rating().label}</span>
    <b>{reading.changes}</b>
  </button>
}
