// Every room's result in every wind and door arrangement.
import fields
import extra/data_table
import ../rules/parts { Arrangement }
import ../rules/survey { Occasion }
import ../state/scene
import ../words

data RoomRow { index: Int, name: Text }
RoomRow is fields.Fields

live rows = List.filled_by(scene.plan.house.rooms.size, index => {
  RoomRow { index, name: words.room_name(scene.plan.house, index) }
})

// The days come first and then the nights, so that each is easy to read across.
live occasions = Arrangement.all.flat_map(arrangement => {
  List.filled_by(scene.plan.winds.size, wind => Occasion { wind, arrangement })
})

fn field_for(occasion: Occasion) -> Text { "{occasion.arrangement.name}_{occasion.wind}" }

fn heading_for(occasion: Occasion) -> Text {
  "{occasion.arrangement.label}: {words.wind_name(scene.plan.winds[occasion.wind])}"
}

pub view ResultsTable() {
  live columns = [data_table.column("name", "Room")]
    + @occasions.map(it => data_table.column(field_for(it), heading_for(it), has_data: false))
  live table = data_table.table(@rows, row => "{row.index}", @columns, is_paged: false)

  <section id="results" class="sheet">
    <h2>"Every room in every wind"</h2>
    <p class="muted">
      "Each number is how many times an hour the breeze replaces the room's air. "
      "Under {survey.stuffy_below} is stuffy, and {survey.breezy_from} or more is breezy. "
      "Choose one to see it on the plan."
    </p>
    <data_table.Table table={@table} label="Results" empty="There are no rooms yet.">
      view cell(row, field) {
        if @occasions.first_where(it => field_for(it) == field) is some(occasion) {
          <Result row={row} occasion={occasion}/>
        } else {
          {row.name}
        }
      }
    </data_table.Table>
  </section>
}

view Result(row: RoomRow, occasion: Occasion) {
  reading = scene.results.reading(occasion, row.index)

  <button
    class="plain result {reading.rating().name}"
    aria-label="{row.name}, {heading_for(occasion)}, {reading.rating().label}, {reading.changes}"
    aria-pressed={occasion == scene.occasion}
    on.click={
      scene.show(occasion)
      Window.scroll_into_view("stage")
    }
  >
    <span>{reading.rating().label}</span>
    <b>{reading.changes}</b>
  </button>
}
