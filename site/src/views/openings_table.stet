// A list of the openings to go through with the family, one by one.
import fields
import extra/data_table
import ../state/scene
import ../state/selection
import ../words
import ./opening_editor { HabitSelect, ScreenSelect }

data OpeningRow { index: Int, place: Text, kind: Text, litres: Int }
OpeningRow is fields.Fields

live rows = List.filled_by(scene.plan.house.openings.size, index => {
  opening = scene.plan.house.openings[index]
  place = words.wall_name(scene.plan, opening.edge)
  kind = "{opening.kind.label}{if opening.has_grille { " with a grille" } else { "" }}"
  OpeningRow { index, place, kind, litres: scene.air.through(index) }
})

pub view OpeningsTable() {
  live columns = [
    data_table.column("place", "Where"),
    data_table.column("kind", "Opening"),
    data_table.column("habit", "What people do", has_data: false),
    data_table.column("screen", "Screen", has_data: false),
    data_table.column("litres", "Litres a second"),
  ]
  live table =
    data_table.table(@rows, row => "{row.index}", @columns, default_sort: "place", is_paged: false)

  <section id="openings" class="sheet">
    <h2>"What really gets left open"</h2>
    <p class="muted">
      "Dust, dogs, mosquitoes, safety or privacy can all keep a window shut. Go through these together. "
      "The last column is for “{words.wind_name(scene.wind)}” {scene.arrangement.phrase}."
    </p>
    <data_table.Table table={@table} label="Openings" empty="There are no openings yet.">
      view cell(row, field) { <Cell row={row} field={field}/> }
    </data_table.Table>
  </section>
}

view Cell(row: OpeningRow, field: Str) {
  opening = scene.plan.house.openings.get(row.index) else return
  name = words.opening_name(scene.plan, opening)

  match field {
    "place" => {
      <button
        class="link"
        aria-label="Show {name}"
        on.click={
          selection.choose(:opening(row.index))
          Window.scroll_into_view("stage")
        }
      >
        {row.place}
      </button>
    }
    "kind" => {
      {row.kind}
      if scene.plan.house.is_always_shut_at_night(opening) {
        <small class="muted">" (always shut at night)"</small>
      }
    }
    "habit" => <HabitSelect index={row.index} opening={opening} aria-label="Use of {name}"/>
    "screen" => <ScreenSelect index={row.index} opening={opening} aria-label="Screen on {name}"/>
    else => <span class="litres">{row.litres.with_commas()}</span>
  }
}
