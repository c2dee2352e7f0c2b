// How the figures are worked out, and what they leave out.
import widgets/shortcuts
import ../rules/idea_search
import ../rules/parts { OpeningKind }
import ../state/commands

pub view About() {
  <div class="sheet columns about">
    <section>
      <h2>"How it's worked out"</h2>
      <p>
        "Wind pushes on the walls that face it, and sucks at the others. Air goes through whatever is "
        "open, and each room lets out exactly what it takes in. Ceilings are taken as 2.7 m high."
      </p>
      <p>"Each opening has a usual size, and a screen makes it smaller:"</p>
      <p class="muted">
        {OpeningKind.all.map(kind => "{kind.label} {kind.area.to_fixed(1)} m²").join(" · ")}
      </p>
      <p>
        "A door's grille counts as a high vent while the door is shut for the day or the night. It adds "
        "nothing to a door that's open, or one that's kept shut."
      </p>
      <p>
        "The score is 100 when every room is breezy in every wind that blows. Common winds count most, "
        "and so do bedrooms at night and living rooms by day. For ideas, the page tries screened louvres "
        "in the outside walls, a vent in the inside walls except a bathroom's, and a turn of every "
        "{idea_search.turn_step}°."
      </p>
    </section>
    <section>
      <h2>"What it leaves out"</h2>
      <p>
        "It's a sketch for comparing plans together, and not an engineer's report. It knows nothing of "
        "heat, sun, fans, gusts, verandahs or dust, and a hot wind counts the same as a cool one. A room "
        "with one open window gets a little air in real life, and none here."
      </p>
      <p>
        "The samples' winds are made up. Put in the ones that people know, under Winds and site, with "
        "speeds as a weather report would give them. Plans stay in this browser."
      </p>
    </section>
    <section class="keys">
      <h2>"Keys"</h2>
      <p>
        "Tab reaches each room and opening, and Enter selects it. The arrows move an opening, or a room "
        "while Rooms is chosen, over any that are in the way. Delete removes it."
      </p>
      <shortcuts.Sheet commands={commands.all}/>
    </section>
  </div>
}
