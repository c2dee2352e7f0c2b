// Help for one room: the buttons that ask for it, and the answer.
import browser
import ../rules/effects { greatest_loss }
import ../rules/help_alterations { altered }
import ../rules/help_search { Help, Need }
import ../rules/house { House }
import ../rules/parts { Arrangement }
import ../rules/plan { Plan }
import ../rules/survey { stuffy_below, survey }
import ../state/help
import ../state/scene
import ../words
import ./panel
import ./proposal { Badge, Comparison, EffectLine, Mark }
import ./symbols { SunOrMoon }

// The ideas are numbered, so these have letters.
const letters = ["A", "B", "C"]

fn is_stuffy(need: Need) -> Bool {
  not need.stuffy_occasions(scene.plan, scene.results).is_empty()
}

pub view HelpOffers(room: Size) {
  needs =
    Arrangement.all.map(arrangement => Need { room, arrangement }).filter(need => is_stuffy(need))

  if needs.is_empty() { return }

  <div class="help-offers row">
    for need in needs key need.arrangement {
      // The press may save a size that airs the room.
      <button class="small" on.click={if is_stuffy(need) { panel.ask_for_help(need) }}>
        <SunOrMoon arrangement={need.arrangement}/>
        "Help this room {need.arrangement.phrase}"
      </button>
    }
  </div>
}

pub view RoomHelp() {
  // The panel may be too short for the answer. Whoever has gone on to something else is left there.
  task bring_into_sight {
    restart on help.current

    if document.active_element?.id == "help" { Window.scroll_into_view("help") }
  }

  inquiry = help.current else return
  (plan, need) = (inquiry.plan, inquiry.need)

  <section id="help" class.looking={inquiry.answer is :looking} tabindex="-1" aria-live="polite">
    <header>
      <h3>"Help for {words.room_name(plan.house, need.room)} {need.arrangement.phrase}"</h3>
      if inquiry.answer is :looking {
        <button class="small" on.click={help.close()}>"Stop"</button>
      } else {
        <button class="small ghost" on.click={help.close()}>"Close"</button>
      }
    </header>
    match inquiry.answer {
      :looking => <p class="row">
        <span class="spinner" aria-hidden="true"></span>"Looking for up to three changes…"
      </p>
      :nothing => <p>
        "No three changes would do it without making another room stuffy, or touching what's private "
        "or kept shut."
      </p>
      :found(found) => <Found plan={plan} need={need} found={found}/>
    }
  </section>
}

view Found(plan: Plan, need: Need, found: Help) {
  live now = survey(plan)
  live loss = altered(plan, found.alterations).map(next => greatest_loss(plan, next)) else none

  <ol>
    for index, alteration in found.alterations key index {
      <li>
        <Badge class="letter" label={letters[index]}/>
        <span class="change">{words.instruction(plan, alteration)}</span>
      </li>
    }
  </ol>
  <small>"Its air changes an hour, now and after:"</small>
  <ul>
    for after in need.readings(plan, found.after) key after.occasion.wind {
      before = @now.reading(after.occasion, after.room)
      <li class="figure">
        <Comparison
          label={words.wind_name(plan.winds[after.occasion.wind])}
          before={before.changes}
          after={after.changes}
        />
        if after.changes < stuffy_below { ", " <b>"still stuffy"</b> }
      </li>
    }
    if @loss is some(effect) {
      <li class="loss"><EffectLine plan={plan} effect={effect}/></li>
    }
  </ul>
  <footer>
    <b id="help-score">"Score {found.after.score(plan).points()}"</b>
    <button class="small primary" on.click={help.adopt(plan, found)}>"Try these"</button>
  </footer>
}

pub view HelpMarks(house: House, found: Help) {
  for index, alteration in found.alterations key index {
    <Mark class="help-mark" label={letters[index]} edge={alteration.edge(house)}/>
  }
}
