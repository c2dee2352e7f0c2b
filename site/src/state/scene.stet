// What's being looked at: one wind and one door arrangement.
import ../rules/airflow { airflow }
import ../rules/parts { Arrangement }
import ../rules/route { Route }
import ../rules/survey { Occasion }
import ./gesture
import ./project

var chosen = Occasion { wind: 0, arrangement: :day }

// The route that's being pointed at. If the air stops going that way, nothing is picked out.
pub var picked_route: Route? = none

// Endless movement bothers some people, and runs down a battery.
pub var is_animated = true

pub live plan = gesture.draft else project.plan

// Undo can take away the wind that was chosen.
pub live occasion = Occasion { ..@chosen, wind: min(@chosen.wind, @plan.winds.size - 1) }
pub live wind = @plan.winds[@occasion.wind]
pub live arrangement = @occasion.arrangement

pub live results = survey.survey(@plan)
pub live score = @results.score(@plan)
pub live air = airflow(@plan, @wind, @arrangement)

pub fn show(next: Occasion) { @chosen = next }
pub fn show_wind(index: Size) { @chosen.wind = index }
pub fn show_arrangement(next: Arrangement) { @chosen.arrangement = next }
pub fn pick_out(route: Route?) { @picked_route = route }
pub fn animate(is_on: Bool) { @is_animated = is_on }
