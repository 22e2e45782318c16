// What the page says of the seasons.
import ../rules/body { Body }
import ../rules/seasons { season_of, steps_per_season }
import ../rules/timing { steps_per_second }

// The season that the next step falls in, once the world has taken this many.
pub fn season_line(steps: Int) -> Text {
  season = season_of(steps + 1)
  seconds = (steps_per_season - steps % steps_per_season).ceil_div(steps_per_second)
  clock = "{seconds / 60}:{(seconds % 60).zero_pad(2)}"
  "{season.title}: the {season.rich.name} river is rich for {clock}."
}

// The message that's due after this step, if it was a season's last.
pub fn season_report(step: Int, bodies: [Body]) -> Text? {
  if step % steps_per_season != 0 { return none }
  fed = bodies.count(body => not body.is_hungry())
  "{season_of(step).title} is over. {fed} of {bodies.size} fish came through well fed."
}
