// The line that tells the season, and the time that's left in it.
import ../rules/seasons { season_of, steps_per_season }
import ../rules/timing { steps_per_second }

// The season that the next step falls in, once the world has taken this many.
pub fn season_line(steps: Int) -> Text {
  season = season_of(steps + 1)
  seconds = (steps_per_season - steps % steps_per_season).ceil_div(steps_per_second)
  clock = "{seconds / 60}:{(seconds % 60).zero_pad(2)}"
  "{season.title}: the {season.rich.name} river is rich for {clock}."
}
