// The words of every message that pops up, and when each is due.
import shading { Vec2 }
import ../life/species { Species }
import ../river/sandbars
import ../rules/body { Body }
import ../rules/grades { Side }
import ../rules/seasons { season_of, steps_per_season }
import ../world { Drop, SandbarChange, Toss }

pub data Message { words: Text, duration: Duration }

fn news(words: Str) -> Message { Message { words, duration: 5s } }

// A viewer may be refused several times running, so these don't stay for long.
fn refusal(words: Str) -> Message { Message { words, duration: 2s } }

const missed_the_water = "Fruit has to fall on the water."

// ## What the viewer has done

// Only Enter, during a drag that has left the window, can ask for fruit past the river's end.
pub fn after_drop(drop: Drop) -> Message? {
  match drop {
    :dropped => none
    :over_land => refusal(missed_the_water)
    :past_the_end | :river_full => refusal("The river is full of fruit.")
  }
}

pub fn after_toss(toss: Toss) -> Message? {
  match toss {
    :tossed | :already_waiting => none
    :over_land => refusal(missed_the_water)
  }
}

pub fn after_sandbar(change: SandbarChange, at: Vec2) -> Message? {
  match change {
    :raised if sandbars.is_far_from_seam(at) =>
      news("This sandbar is too far from the seam to be much help.")
    :raised if sandbars.is_near_the_end(at) =>
      news("This sandbar is too near the river's end to be much help.")
    :raised | :sunk => none
    :refused => refusal("A sandbar needs open water all around it.")
  }
}

// ## What the world has done

// A season's last step gets a count of the fish that aren't hungry.
pub fn after_step(step: Int, bodies: [Body]) -> Message? {
  if step % steps_per_season != 0 { return none }
  fed = bodies.count(body => not body.is_hungry())
  news("{season_of(step).title} is over. {fed} of {bodies.size} fish came through well fed.")
}

pub fn after_crossing(species: Species, to: Side) -> Message {
  news("The {species.title} have crossed to the {to.name} river.")
}
