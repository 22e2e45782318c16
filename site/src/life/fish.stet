// How one fish moves. Only two things change its place: the river, which it can't refuse, and its
// own strokes, each of which has to pass the rule for crossing.
import math
import shading { Vec2, mix, vec2 }
import ../river/channel
import ../river/river { River }
import ../rules/body { Body }
import ../rules/crossing { Prospect, benefit, is_willing }
import ../rules/grades { Grade, Side, strain }
import ../rules/ledger { FishId }
import ../rules/pastures { Pastures }

// Fish swim low, where they feel only this much of the current.
const drag: F32 = 0.45

const slowest: F32 = 1.8
const turning_rate: F32 = 6.5

// Where a fish means to go, and what it expects of the trip. `chosen_in` is the water that it was
// in when it weighed that up, and `passed_up` is the best that it refused as not worth crossing
// for. If nowhere was worth going, `drawing_back_to` is the river that it chose instead.
pub data Plan {
  goal: Vec2,
  prospect: Prospect,
  chosen_in: Grade,
  passed_up: Prospect? = none,
  drawing_back_to: Side? = none,
}

// Whether its food is just what these pastures offer in the water at its goal. A fish that's
// drawing back expects none.
pub spec fn Plan.expects_only_grazing(self, pastures: Pastures, river: River) -> Bool {
  @prospect.food
    == if @drawing_back_to is none { pastures.food_in(river.grade_at(@goal)) } else { 0 }
}

// `heading` has a length of 1. `tail_phase` is the angle that its tail has reached in its cycle,
// and `bend` is how sharply it's turning.
pub type Fish {
  pub readonly id: FishId,
  pub readonly at: Vec2,
  pub readonly heading: Vec2 = vec2(-1, 0),
  pub readonly speed: F32 = slowest,
  pub readonly tail_phase: F32 = 0,
  pub readonly bend: F32 = 0,
  pub plan: Plan,
}
  claim every method except [drift, stroke] { identical(@at, old @at) }

pub fn Fish.new(id: FishId, at: Vec2, body: Body) -> Fish {
  home = body.tolerance
  Fish { id, at, plan: Plan { goal: at, prospect: Prospect(home, []), chosen_in: home } }
}

// Where the river takes any fish from this place. It isn't told which fish, so nothing that a fish
// wants or does can come into it.
pub spec fn carried(from: Vec2, river: River, seconds: F32) -> Vec2 {
  downstream = from + river.current_at(from) * (drag * seconds)
  clear = downstream + river.away_from_land(downstream, 1) * (24 * seconds)
  vec2(clear.x.clamp(1, channel.length - 1), clear.y)
}

// The current carries it, and the land turns it aside.
pub fn Fish.drift(edit self, river: River, seconds: F32) {
  claim identical(self, Fish { ..old self, at: carried(old @at, river, seconds) })

  @at += river.current_at(@at) * (drag * seconds)
  @at += river.away_from_land(@at, 1) * (24 * seconds)
  @at.x = @at.x.clamp(1, channel.length - 1)
}

// Turns and changes pace, so as to travel at the `wanted` velocity in spite of the current.
pub fn Fish.steer(edit self, wanted: Vec2, top_speed: F32, river: River, seconds: F32) {
  claim identical(@at, old @at)

  effort = wanted - river.current_at(@at) * drag
  off_course = @heading.cross(effort).atan2(@heading.dot(effort))

  // A fish that has begun to turn about goes on that way. Otherwise a bank that it shies from as it
  // turns would swing it back, again and again.
  is_turning_about = off_course.abs() > 2 and @bend.abs() > 0.2
  turn = if is_turning_about { shading.sign(@bend) } else { (off_course * 0.9).clamp(-1, 1) }
  @bend = mix(@bend, turn, seconds * 14)
  @heading = @heading.rotate(shading.direction(@bend * turning_rate * seconds)).normalize_or_zero()

  // It slows for a sharp turn.
  pace = effort.length() * (1 - off_course.abs() * 0.2)
  @speed = mix(@speed, min(max(pace, slowest), top_speed), seconds * 4)
  @tail_phase = shading.modulo(@tail_phase + (5 + @speed * 1.7) * seconds, math.tau)
}

pub fn Fish.would_enter(self, place: Vec2, body: Body, river: River) -> Bool {
  is_willing(body, @plan.prospect, river.grade_at(@at), river.grade_at(place))
}

// Swims forward, unless that would take it into water that isn't worth the strain.
pub fn Fish.stroke(edit self, body: Body, river: River, seconds: F32) {
  spec here = river.grade_at(old @at)
  claim is_willing(body, @plan.prospect, here, river.grade_at(@at))
  claim if river.grade_at(@at) != here and strain(body.tolerance, river.grade_at(@at)) > 0 {
    benefit(body, @plan.prospect, here, river.grade_at(@at))
      > strain(body.tolerance, river.grade_at(@at))
  }

  // It makes the whole stroke whenever it's willing to, and otherwise none of it.
  spec end = (old self).stroke_from(old @at, seconds)
  spec is_made = is_willing(body, old @plan.prospect, here, river.grade_at(end))
  claim identical(self, Fish { ..old self, at: if is_made { end } else { old @at } })

  ahead = @at + @heading * (@speed * seconds)
  if @would_enter(ahead, body, river) { @at = ahead }
}

spec fn Fish.stroke_from(self, start: Vec2, seconds: F32) -> Vec2 {
  start + @heading * (@speed * seconds)
}

// Whether this fish got here from where it `was` by the river and at most one stroke, which kept
// the rule for crossing.
pub spec fn Fish.has_swum_from(self, was: Vec2, body: Body, river: River, seconds: F32) -> Bool {
  start = carried(was, river, seconds)
  (identical(@at, start) or identical(@at, @stroke_from(start, seconds)))
    and is_willing(body, @plan.prospect, river.grade_at(start), river.grade_at(@at))
}
