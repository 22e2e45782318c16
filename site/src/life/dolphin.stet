// A pink river dolphin, which is at home in both waters. Every so often it weaves up the seam. The
// fish scatter from it, but fright is no benefit, so it never drives one across.
import shading { Vec2, sin, smoothstep, vec2 }
import ../river/channel
import ../river/river { River }
import ../river/surface { Surface }
import ../rules/timing { step_seconds }

const speed: F32 = 8
const seconds_between_breaths: F32 = 5.5

// It comes in from beyond the river's end, and is away for longer than it takes to pass.
const entrance = vec2(channel.length + 12, 45)
const seconds_before_first_visit: F32 = 22
const seconds_away: F32 = 55

// A visit ends when it has swum up the river. But sandbars can pen it in, so none goes on for
// longer than this, and it spends the last few seconds of such a visit diving out of sight.
const longest_visit: F32 = 58
const diving_seconds: F32 = 4

pub type Seconds = F32 where it >= 0

pub type Whereabouts = away(due_in: F32) | visiting(so_far: Seconds)

// `heading` has a length of 1. `lung` runs from 0 to 1 between one breath and the next.
pub data Dolphin {
  at: Vec2 = entrance,
  heading: Vec2 = vec2(-1, 0),
  bend: F32 = 0,
  lung: F32 = 0,
  whereabouts: Whereabouts = :away(seconds_before_first_visit),
}

pub fn Dolphin.is_here(self) -> Bool { @whereabouts is :visiting(_) }

// It's 1 until the dolphin dives out of sight, and 0 when it has.
pub fn Dolphin.presence(self) -> F32 {
  match @whereabouts {
    :away(_) => 0
    :visiting(so_far) => smoothstep(0, diving_seconds, longest_visit - so_far)
  }
}

// From 0 at its deepest to 1 as it breathes.
pub fn Dolphin.nearness_to_surface(self) -> F32 {
  smoothstep(0.1, 0.48, (@lung - 0.5).abs()) * @presence()
}

// The velocity at which a fish would like to get out of its way.
pub fn Dolphin.fright_at(self, place: Vec2) -> Vec2 {
  claim @is_here() or result == Vec2.zero()

  if not @is_here() { return Vec2.zero() }
  offset = place - (@at + @heading * 2)
  offset.normalize_or_zero() * (smoothstep(12, 3, offset.length()) * 26 * @presence())
}

pub fn Dolphin.step(edit self, river: River, edit surface: Surface) {
  claim @keeps_time_from(old self)

  so_far = match @whereabouts {
    :away(due_in) if due_in > step_seconds => {
      @whereabouts = :away(due_in - step_seconds)
      return
    }
    // It arrives partway through this step.
    :away(due_in) => step_seconds - due_in
    :visiting(before) => before + step_seconds
  }

  @whereabouts = :visiting(so_far)
  @swim(river)
  @breathe(edit surface)
  if @at.x < -12 or so_far >= longest_visit { self = Dolphin { whereabouts: :away(seconds_away) } }
}

// It leaves by the black river, so as to miss the spit.
fn Dolphin.swim(edit self, river: River) {
  x = @at.x - 10
  aside = shading.mix(sin(x * 0.085) * 13, -22, smoothstep(55, 22, x))
  course = (vec2(x, channel.midline(x) + aside) - @at).normalize_or_zero()
  wanted = (course + river.away_from_land(@at + @heading * 6, 6) * 2.5).normalize_or_zero()
  @bend = shading.mix(@bend, @heading.cross(wanted), step_seconds * 4)
  @heading = @heading.rotate(shading.direction(@bend * 2.4 * step_seconds)).normalize_or_zero()
  @at += (@heading * speed + river.away_from_land(@at, 2) * 12) * step_seconds
}

// A breath makes a splash, unless the dolphin has begun to dive.
fn Dolphin.breathe(edit self, edit surface: Surface) {
  @lung += step_seconds / seconds_between_breaths
  if @lung >= 1 {
    @lung = 0
    if @presence() == 1 { surface.splash(@at + @heading * 2, 13) }
  }
}

// ## No visit lasts a minute

// Whether one step has brought any visit nearer to its end. A step is 0.01666… seconds, and adds at
// least 0.0166 however an F32 rounds it. The 59 seconds are more than `longest_visit`, and less
// than a minute's steps add up to.
pub spec fn Dolphin.keeps_time_from(self, was: Dolphin) -> Bool {
  if was.whereabouts is :visiting(before) and @whereabouts is :visiting(now) {
    F64(before) + 0.0166 <= F64(now) < 59
  } else {
    true
  }
}

// Wherever it swims, no visit lasts for 3,600 steps, which is 60 seconds. One that did would have
// gone on for 3,599 × 0.0165 = 59.38 seconds by its own count, which is past 59.
pub proof fn no_visit_lasts_a_minute(states: [Dolphin]) {
  require states.size == 3600, every k in 1..3600 { states[k].keeps_time_from(states[k - 1]) }
  claim any one in states { not one.is_here() }

  if states.all(one => one.is_here()) { its_time_adds_up(states, 3599) }
}

// This counts 0.0165 for a step, and not 0.0166, to leave room for its own F64s to round.
proof fn its_time_adds_up(states: [Dolphin], steps: Size) {
  require states.size == 3600, every k in 1..3600 { states[k].keeps_time_from(states[k - 1]) }
  require steps < 3600, every one in states { one.is_here() }
  claim states[steps].whereabouts is :visiting(so_far) and F64(so_far) >= F64(steps) * 0.0165

  if steps > 0 { its_time_adds_up(states, steps - 1) }
}
