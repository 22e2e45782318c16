// A pink river dolphin, which is at home in both waters. Every so often it weaves up the seam. The
// fish scatter from it, but fright is no benefit, so it never drives one across.
import shading { Vec2, sin, smoothstep, vec2 }
import ../river/channel
import ../river/river { River }
import ../river/surface { Surface }

const speed: F32 = 8
const seconds_between_breaths: F32 = 5.5

// It comes in from beyond the river's end, and is away for longer than it takes to pass.
const entrance = vec2(channel.length + 12, 45)
const seconds_away: F32 = 55

// Sandbars can pen it in, so it ends a visit that has gone on this long by diving out of sight.
const longest_visit: F32 = 58
const diving_seconds: F32 = 4

// `heading` has a length of 1. `lung` runs from 0 to 1 between one breath and the next. `due_in`
// goes on down past 0 during a visit.
pub data Dolphin {
  at: Vec2 = entrance,
  heading: Vec2 = vec2(-1, 0),
  bend: F32 = 0,
  lung: F32 = 0,
  due_in: F32 = 22,
}

pub fn Dolphin.is_here(self) -> Bool { @due_in <= 0 }

// It's 1 until the dolphin dives out of sight, and 0 when it has.
pub fn Dolphin.presence(self) -> F32 { smoothstep(0, diving_seconds, longest_visit + @due_in) }

// From 0 at its deepest to 1 as it breathes.
pub fn Dolphin.nearness_to_surface(self) -> F32 {
  smoothstep(0.1, 0.48, (@lung - 0.5).abs()) * @presence()
}

// Whether a sixtieth of a second has brought any visit that much nearer to its end, but for
// rounding.
pub spec fn Dolphin.keeps_time_from(self, was: Dolphin) -> Bool {
  not was.is_here() or not @is_here() or -59 < F64(@due_in) <= F64(was.due_in) - 0.0166
}

// Wherever it swims, no visit lasts for 3,600 steps, which is 60 seconds.
pub proof fn no_visit_lasts_a_minute(states: [Dolphin]) {
  require states.size == 3600, every k in 1..3600 { states[k].keeps_time_from(states[k - 1]) }
  claim any one in states { not one.is_here() }

  if states.all(one => one.is_here()) { its_time_adds_up(states, 3599) }
}

proof fn its_time_adds_up(states: [Dolphin], steps: Size) {
  require states.size == 3600, every k in 1..3600 { states[k].keeps_time_from(states[k - 1]) }
  require steps < 3600, every one in states { one.is_here() }
  claim F64(states[steps].due_in) <= F64(steps) * -0.0165

  if steps > 0 { its_time_adds_up(states, steps - 1) }
}

pub fn Dolphin.step(edit self, river: River, edit surface: Surface, seconds: F32) {
  claim if seconds == 1.0 / 60.0 { @keeps_time_from(old self) }

  @due_in -= seconds
  if not @is_here() { return }
  @swim(river, seconds)
  @lung += seconds / seconds_between_breaths
  if @lung >= 1 {
    @lung = 0
    if @presence() == 1 { surface.splash(@at + @heading * 2, 13) }
  }

  if @at.x < -12 or @due_in <= -longest_visit { self = Dolphin { due_in: seconds_away } }
}

// It leaves by the black river, so as to miss the spit.
fn Dolphin.swim(edit self, river: River, seconds: F32) {
  x = @at.x - 10
  aside = shading.mix(sin(x * 0.085) * 13, -22, smoothstep(55, 22, x))
  course = (vec2(x, channel.midline(x) + aside) - @at).normalize_or_zero()
  wanted = (course + river.away_from_land(@at + @heading * 6, 6) * 2.5).normalize_or_zero()
  @bend = shading.mix(@bend, @heading.cross(wanted), seconds * 4)
  @heading = @heading.rotate(shading.direction(@bend * 2.4 * seconds)).normalize_or_zero()
  @at += (@heading * speed + river.away_from_land(@at, 2) * 12) * seconds
}

// The velocity at which a fish would like to get out of its way.
pub fn Dolphin.fright_at(self, place: Vec2) -> Vec2 {
  claim @is_here() or result == Vec2.zero()

  if not @is_here() { return Vec2.zero() }
  offset = place - (@at + @heading * 2)
  offset.normalize_or_zero() * (smoothstep(12, 3, offset.length()) * 26 * @presence())
}
