// The shape of the land. The water runs toward greater x, with the black river above the brown one,
// and the two meet at the tip of a wooded spit. Shaders call these functions too.
import shading { Vec2, exp, sin, smoothstep, vec2 }

pub const length = 160
pub const breadth = 90
pub const size = vec2(length, breadth)
pub const tip_x: F32 = 24

// How much water each river carries. The brown one is the quicker.
const black_discharge: F32 = 125
const brown_discharge: F32 = 165

pub fn black_bank(x: F32) -> F32 {
  12.5 + sin(x * 0.047 + 3.4) * 2.4 + sin(x * 0.14 + 1) * 0.9 - exp(-x / 15) * 7
}

pub fn brown_bank(x: F32) -> F32 {
  77.5 + sin(x * 0.04 + 2.2) * 2.4 + sin(x * 0.12 + 4) * 1 + exp(-x / 15) * 5
}

// The line that the seam would follow if there were no eddies.
pub fn midline(x: F32) -> F32 { 45 + sin(x * 0.043 + 2.6) * 2.2 }

pub fn tip() -> Vec2 { vec2(tip_x, midline(tip_x)) }

fn spit_half_width(x: F32) -> F32 {
  back = max(tip_x - x, 0) / tip_x
  back * (5 + back * 5)
}

// Roughly how far a place is from the nearest land. It's negative ashore.
pub fn offshore(at: Vec2) -> F32 {
  across = (at.y - midline(at.x)).abs() - spit_half_width(at.x)
  from_spit = if at.x < tip_x { across } else { vec2(at.x - tip_x, across).length() }
  min(from_spit, min(at.y - black_bank(at.x), brown_bank(at.x) - at.y))
}

// The direction that leads away from the nearest land.
pub fn toward_open_water(at: Vec2) -> Vec2 {
  (right, down) = (vec2(0.5, 0), vec2(0, 0.5))
  vec2(offshore(at + right) - offshore(at - right), offshore(at + down) - offshore(at - down))
    .normalize_or_zero()
}

// The stream function of the calm river: how much water passes between the black bank and a place.
pub fn calm_stream(at: Vec2) -> F32 {
  (middle, spit) = (midline(at.x), spit_half_width(at.x))
  black_discharge * share_passed(black_bank(at.x), middle - spit, at.y)
    + brown_discharge * share_passed(middle + spit, brown_bank(at.x), at.y)
}

// Water runs a little slower at a river's edges than in its middle.
fn share_passed(from: F32, to: F32, y: F32) -> F32 {
  ((y - from) / (to - from)).clamp(0, 1) * 0.8 + smoothstep(from, to, y) * 0.2
}

test "the spit parts the rivers until its tip" {
  expect offshore(vec2(10, midline(10))) < 0 and offshore(vec2(40, midline(40))) > 10
  expect offshore(vec2(10, 20)) > 5 and offshore(vec2(10, 68)) > 5
  expect offshore(vec2(80, 2)) < 0 and offshore(vec2(80, 88)) < 0
}
