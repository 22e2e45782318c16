// Which way a fish would like to swim at this moment, to follow its plan and keep with its shoal.
import shading { Vec2, direction, noise, smoothstep, vec2 }
import ../river/river { River }
import ../rules/body { Body }
import ../rules/grades { gap, strain }
import ./fish { Fish }

const cruising_speed: F32 = 7
const dashing_speed: F32 = 17
const elbow_room: F32 = 2.3
const sight: F32 = 8

pub fn wanted_velocity(fish: Fish, body: Body, mates: [Fish], river: River, time: F32) -> Vec2 {
  wander = direction(noise(vec2(F32(fish.id) * 7.3, time * 0.4)) * 14) * 1.5
  land = river.away_from_land(fish.at + fish.heading * 2, 3.5) * 22
  toward_goal(fish) + with_mates(fish, mates) + shy_of_water(fish, body, river) + land + wander
}

// A spent fish is slow.
pub fn top_speed(body: Body) -> F32 {
  shading.mix(8, dashing_speed, smoothstep(0, 600, F32(body.energy)))
}

// The more food it expects, the harder it swims.
fn toward_goal(fish: Fish) -> Vec2 {
  offset = fish.plan.goal - fish.at
  eagerness = smoothstep(14, 40, F32(fish.plan.prospect.food))
  limit = shading.mix(cruising_speed, dashing_speed, eagerness)
  offset.normalize_or_zero() * min(offset.length() * (0.7 + eagerness * 5), limit)
}

// It keeps clear of the nearest, and falls in with the others that it can see.
fn with_mates(fish: Fish, mates: [Fish]) -> Vec2 {
  var apart = Vec2.zero(), together = Vec2.zero(), seen: F32 = 0
  for mate in mates {
    offset = mate.at - fish.at
    if mate.id == fish.id or offset.length_squared() > sight * sight { continue }
    apart -= offset.normalize_or_zero() * max(1 - offset.length() / elbow_room, 0)
    together += mate.heading * (mate.speed * 0.55) + offset * 0.25
    seen += 1
  }

  apart * 11 + together / max(seen, 1)
}

// It feels the water ahead, and veers from any that it wouldn't enter. If strange water has swept
// over it anyway, it bolts for its own river.
fn shy_of_water(fish: Fish, body: Body, river: River) -> Vec2 {
  var push = Vec2.zero()
  for k in -1..=1 {
    feeler = fish.heading.rotate(direction(F32(k) * 0.8))
    if not fish.would_enter(fish.at + feeler * 2.6, body, river) { push -= feeler * 6 }
  }

  here = river.grade_at(fish.at)
  if gap(body.tolerance, here) <= gap(body.tolerance, fish.plan.prospect.through) { return push }
  push + vec2(0, shading.sign(F32(body.tolerance - here)) * F32(strain(body.tolerance, here)) * 0.2)
}
