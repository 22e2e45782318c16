// Which way a fish would like to swim at this moment, to follow its plan and keep with its shoal.
import shading { Vec2, direction, mix, smoothstep, sqrt, vec2 }
import ../river/river { River }
import ../rules/body { Body }
import ../rules/grades { strain }
import ../rules/ledger { FishId }
import ../rules/pastures { best_grazing }
import ./fish { Fish }
import ./shoal { shoal_size }

const cruising_speed: F32 = 6.5
const dashing_speed: F32 = 17
const elbow_room: F32 = 2.7
const sight: F32 = 8

// `crowd` has the places of the fish of every shoal.
pub fn wanted_velocity(fish: Fish, body: Body, mates: [Fish], crowd: [Vec2], river: River) -> Vec2 {
  land = river.away_from_land(fish.at + fish.heading * 2, 3.5) * 22
  toward_goal(fish)
    + with_mates(fish, mates)
    + clear_of(fish, crowd)
    + shy_of_water(fish, body, river)
    + land
}

// A spent fish is slow.
pub fn top_speed(body: Body) -> F32 { mix(8, dashing_speed, smoothstep(0, 600, F32(body.energy))) }

// A fish's own place in its shoal, which is long and narrow so as to lie along the current. The
// places are set like a sunflower's seeds, which spreads them evenly.
pub fn slot_of(id: FishId) -> Vec2 {
  direction(F32(id) * 2.4) * vec2(12, 4.5) * sqrt((F32(id % shoal_size) + 0.5) / shoal_size)
}

// The more food it expects beyond any grazing, the harder it swims, and the less it keeps to its
// slot.
fn toward_goal(fish: Fish) -> Vec2 {
  eagerness = smoothstep(best_grazing, 40, F32(fish.plan.prospect.food))
  offset = fish.plan.goal + slot_of(fish.id) * (1 - eagerness) - fish.at
  limit = mix(cruising_speed, dashing_speed, eagerness)
  offset.normalize_or_zero() * min(offset.length() * (0.55 + eagerness * 5), limit)
}

// It falls in with the mates that it can see.
fn with_mates(fish: Fish, mates: [Fish]) -> Vec2 {
  var headings = Vec2.zero()
  for mate in mates {
    if (mate.at - fish.at).length_squared() < sight * sight { headings += mate.heading }
  }

  headings.normalize_or_zero() * 2.2
}

fn clear_of(fish: Fish, crowd: [Vec2]) -> Vec2 {
  var push = Vec2.zero()
  for other in crowd {
    (x, y) = (fish.at.x - other.x, fish.at.y - other.y)
    if x * x + y * y >= elbow_room * elbow_room { continue }
    push += vec2(x, y).normalize_or_zero() * (1 - vec2(x, y).length() / elbow_room)
  }

  push * 7
}

// It feels the water ahead, and veers from any that it wouldn't enter. If strange water that isn't
// on its way has swept over it anyway, it bolts for its own river.
fn shy_of_water(fish: Fish, body: Body, river: River) -> Vec2 {
  var push = Vec2.zero()
  for k in -1..=1 {
    feeler = fish.heading.rotate(direction(F32(k) * 0.8))
    if not fish.would_enter(fish.at + feeler * 2.6, body, river) { push -= feeler * 6 }
  }

  here = river.grade_at(fish.at)
  if fish.plan.prospect.is_on_the_way(here) { return push }
  push + vec2(0, shading.sign(F32(body.tolerance - here)) * F32(strain(body.tolerance, here)) * 0.2)
}
