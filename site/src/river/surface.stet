// What rides on top of the water: rings from splashes, and the foam and leaves that show the
// current. None of it matters to the fish.
import shading { Vec2, mix, random, vec2 }
import ./channel
import ./river { River }

const fleck_count = 260
const most_ripples = 120

pub const ripple_seconds: F32 = 2.4

// `reach` is the radius that it has spread to when it fades out.
pub data Ripple { at: Vec2, reach: F32, age: F32 = 0 }

// A fleck starts again somewhere new when its `life` has run down from 1 to 0.
pub data Fleck { at: Vec2, life: F32, seed: Int }

pub type Surface { pub readonly ripples: List<Ripple> = [], pub readonly flecks: List<Fleck> }

pub fn Surface.new() -> Surface {
  Surface {
    flecks: List.filled_by(fleck_count, k => Fleck { ..fleck_from(k), life: random(k + 7777) }),
  }
}

fn fleck_from(seed: Int) -> Fleck {
  x = random(seed * 2) * (channel.length + 20) - 30
  y = mix(channel.black_bank(x) + 2, channel.brown_bank(x) - 2, random(seed * 2 + 1))
  Fleck { at: vec2(x, y), life: 1, seed }
}

pub fn Surface.splash(edit self, at: Vec2, reach: F32) {
  if @ripples.size < most_ripples { @ripples.push(Ripple { at, reach }) }
}

pub fn Surface.step(edit self, river: River, seconds: F32) {
  for edit ripple in @ripples {
    ripple.age += seconds
    ripple.at += river.current_at(ripple.at) * (0.5 * seconds)
  }

  @ripples.retain(ripple => ripple.age < ripple_seconds)
  for edit fleck in @flecks {
    fleck.at += river.current_at(fleck.at) * seconds
    fleck.life -= seconds / 16
    if fleck.life <= 0 { fleck = fleck_from(fleck.seed + fleck_count) }
  }
}

test "a ripple fades, and flecks drift downstream" {
  var surface = Surface()
  (river, start) = (River(1), surface.flecks)
  surface.splash(vec2(80, 30), 5)
  surface.step(river, 0.1)
  expect surface.ripples.size == 1
  expect List
      .filled_by(fleck_count, k => surface.flecks[k].at.x - start[k].at.x)
      .count(moved => moved > 0.2)
    > 200
  for _ in 0..24 { surface.step(river, 0.1) }
  expect surface.ripples.is_empty()
}
