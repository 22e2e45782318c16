// A shoal roams up and down the river together. Which water each of its fish swims in is that
// fish's own choice, so a shoal can split along the seam, and join up again on either side.
import random { Rng }
import shading { Vec2, sin, vec2 }
import ../river/channel
import ../river/river { River }
import ../rules/ledger { Ledger }
import ./choices { Attraction }
import ./fish { Fish }
import ./species { Species }
import ./steering

pub const shoal_size = 28

// Each fish feels the water, and thinks again, once in this many steps.
pub const steps_per_beat = 30

// A stretch of river to visit. The fish choose among places up to `spread` on each side of `at`.
data Haunt { at: Vec2, spread: F32, seconds_left: F32 }

pub type Shoal {
  pub readonly species: Species,
  pub readonly fish: List<Fish>,
  haunt: Haunt,
  rng: Rng,
}

// The ledger has each species' fish together, in the order of the table.
pub fn Shoal.new(species: Species, center: Vec2, ledger: Ledger, seed: Int) -> Shoal {
  fish = List.filled_by(shoal_size, k => {
    id = Int(species) * shoal_size + k
    Fish(id, center + shading.direction(F32(k) * 2.4) * F32(k).sqrt(), ledger.bodies[id])
  })

  haunt = Haunt { at: center, spread: 0, seconds_left: 0 }
  Shoal { species, fish, haunt, rng: random.stream(seed, Int(species)) }
}

pub fn Shoal.center(self) -> Vec2 {
  vec2(@fish.sum(fish => fish.at.x), @fish.sum(fish => fish.at.y)) / F32(shoal_size)
}

// The fish take turns at their beats, which spreads the work and keeps them from acting as one.
pub fn Shoal.live(edit self, edit ledger: Ledger, river: River, step: Int) {
  for k in 0..@fish.size {
    (id, at) = (@fish[k].id, @fish[k].at)
    if (id + step) % steps_per_beat != 0 { continue }
    ledger.soak(id, river.grade_at(at))
    plan = choices.choose(@fish[k], ledger.bodies[id], @fish, @grazing_places(river), river)
    @fish[k].plan = plan
  }
}

pub fn Shoal.swim(edit self, ledger: Ledger, crowd: [Vec2], river: River, seconds: F32) {
  @roam(river, seconds)
  for k in 0..@fish.size {
    body = ledger.bodies[@fish[k].id]
    wanted = steering.wanted_velocity(@fish[k], body, @fish, crowd, river)
    edit fish = @fish[k]
    fish.drift(river, seconds)
    fish.steer(wanted, steering.top_speed(body), river, seconds)
    fish.stroke(body, river, seconds)
  }
}

// Places across the river, a little way on toward the haunt. Scraps gather in a sandbar's lee.
fn Shoal.grazing_places(self, river: River) -> List<Attraction> {
  center = @center()

  // The places weave about, so that a shoal that has arrived doesn't hang still.
  weave = vec2(sin(@haunt.seconds_left * 0.45) * 8, sin(@haunt.seconds_left * 0.7) * 3)
  x = center.x + (@haunt.at.x + weave.x - center.x).clamp(-12, 12)
  List.filled_by(5, k => {
    at = vec2(x, @haunt.at.y + weave.y + F32(k - 2) * @haunt.spread / 2)
    scraps = river.shelter_at(at) * 16 + F32((k - 2).abs())
    Attraction { at, food: scraps.to_int_clamped(0, 1000) }
  })
}

// Every so often it makes for a new stretch of river, or for the lee of a sandbar that's nearby.
fn Shoal.roam(edit self, river: River, seconds: F32) {
  @haunt.seconds_left -= seconds
  if @haunt.seconds_left > 0 { return }
  (along, aside) = @rng.float32_pair()
  x = @center().x
  nearby = river.sandbars.filter(bar => (bar.at.x + 20 - x).abs() < 45)
  @haunt = if @rng.chance(0.35) and @rng.choice(nearby) is some(bar) {
    lee = vec2(min(bar.at.x + 14 + along * 20, channel.length - 16), bar.at.y)
    Haunt { at: lee, spread: 9, seconds_left: 22 + aside * 14 }
  } else {
    open_x = 20 + along * (channel.length - 40)
    Haunt {
      at: vec2(open_x, channel.midline(open_x)),
      spread: 10 + aside * 12,
      seconds_left: 9 + aside * 9,
    }
  }
}
