// A haunt is a stretch of river that a shoal is visiting. It only offers places to go. Whether one
// is worth the strain is up to each fish.
import random { Rng }
import shading { Vec2, sin, vec2 }
import ../river/channel
import ../river/river { River }
import ../river/sandbars { Sandbar }
import ../rules/grades { Grade }
import ./choices { Attraction }

// The most that a fish expects of a place with no fruit.
pub const most_scraps = 28

// The places lie across the river, up to `spread` on each side of `at`. `lean` is 1 if the shoal
// expects better grazing toward the brown bank, and -1 if toward the black one. Each shoal
// favors the part of the river around its `home_x`, which keeps them spread out.
pub data Haunt {
  at: Vec2,
  home_x: F32,
  spread: F32 = 0,
  lean: F32 = 0,
  seconds_left: F32 = 0,
  is_lee: Bool = false,
}

// A shoal in a lee waits for its stragglers, though not for ever.
pub fn Haunt.is_over(self, tolerances: [Grade]) -> Bool {
  @seconds_left <= 0 or (@is_lee and tolerances.all(tolerance => F32(tolerance - 4) * @lean >= 0))
}

// The next haunt of a shoal that's at `center`. On leaving a lee, it keeps to the side that it was
// making for. `crowding` is the share of all the fish that live in the shoal's own river.
pub fn Haunt.next(
  self,
  center: Vec2,
  tolerances: [Grade],
  crowding: F32,
  river: River,
  edit rng: Rng,
) -> Haunt {
  (along, whim) = rng.float32_pair()
  if not @is_lee and tempting_sandbar(center, crowding, river, edit rng) is some(bar) {
    at = vec2(min(bar.at.x + 19 + along * 14, channel.length - 14), bar.at.y)
    return Haunt {
      at,
      home_x: @home_x,
      spread: 11,
      lean: richer_side(tolerances),
      seconds_left: 75,
      is_lee: true,
    }
  }

  x = (@home_x + (along - 0.55) * 70).clamp(16, channel.length - 18)
  lean: F32 = if @is_lee { @lean } else { 0 }
  Haunt {
    at: vec2(x, channel.midline(x)),
    home_x: @home_x,
    spread: 11 + whim * 11,
    lean,
    seconds_left: 9 + whim * 9,
  }
}

// Now and then a shoal visits a sandbar that's nearby, and more often if its own river is crowded.
// A new one is much more tempting.
fn tempting_sandbar(center: Vec2, crowding: F32, river: River, edit rng: Rng) -> Sandbar? {
  nearby =
    river.sandbars.filter(bar => not bar.is_sinking and (bar.at.x + 20 - center.x).abs() < 45)
  newest = try nearby.last()
  if newest.age < 25 and rng.chance(0.4) { return newest }
  if rng.chance(crowding * crowding * 0.55) { rng.choice(nearby) } else { none }
}

// A shoal that's all on one side has grazed it bare, and looks to the other. One that's split looks
// to where most of it is.
fn richer_side(tolerances: [Grade]) -> F32 {
  browner = tolerances.count(tolerance => tolerance > 4)
  majority: F32 = if browner * 2 > tolerances.size { 1 } else { -1 }
  if min(browner, tolerances.size - browner) <= 2 { -majority } else { majority }
}

// Where a shoal that's at `center` is making for: a little way on toward the haunt. It weaves
// about, so that a shoal that has arrived doesn't hang still.
pub fn Haunt.waypoint(self, center: Vec2) -> Vec2 {
  weave = vec2(sin(@seconds_left * 0.45) * 7, sin(@seconds_left * 0.7) * 2)
  vec2(center.x + (@at.x + weave.x - center.x).clamp(-12, 12), @at.y + weave.y)
}

// Places across the river, on each side of the waypoint. Scraps gather in a sandbar's lee.
pub fn Haunt.places(self, waypoint: Vec2, river: River) -> List<Attraction> {
  claim every place in result { place.food <= 28 }

  List.filled_by(7, k => {
    aside = F32(k - 3) / 3
    at = vec2(waypoint.x, waypoint.y + aside * @spread)
    scraps = if @is_lee { river.shelter_at(at) * 6 } else { aside.abs() * 3 }
    Attraction {
      at,
      food: (scraps + (aside * @lean + @lean.abs()) * 11).to_int_clamped(0, most_scraps),
    }
  })
}
