// A haunt is a stretch of river that a shoal is visiting. It only offers places to go. Whether one
// is worth the strain is up to each fish.
import random { Rng }
import shading { Vec2, sin, vec2 }
import ../river/channel
import ../river/river { River }
import ../river/sandbars { Sandbar }
import ../rules/grades { Grade, Side }
import ../rules/pastures { Pastures }
import ./census
import ./choices { Attraction }

// The river that a shoal means to reach, by the lee of the sandbar that's at this place.
pub data Crossing { to: Side, sandbar_at: Vec2 }

// The places lie across the river, up to `spread` on each side of `at`. It has a `crossing` if it's
// a lee. Each shoal favors the part of the river around its `home_x`, which keeps them spread out.
pub data Haunt {
  at: Vec2,
  home_x: F32,
  spread: F32 = 0,
  seconds_left: F32 = 0,
  crossing: Crossing? = none,
}

// A shoal leaves for a lee as soon as it has a reason to. It waits there for its stragglers, though
// not for ever. It gives up if the river that it's leaving becomes much the fuller, or if its
// sandbar sinks or is bettered.
pub fn Haunt.is_over(
  self,
  center: Vec2,
  tolerances: [Grade],
  pastures: Pastures,
  river: River,
) -> Bool {
  if @seconds_left <= 0 { return true }
  crossing = @crossing
    else return river_to_reach(tolerances, pastures) is not none
      and not sandbars_near(center, river).is_empty()

  have_reached(crossing.to, tolerances)
    or (pastures.much_fuller() else crossing.to) != crossing.to
    or not sandbars_near(center, river).any(bar => bar.at == crossing.sandbar_at)
}

fn river_to_reach(tolerances: [Grade], pastures: Pastures) -> Side? {
  side = try pastures.much_fuller()
  if have_reached(side, tolerances) { none } else { side }
}

fn have_reached(side: Side, tolerances: [Grade]) -> Bool {
  tolerances.all(tolerance => census.home_of(tolerance) == side)
}

// The next haunt of a shoal that's at `center`.
pub fn Haunt.next(
  self,
  center: Vec2,
  tolerances: [Grade],
  pastures: Pastures,
  river: River,
  edit rng: Rng,
) -> Haunt {
  // It only sets out for a lee to reach a pasture that holds 4,000 more than the other, and only if
  // some of its fish aren't yet at home there.
  claim if result.crossing?.to == :black {
    pastures.black >= pastures.brown + 4000 and any tolerance in tolerances { tolerance > 2 }
  }

  claim if result.crossing?.to == :brown {
    pastures.brown >= pastures.black + 4000 and any tolerance in tolerances { tolerance < 6 }
  }

  (along, whim) = rng.float32_pair()
  if river_to_reach(tolerances, pastures) is some(side)
      and tempting_sandbar(center, river, edit rng) is some(bar) {
    at = vec2(min(bar.at.x + 19 + along * 14, channel.length - 14), bar.at.y)
    crossing = Crossing { to: side, sandbar_at: bar.at }
    return Haunt { at, home_x: @home_x, spread: 11, seconds_left: 75, crossing }
  }

  x = (@home_x + (along - 0.55) * 70).clamp(16, channel.length - 18)
  Haunt {
    at: vec2(x, channel.midline(x)),
    home_x: @home_x,
    spread: 11 + whim * 11,
    seconds_left: 9 + whim * 9,
  }
}

// A new sandbar is more tempting than the others.
fn tempting_sandbar(center: Vec2, river: River, edit rng: Rng) -> Sandbar? {
  nearby = sandbars_near(center, river)
  newest = try nearby.last()
  if newest.age < 25 and rng.chance(0.4) { newest } else { rng.choice(nearby) }
}

// A badly placed sandbar only draws a shoal if no well placed one is near.
fn sandbars_near(center: Vec2, river: River) -> List<Sandbar> {
  nearby =
    river.sandbars.filter(bar => not bar.is_sinking and (bar.at.x + 20 - center.x).abs() < 45)
  well_placed = nearby.filter(bar => bar.is_well_placed())
  if well_placed.is_empty() { nearby } else { well_placed }
}

// Where a shoal that's at `center` is making for: a little way on toward the haunt. It weaves
// about, so that a shoal that has arrived doesn't hang still.
pub fn Haunt.waypoint(self, center: Vec2) -> Vec2 {
  weave = vec2(sin(@seconds_left * 0.45) * 7, sin(@seconds_left * 0.7) * 2)
  vec2(center.x + (@at.x + weave.x - center.x).clamp(-12, 12), @at.y + weave.y)
}

// Places across the river, on each side of the waypoint. In open water there's one in each river,
// since any in the seam would lure a hungry shoal over with no sandbar. A lee has a row of them.
// Of equal places a fish takes the first, so the row begins at the river that it's crossing to.
pub fn Haunt.places(self, waypoint: Vec2, pastures: Pastures, river: River) -> List<Attraction> {
  claim every place in result { place.food == pastures.food_in(river.grade_at(place.at)) }

  asides: List<F32> = match @crossing?.to {
    none => [-1, 1]
    some(:black) => List.filled_by(7, k => F32(k - 3) / 3)
    some(:brown) => List.filled_by(7, k => F32(3 - k) / 3)
  }

  asides.map(aside => {
    at = vec2(waypoint.x, waypoint.y + aside * @spread)
    Attraction { at, food: pastures.food_in(river.grade_at(at)) }
  })
}
