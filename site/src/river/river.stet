// The moving water, and the silt that it carries.
//
// The current is kept as a stream function, whose contour lines the water follows. Whatever shape
// that takes, water never piles up or drains away, so eddies can simply be added to it.
import random { Rng }
import shading { Vec2, mix, saturate, smoothstep, vec2 }
import ../rules/grades { Grade }
import ./channel
import ./eddies { Eddy }
import ./field { Field, cell_count, center_of }
import ./sandbars { Sandbar }

pub const most_sandbars = 5

// How quickly half-mixed water sorts itself into black and brown again.
const settling_rate: F32 = 0.65

// How quickly the water in a sandbar's lee blends with the water beside it.
const blending_rate: F32 = 4.8

// `silt` runs from 0 in the black river to 1 in the brown one. `calm` and `openness` never change:
// they're the stream function with no eddies, and how much of an eddy the banks allow.
pub type River {
  pub readonly silt: Field,
  pub readonly sandbars: List<Sandbar> = [],
  stream: Field,
  calm: Field,
  openness: Field,
  eddies: List<Eddy> = [],
  next_eddy_in: F32 = 0,
  rng: Rng,
}

pub fn River.new(seed: Int) -> River {
  calm = Field.of(channel.calm_stream)
  River {
    silt: Field.of(unmixed_silt),
    stream: calm,
    calm,
    openness: Field.of(at => smoothstep(0, 7, channel.offshore(at))),
    rng: random.new(seed),
  }
}

fn unmixed_silt(at: Vec2) -> F32 { smoothstep(-1, 1, at.y - channel.midline(at.x)) }

pub fn River.grade_at(self, at: Vec2) -> Grade {
  (@silt.at(at) * (grades.brown + 1)).to_int_clamped(grades.black, grades.brown)
}

pub fn River.current_at(self, at: Vec2) -> Vec2 {
  // A slope needs a square on each side, so the ends of the river use the one next to them.
  inside = vec2(at.x.clamp(1.5, channel.length - 1.5), at.y)
  (right, down) = (vec2(1, 0), vec2(0, 1))
  vec2(
    @stream.at(inside + down) - @stream.at(inside - down),
    @stream.at(inside - right) - @stream.at(inside + right),
  ) / 2
}

// The same for the center of a square, which is quicker since there's nothing to blend.
pub fn River.current_in(self, cell: Int) -> Vec2 {
  inside =
    cell / channel.length * channel.length + (cell % channel.length).clamp(1, channel.length - 2)
  (above, below) = (inside - channel.length, inside + channel.length)
  if above < 0 or below >= cell_count { return Vec2.zero() }
  levels = @stream.values
  vec2(levels[below] - levels[above], levels[inside - 1] - levels[inside + 1]) / 2
}

// How sheltered a place is by the sandbars, from 0 to 1.
pub fn River.shelter_at(self, at: Vec2) -> F32 { min(@sandbars.sum(bar => bar.shelter_at(at)), 1) }

pub fn River.is_water(self, at: Vec2) -> Bool {
  channel.offshore(at) > 0 and @sandbars.all(bar => bar.distance_to(at) > 0)
}

// Points away from any bank or sandbar that's within `margin`. Its length is 1 at the water's edge.
pub fn River.away_from_land(self, at: Vec2, margin: F32) -> Vec2 {
  nearness = 1 - channel.offshore(at) / margin
  var push = if nearness > 0 { channel.toward_open_water(at) * nearness } else { Vec2.zero() }
  for bar in @sandbars {
    outward = ((at - bar.at) * vec2(0.3, 1)).normalize_or_zero()
    push += outward * (saturate(1 - bar.distance_to(at) / margin) * bar.height)
  }

  push
}

// ## Sandbars

// Returns false if there's no room. If that makes too many, the oldest sinks.
pub fn River.raise_sandbar(edit self, at: Vec2) -> Bool {
  if not sandbars.has_room(at, @sandbars) { return false }
  if @sandbars.count(bar => not bar.is_sinking) == most_sandbars
      and @sandbars.find_where(bar => not bar.is_sinking) is some(oldest) {
    @sandbars[oldest].is_sinking = true
  }

  @sandbars.push(Sandbar { at })
  true
}

pub fn River.sandbar_at(self, at: Vec2) -> Int? {
  @sandbars.find_where(bar => not bar.is_sinking and bar.distance_to(at) < 1.5)
}

// Returns false if there's none there.
pub fn River.sink_sandbar(edit self, at: Vec2) -> Bool {
  found = @sandbar_at(at) else return false
  @sandbars[found].is_sinking = true
  true
}

// ## Flowing

pub fn River.step(edit self, seconds: F32) {
  for edit bar in @sandbars {
    if bar.step(seconds) is some(eddy) { @eddies.push(eddy) }
  }

  @sandbars.retain(bar => not bar.is_gone())
  @shed_eddies(seconds)
  @move_eddies(seconds)
  @shape_stream()
  @carry_silt(seconds)
}

// The brown river slides past the slower black one, which rolls the seam up.
fn River.shed_eddies(edit self, seconds: F32) {
  @next_eddy_in -= seconds
  if @next_eddy_in > 0 { return }
  (size, vigor) = @rng.float32_pair()
  @next_eddy_in = 3 + size * 2.6
  @eddies.push(Eddy {
    at: channel.tip() + vec2(3, 0),
    full_radius: 9 + size * 8,
    spin: 1.3 + vigor * 0.8,
    lifespan: 38,
  })
}

fn River.move_eddies(edit self, seconds: F32) {
  for k in 0..@eddies.size {
    current = @current_at(@eddies[k].at)
    @eddies[k].at += current * seconds
    @eddies[k].age += seconds
  }

  @eddies.retain(eddy => not eddy.is_spent())
}

fn River.shape_stream(edit self) {
  @stream.values.fill(0)
  for eddy in @eddies { eddy.add_to(edit @stream) }
  for cell in 0..cell_count {
    @stream.values[cell] = @calm.values[cell] + @stream.values[cell] * @openness.values[cell]
  }

  for bar in @sandbars { bar.part(edit @stream) }
}

// The water upstream of the tip never changes, and feeds the rest.
fn River.carry_silt(edit self, seconds: F32) {
  values = List.filled_by(cell_count, cell => {
    if center_of(cell).x < channel.tip_x { @silt.values[cell] } else { @next_silt(cell, seconds) }
  })

  @silt = Field { values }
}

// A square takes its silt from the place that its water has just come from.
fn River.next_silt(self, cell: Int, seconds: F32) -> F32 {
  source = center_of(cell) - @current_in(cell) * seconds
  rough = @silt.at(source)

  // Only water near the seam is worth the slower, sharper sample.
  carried = if 0.002 < rough < 0.998 { @silt.sharply_at(source) } else { rough }
  shelter = @shelter_at(source)
  if shelter < 0.02 { return settle(carried, seconds) }

  // Blending spreads the seam into a wide ramp of every grade.
  (along, across) = (vec2(5, 0), vec2(0, 4.5))
  beside = (
    @silt.at(source - across) + @silt.at(source + across) + @silt.at(source - along)
      + @silt.at(source + along)
  ) / 4
  mix(settle(carried, seconds * (1 - shelter)), beside, shelter * blending_rate * seconds)
}

// The brown water is colder and heavier, so the two part again unless something stirs them.
fn settle(silt: F32, seconds: F32) -> F32 {
  saturate(silt + silt * (1 - silt) * (2 * silt - 1) * settling_rate * seconds)
}
