// The moving water, and the silt that it carries.
//
// The current is kept as a stream function, whose contour lines the water follows. Whatever shape
// that takes, water never piles up or drains away, so eddies can simply be added to it.
import random { Rng }
import shading { Vec2, mix, saturate, smoothstep, vec2 }
import ../rules/grades { Grade }
import ./channel
import ./eddies { Eddy }
import ./field { Field, cell_count, center_of }

// How quickly half-mixed water sorts itself into black and brown again.
const settling_rate: F32 = 1.1

// `silt` runs from 0 in the black river to 1 in the brown one. `calm` and `openness` never change:
// they're the stream function with no eddies, and how much of an eddy the banks allow.
pub type River {
  pub readonly silt: Field,
  stream: Field,
  calm: Field,
  openness: Field,
  eddies: List<Eddy> = [],
  next_eddy_in: F32 = 0,
  rng: Rng,
}

pub fn River.new(seed: Int) -> River {
  calm = Field.of(channel.calm_stream)
  River {
    silt: Field.of(unmixed_silt),
    stream: calm,
    calm,
    openness: Field.of(at => smoothstep(0, 7, channel.offshore(at))),
    rng: random.new(seed),
  }
}

fn unmixed_silt(at: Vec2) -> F32 { smoothstep(-1, 1, at.y - channel.midline(at.x)) }

pub fn River.grade_at(self, at: Vec2) -> Grade {
  (@silt.at(at) * (grades.brown + 1)).to_int_clamped(grades.black, grades.brown)
}

pub fn River.current_at(self, at: Vec2) -> Vec2 {
  // A slope needs a square on each side, so the ends of the river use the one next to them.
  inside = vec2(at.x.clamp(1.5, channel.length - 1.5), at.y)
  (right, down) = (vec2(1, 0), vec2(0, 1))
  vec2(
    @stream.at(inside + down) - @stream.at(inside - down),
    @stream.at(inside - right) - @stream.at(inside + right),
  ) / 2
}

// The same for the center of a square, which is quicker since there's nothing to blend.
pub fn River.current_in(self, cell: Int) -> Vec2 {
  inside =
    cell / channel.length * channel.length + (cell % channel.length).clamp(1, channel.length - 2)
  (above, below) = (inside - channel.length, inside + channel.length)
  if above < 0 or below >= cell_count { return Vec2.zero() }
  levels = @stream.values
  vec2(levels[below] - levels[above], levels[inside - 1] - levels[inside + 1]) / 2
}

pub fn River.step(edit self, seconds: F32) {
  @shed_eddies(seconds)
  @move_eddies(seconds)
  @shape_stream()
  @carry_silt(seconds)
}

// The brown river slides past the slower black one, which rolls the seam up.
fn River.shed_eddies(edit self, seconds: F32) {
  @next_eddy_in -= seconds
  if @next_eddy_in > 0 { return }
  (size, vigor) = @rng.float32_pair()
  @next_eddy_in = 2.2 + size * 2.6
  @eddies.push(Eddy {
    at: channel.tip() + vec2(3, 0),
    full_radius: 8 + size * 9,
    spin: 0.8 + vigor * 0.9,
    lifespan: 38,
  })
}

fn River.move_eddies(edit self, seconds: F32) {
  for k in 0..@eddies.size {
    current = @current_at(@eddies[k].at)
    @eddies[k].at += current * seconds
    @eddies[k].age += seconds
  }

  @eddies.retain(eddy => not eddy.is_spent())
}

fn River.shape_stream(edit self) {
  @stream.values.fill(0)
  for eddy in @eddies { eddy.add_to(edit @stream) }
  for cell in 0..cell_count {
    @stream.values[cell] = @calm.values[cell] + @stream.values[cell] * @openness.values[cell]
  }
}

// Each square takes the silt from the place that its water has just come from.
fn River.carry_silt(edit self, seconds: F32) {
  values = List.filled_by(cell_count, cell => {
    at = center_of(cell)
    if at.x < channel.tip_x {
      @silt.values[cell]
    } else {
      settle(@silt.at(at - @current_in(cell) * seconds), seconds)
    }
  })

  @silt = Field { values }
}

// The brown water is colder and heavier, so the two part again unless something stirs them.
fn settle(silt: F32, seconds: F32) -> F32 {
  saturate(silt + silt * (1 - silt) * (2 * silt - 1) * settling_rate * seconds)
}
