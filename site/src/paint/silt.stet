// The silt as the viewer sees it. The fish feel the river's coarse squares, and this carries a much
// finer copy along the same current, so that it's drawn out into threads and curls.
import graphics { Frame, Texture }
import shading { Rgba, Vec2, floor, mix, rgba, vec2 }
import ../river/channel { breadth, length }
import ../river/river { River }
import ./patterns { mottle, noise_slope }

// The fine silt may stray this far from the range of the coarse silt around it.
const leeway: F32 = 0.14

// One pixel for each square, with the current in red and green, and the silt in blue.
pub fn chart(edit frame: Frame, river: River) -> Texture {
  frame.render_to_texture(length, breadth, shading.transparent, (edit pass) => {
    pass.fill_with_alpha(:replace, pixel => {
      cell = min(pixel.row(), breadth - 1) * length + min(pixel.column(), length - 1)
      current = river.current_in(cell)
      rgba(current.x, current.y, river.silt.values[cell], 1)
    })
  })
}

// Moves the last frame's silt on by `seconds`. Red is the silt, and green is a cloudiness that
// drifts with it, and so shows the current within each river.
pub fn carry(edit frame: Frame, chart: Texture, time: F32, seconds: F32) -> Texture {
  fineness = (max(frame.width, frame.height) / length).clamp(2, 10)
  frame.render_to_persistent_texture(
    0,
    length * fineness,
    breadth * fineness,
    (edit pass, before) => {
      pass.fill_with_alpha(:replace, pixel => {
        at = pixel.uv * channel.size
        coarse = chart.sample(pixel.uv)
        current = coarse.rg() + turbulence(at, time) * min(coarse.rg().length() * 0.3, 1)
        carried = sample_sharply(before, pixel.uv - current * seconds / channel.size)
        clouds = mottle((at - vec2(time * 4.2, 0)) * 0.16)

        // The first frame has nothing to carry on from.
        if carried.a < 0.5 { return rgba(coarse.b, clouds, 0, 1) }
        silt = hold_near(mix(carried.r, coarse.b, seconds * 0.12), chart, pixel.uv)
        rgba(silt, mix(carried.g, clouds, seconds * 0.2).clamp(0, 1), 0, 1)
      })
    },
  )
}

// Swirls that are too small for the coarse squares. They drift downstream as they change.
fn turbulence(at: Vec2, time: F32) -> Vec2 {
  large = noise_slope((at - vec2(4.3, 0.3) * time) * 0.27)
  small = noise_slope((at - vec2(4.6, -0.2) * time) * 0.75)
  (large * 0.5 + small * 0.28).perpendicular()
}

// Keeps the picture true to the water that the fish feel.
fn hold_near(silt: F32, chart: Texture, uv: Vec2) -> F32 {
  var least: F32 = 1, most: F32 = 0
  for k in 0..6 {
    nearby = chart.sample(uv + shading.direction(F32(k) * 1.047) * 2.2 / channel.size).b
    (least, most) = (min(least, nearby), max(most, nearby))
  }

  margin = leeway * min(min(most, 1 - least) * 8, 1)
  min(max(silt, max(least - margin, 0)), min(most + margin, 1))
}

// A Catmull-Rom sample, in five reads. A plain one would blur the threads a little at every frame.
fn sample_sharply(texture: Texture, uv: Vec2) -> Rgba {
  fine_size = vec2(F32(texture.width), F32(texture.height))
  (half, one) = (vec2(0.5, 0.5), vec2(1, 1))
  corner = (uv * fine_size - half).map(floor) + half
  t = uv * fine_size - corner
  (behind, ahead) = (t * (one - t) * (one - t) * -0.5, t * t * (one - t) * -0.5)
  inner = one - behind - ahead
  middle = (corner + t * (half + t * (one * 2 - t * 1.5)) / inner) / fine_size
  (first, last) = ((corner - one) / fine_size, (corner + one * 2) / fine_size)
  sum = texture.sample(middle) * (inner.x * inner.y)
    + texture.sample(vec2(first.x, middle.y)) * (behind.x * inner.y)
    + texture.sample(vec2(last.x, middle.y)) * (ahead.x * inner.y)
    + texture.sample(vec2(middle.x, first.y)) * (inner.x * behind.y)
    + texture.sample(vec2(middle.x, last.y)) * (inner.x * ahead.y)
  sum / (inner.x + inner.y - inner.x * inner.y)
}
