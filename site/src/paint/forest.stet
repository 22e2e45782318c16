// The forest on the banks and the spit. A tree is a heap of leafy clumps, or a star of palm fronds.
// Giant lilies float at its edge.
import gpu
import graphics { Extent, RenderPass, Sampler, Texture }
import math { tau }
import shading {
  Camera2d, Quad, Rgb, Rgba, Vec2, direction, noise, random, saturate, sin, smoothstep, sqrt, srgb,
  vec2,
}
import ../river/channel
import ./light
import ./patterns { coverage }

const spacing: F32 = 3.7

const lily_beds: [F32; 5] = [22, 38, 66, 116, 132]

const greens: [u32; 6] = [0x2f6b2a, 0x1f5a33, 0x4f8a2b, 0x3a7a3c, 0x74992e, 0x24602a]
const blossoms: [u32; 3] = [0xf2c230, 0xe577b5, 0xe9772e]

type Shape = leaves | fronds | lily_pad

// Higher clumps are drawn over lower ones.
data Clump { at: Vec2, radius: F32, height: F32, color: Rgb, shape: Shape = :leaves }

// There are thousands of clumps, so they're only painted once for each size of window.
pub fn paint(camera: Camera2d, width: Extent, height: Extent) -> Texture {
  clumps = gpu.Buffer.of((lilies() + grow(camera)).sorted_by(clump => clump.height))
  blur = camera.size.x / F32(width)
  graphics.create_texture_by_drawing(
    width,
    height,
    shading.transparent,
    (edit pass) => {
      pass.camera = camera
      pass.draw_quads(
        clumps,
        :alpha,
        clump => Quad.square(clump.at, clump.radius * 1.55),
        (pixel, clump) => clump.color_at((pixel.uv - vec2(0.5, 0.5)) * 3.1, blur / clump.radius),
      )
    },
    sampler: Sampler { repeats: false, mipmaps: false },
  )
}

// Draws the painted forest, with a breeze running through it.
pub fn draw(edit pass: RenderPass, painted: Texture, time: F32) {
  size = pass.camera.size
  pass.fill_with_alpha(:premultiplied, pixel => {
    at = pixel.position_2d()
    sway = vec2(sin(time * 0.9 - at.x * 0.21 + at.y * 0.3), sin(time * 1.3 + at.x * 0.37))
    painted.sample(pixel.uv + sway * 0.11 / size)
  })
}

// The trees stand on a jumbled grid, and are smaller at the water's edge.
fn grow(camera: Camera2d) -> List<Clump> {
  var clumps = List<Clump>()
  for row in -12..38 {
    for column in -1..44 {
      seed = (row * 50 + column + 1000) * 64
      at = (vec2(F32(column), F32(row)) + vec2(random(seed), random(seed + 1)) * 0.8) * spacing
      inland = -channel.offshore(at)
      is_in_view = (at.y - channel.breadth / 2).abs() < camera.size.y / 2 + 6
      if inland < 0.2 or not is_in_view { continue }
      radius = min(2.3 + random(seed + 2).powi(2) * 2.4, 1.7 + inland * 0.6)
      plant(edit clumps, at, radius, seed + 3)
    }
  }

  clumps
}

// Beds of lily pads lie along each bank in turn.
fn lilies() -> List<Clump> {
  var pads = List<Clump>()
  for bed, x in lily_beds {
    center =
      vec2(x, if bed % 2 == 0 { channel.black_bank(x) + 1 } else { channel.brown_bank(x) - 1 })
    for k in 0..16 {
      at = center + direction(F32(k) * 2.4 + x) * sqrt(F32(k) + 0.5) * vec2(2.3, 1)
      color = srgb(0x2f6e44).mix(srgb(0x5c8f48), random(bed * 16 + k))
      radius = 0.8 + random(bed * 16 + k + 500) * 0.8
      pads.push(Clump { at, radius, height: 0, color, shape: :lily_pad })
    }
  }

  pads
}

fn plant(edit clumps: List<Clump>, at: Vec2, radius: F32, seed: Int) {
  (kind, height) = (random(seed), radius + random(seed + 1) * 1.5)
  if kind < 0.1 {
    clumps.push(Clump {
      at,
      radius: 3,
      height: height + 2.5,
      color: srgb(0x7fae3a),
      shape: :fronds,
    })
  }

  leaves = srgb(
    if kind > 0.955 and radius < 3.2 {
      blossoms[seed / 64 % 3]
    } else {
      greens[(random(seed + 2) * 6).to_int_clamped(0, 5)]
    }
  )
  for k in 0..12 {
    // The crown is a dome, so the clumps on its sunny side are brighter.
    outward = direction(F32(k) * 2.4 + kind * 50) * sqrt(F32(k) / 12)
    clumps.push(Clump {
      at: at + outward * (radius * 0.78),
      radius: radius * (0.36 + random(seed + 3 + k) * 0.16),
      height: height + 1 - outward.length_squared(),
      color: leaves * (0.25 + light.on_ball(outward * 0.85) * (0.5 + height * 0.13)),
    })
  }
}

// `offset` is from the center, in radii. Each clump shades whatever is under it.
fn Clump.color_at(self, offset: Vec2, blur: F32) -> Rgba? {
  shade = smoothstep(1.2, 0.5, (offset - light.shadow_offset * 0.4).length()) * 0.42
  (outside, brightness) = match @shape {
    :leaves => @leaves(offset)
    :fronds => @fronds(offset)
    :lily_pad => @lily_pad(offset)
  }

  cover = coverage(outside, blur)
  opacity = cover + shade * (1 - cover)
  if opacity < 0.004 { return none }
  srgb(0x03100c).mix(@color * brightness, cover / opacity).with_alpha(opacity)
}

// These give how far outside the shape a place is, and how bright it is.
fn Clump.leaves(self, offset: Vec2) -> (F32, F32) {
  foliage = noise((offset * @radius + @at).rotate(vec2(2.4, 1.7)))
  (
    offset.length() - 0.75 - foliage * 0.4,
    0.3 + light.on_ball(offset * 0.8) * 0.65 + (foliage - 0.5) * 0.6,
  )
}

fn Clump.fronds(self, offset: Vec2) -> (F32, F32) {
  reach = offset.length()
  around = (offset.y.atan2(offset.x + 0.0001) + reach * reach * 0.22) / tau * 13 + @at.x
  aside = (shading.fract(around) - 0.5) * reach * 0.48
  leaflets = sin((reach - aside.abs()) * 55) * 0.25
  half_width = sqrt(saturate(1 - reach.powi(3))) * 0.085 * (1 + leaflets)
  (
    max(aside.abs() - half_width, reach - 1),
    0.3 + light.on_ball(offset * 0.7) * 0.6 + aside * 3 + leaflets * 0.3,
  )
}

// A pad has a notch, faint ribs and an upturned rim.
fn Clump.lily_pad(self, offset: Vec2) -> (F32, F32) {
  turned = offset.rotate(direction(@at.x * 9))
  notch = (turned.x - 0.45) * 0.25 - turned.y.abs()
  ribs = sin(turned.y.atan2(turned.x + 0.0001) * 11) * 0.06
  rim = smoothstep(0.72, 0.9, offset.length())
  (
    max(offset.length() - 1, notch),
    0.7 + ribs + rim * (0.25 + offset.dot(light.shadow_offset) * 0.3),
  )
}
