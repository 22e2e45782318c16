// The water's surface: how it bends what's under it, the sky and sun that it reflects, and the foam
// and leaves that float on it.
import gpu
import graphics { RenderPass, Texture }
import shading {
  Quad, Rgb, Rgba, Vec2, direction, exp, noise, random, rgb, rgba, saturate, sin, smoothstep, srgb,
  vec2,
}
import ../river/channel
import ../river/surface { Ripple, Surface, ripple_seconds }
import ./patterns { coverage, mottle, noise_slope }

// Adds up the slope of the surface in red and green, and the whiteness of splashes in blue.
pub fn draw_slopes(edit pass: RenderPass, surface: Surface, time: F32) {
  pass.fill(pixel => {
    slope = wavelets(pixel.position_2d(), time)
    rgb(slope.x, slope.y, 0)
  })

  pass.draw_quads(
    gpu.Buffer.of(surface.ripples),
    :sum,
    ripple => Quad.square(ripple.at, ripple.reach * 1.2 + 1),
    (pixel, ripple) => rings(ripple, pixel.position_2d() - ripple.at),
  )
}

// Gusts roughen the water in drifting patches, and leave it glassy between them.
fn wavelets(at: Vec2, time: F32) -> Vec2 {
  gust = smoothstep(0.3, 0.8, noise(at * vec2(0.03, 0.05) - vec2(0.13, 0.04) * time))
  swell = noise_slope((at - vec2(3.6, 0.8) * time).rotate(vec2(0.3, 0.17)))
  chop = noise_slope((at - vec2(5.2, -0.9) * time).rotate(vec2(0.7, -0.5)) * vec2(1.5, 0.8))
  swell * 0.16 + chop * (0.08 + gust * 0.24)
}

fn rings(ripple: Ripple, offset: Vec2) -> Rgba {
  progress = saturate(ripple.age / ripple_seconds)
  behind = ripple.reach * (1 - (1 - progress).powi(2)) - offset.length()
  envelope = smoothstep(-0.5, 0.2, behind) * exp(-max(behind, 0) * 0.9) * (1 - progress).powi(2)
  wave = sin(behind * 5.5) * envelope
  slope = offset.normalize_or_zero() * (wave * 1.3)
  rgba(slope.x, slope.y, max(wave, 0) * (1 - progress) * ripple.reach * 0.03, 0)
}

// Draws the underwater picture as it's seen through the surface.
pub fn draw_over(edit pass: RenderPass, underwater: Texture, slopes: Texture, time: F32) {
  size = pass.camera.size
  pass.fill(pixel => {
    (at, surface) = (pixel.position_2d(), slopes.sample(pixel.uv))
    slope = surface.rg()
    below = underwater.sample(pixel.uv + slope * 0.3 / size).rgb()
    wetness = smoothstep(0, 1.2, channel.offshore(at))
    lit = below * (1 + slope.dot(vec2(-0.26, -0.32)) * wetness)
    lit + (reflection(at, slope, time) + shading.gray(surface.b)) * wetness
  })
}

fn reflection(at: Vec2, slope: Vec2, time: F32) -> Rgb {
  clouds = smoothstep(0.45, 0.85, mottle((at + slope * 22) * 0.028 + vec2(0.012, 0.004) * time))
  sky = rgb(0.001, 0.004, 0.009).mix(rgb(0.014, 0.028, 0.042), clouds)
    * (1 - slope.x * 2.5 - slope.y * 2.5)
  glint = exp((slope - vec2(-0.36, 0.12)).length_squared() * -260)
  sky.max(shading.black) + rgb(1, 0.9, 0.7) * (glint * 0.45)
}

pub fn draw_flecks(edit pass: RenderPass, surface: Surface, time: F32, blur: F32) {
  pass.draw_quads(
    gpu.Buffer.of(surface.flecks.map(fleck => (fleck.at, fleck.life, random(fleck.seed + 99)))),
    :alpha,
    ((at, _, kind)) => Quad.square(at, if kind > 0.86 { 0.9 } else { 0.35 }),
    (pixel, (at, life, kind)) => {
      offset = (pixel.position_2d() - at).rotate(direction(kind * 900 + time * 0.3))
      color = if kind > 0.86 { leaf(offset, kind, blur) } else { foam(offset, kind, blur) }
      color.rgb().with_alpha(color.a * smoothstep(0.5, 0.42, (life - 0.5).abs()))
    },
  )
}

fn foam(offset: Vec2, kind: F32, blur: F32) -> Rgba {
  srgb(0xfff4dc).with_alpha(coverage(offset.length() - 0.04 - kind * 0.08, blur) * 0.4)
}

fn leaf(offset: Vec2, kind: F32, blur: F32) -> Rgba {
  color = srgb(0x4f7d2a).mix(srgb(0xb9972c), shading.fract(kind * 50))
    * (0.85 + shading.sign(offset.y) * 0.15)
  color.with_alpha(coverage(offset.y.abs() - 0.26 + offset.x * offset.x * 0.6, blur * 0.7))
}
