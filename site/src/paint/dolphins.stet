// The dolphin, which fades into the water as it dives.
import gpu
import graphics { RenderPass, Texture }
import shading { Quad, Rgba, Vec2, mix, noise, saturate, sin, smoothstep, sqrt, srgb, vec2 }
import ../life/dolphin { Dolphin }
import ../river/channel
import ./light
import ./patterns { coverage }

const length: F32 = 13

pub fn draw(edit pass: RenderPass, dolphin: Dolphin, silt: Texture, time: F32) {
  if not dolphin.is_here() { return }
  pass.draw_quads(
    gpu.Buffer.of([dolphin]),
    :alpha,
    one => Quad.square(one.at, length * 0.7),
    (pixel, one) => {
      at = pixel.position_2d()
      color_at(one, at, saturate(silt.sample(at / channel.size).r), time)
    },
  )
}

pub fn color_at(dolphin: Dolphin, at: Vec2, silt: F32, time: F32) -> Rgba {
  offset = (at - dolphin.at) / length
  along = 0.5 - offset.dot(dolphin.heading)
  spine =
    dolphin.bend * (along - 0.4).powi(2) * 0.7 + sin(time * 3 - along * 4) * along * along * 0.025
  aside = offset.dot(dolphin.heading.perpendicular()) - spine
  spot = vec2(along, aside.abs())
  rounding = (aside / max(half_width(along), 0.02)).clamp(-1, 1)
  skin = srgb(0xf7a8b0).mix(srgb(0xb98ea0), noise(vec2(along * 14, aside * 30)) * 0.6)
  blowhole = coverage((spot - vec2(0.24, 0)).length() - 0.008, 0.005)
  lit = skin * (
    (0.35 + light.on_ball(dolphin.heading.perpendicular() * (rounding * 0.85)) * 0.85)
      * (1 - blowhole * 0.7)
  )

  // Black water stains it amber as it goes down, and brown water hides it.
  risen = dolphin.nearness_to_surface()
  sunk = lit * srgb(0xd99060).mix(srgb(0xb09890), silt)
  clarity = mix(mix(0.3, 0.45, silt), 1, risen) * dolphin.presence()
  sunk.mix(lit, risen).with_alpha(coverage(outside(spot, time), mix(0.014, 0.004, risen)) * clarity)
}

// `along` runs from the tip of the beak at 0 to the flukes at 1.
fn half_width(along: F32) -> F32 {
  t = saturate((along - 0.12) / 0.86)
  max(0.27 * sqrt(t) * (1 - t), 0.016)
}

fn outside(spot: Vec2, time: F32) -> F32 {
  body = max(spot.y - half_width(spot.x), (spot.x - 0.48).abs() - 0.48)
  flipper = oval(spot - vec2(0.38, 0.125), 0.95 + sin(time * 1.7) * 0.2, vec2(0.1, 0.04))
  fluke = oval(spot - vec2(0.96, 0.055), 1.05, vec2(0.085, 0.032 + sin(time * 3) * 0.005))
  min(body, min(flipper, fluke))
}

fn oval(offset: Vec2, angle: F32, radii: Vec2) -> F32 {
  ((offset.rotate(shading.direction(-angle)) / radii).length() - 1) * radii.y
}
