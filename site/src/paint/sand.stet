// Sandbars: pale rippled sand with a wet rim, golden shallows, and grass that spreads with age.
import gpu
import graphics { RenderPass }
import shading { Quad, Rgb, Rgba, Vec2, noise, sin, smoothstep, srgb, vec2, white }
import ../river/sandbars { Sandbar }
import ./patterns { coverage, mottle }

pub fn draw(edit pass: RenderPass, bars: [Sandbar], time: F32) {
  pass.draw_quads(
    gpu.Buffer.of(bars),
    :alpha,
    bar => Quad.rectangle(bar.at + vec2(4.5, 0), vec2(27, 17), 0),
    (pixel, bar) => color_at(bar, pixel.position_2d(), time),
  )
}

// A press shows at once, even if the world is paused and no height has changed. A new bar has a
// ring of white water, and one that's sinking goes dark.
fn color_at(bar: Sandbar, at: Vec2, time: F32) -> Rgba {
  outside = bar.distance_to(at) + (mottle(at * 0.3) - 0.5) * 1.5
  if bar.is_sinking { return drowned(bar, at, outside, time) }
  boil = coverage((outside - 1.4).abs() - 0.3, 0.2) * smoothstep(0.5, 0.1, bar.height)
  (shallows, foam) =
    (smoothstep(3, -0.3, outside).powi(2), max(foam_at(bar, at, outside, time), boil))
  dry = coverage(outside, 0.08) * smoothstep(0.25, 0.6, bar.height)
  color = srgb(0xc47a2c).mix(white, foam).mix(ground(bar, at, outside), dry)
  color.with_alpha(max(max(shallows * 0.7, foam * 0.8), dry))
}

// Dark mud, with the current streaming over it.
fn drowned(bar: Sandbar, at: Vec2, outside: F32, time: F32) -> Rgba {
  streaks = smoothstep(0.6, 0.9, noise(vec2(at.x * 0.45 - time * 2.5, at.y * 2.4)))
  srgb(0x3a4238)
    .mix(srgb(0x8a9a94), streaks * 0.6)
    .with_alpha(coverage(outside, 0.6) * 0.95 * smoothstep(0, 0.3, bar.height))
}

// Wavelets break on the head of the bar, and trail off down its sides.
fn foam_at(bar: Sandbar, at: Vec2, outside: F32, time: F32) -> F32 {
  froth = noise(vec2(at.x * 0.9 - time * 3, at.y * 2.2))
  wavelets = smoothstep(0.5, 1, sin(outside * 7 + time * 2.4 + froth * 3))
  wavelets * smoothstep(1.3, 0, outside) * smoothstep(9, -3, at.x - bar.at.x) * froth
}

fn ground(bar: Sandbar, at: Vec2, outside: F32) -> Rgb {
  ridges = sin(at.x * 4.5 + (at.y - bar.at.y).abs() * -2.5 + mottle(at * 0.6) * 9)
  dry_sand = srgb(0xf6e7c4) * (0.9 + ridges * 0.06 + noise(at * 9) * 0.08)
  sand = srgb(0xb98f5c).mix(dry_sand, smoothstep(-0.15, -0.75, outside))
  spread = smoothstep(4, 70, bar.age) * 1.25
  grass = smoothstep(0, 0.35, spread - outside * 0.55 - 1.5 - mottle(at * 1.3) * 1.3)
  sand.mix(srgb(0x3d6b22).mix(srgb(0xa5bd4a), noise(at * 4.5)), grass)
}
