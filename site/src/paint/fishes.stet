// Fish, seen from above. Color shows a fish's tolerance, and it pales and thins as its energy runs
// down. One that's under strain flickers, and sheds a white-hot glow.
import gpu
import graphics { RenderPass, Texture }
import shading {
  Quad, Rgb, Rgba, Vec2, black, mix, random, saturate, sin, smoothstep, sqrt, srgb, vec2, white,
}
import ../life/fish { Fish }
import ../life/species { Species }
import ../river/channel
import ../rules/body { capacity }
import ../rules/grades { Grade, strain }
import ../rules/ledger { FishId }
import ../world { World }
import ./light
import ./patterns { coverage }

const coats: [u32; 9] = [
  0x1fe5ff, 0x3cc6ff, 0x6ba6ff, 0xa193ff, 0xd98cff, 0xf466cf, 0xee3b8c, 0xdc1f4e, 0xc4121c,
]

// The page's charts use these colors too.
pub fn coat(tolerance: Grade) -> u32 { coats[tolerance] }

// What a shader needs to know of a fish. `vigor`, `stress` and `depth` run from 0 to 1.
data Figure {
  at: Vec2,
  heading: Vec2,
  tail_phase: F32,
  bend: F32,
  length: F32,
  girth: F32,
  fins: F32,
  bars: F32,
  coat: Rgb,
  vigor: F32,
  stress: F32,
  depth: F32,
}

fn figure_of(fish: Fish, species: Species, world: World) -> Figure {
  body = world.ledger.bodies[fish.id]
  fullness = F32(body.energy) / capacity
  Figure {
    at: fish.at,
    heading: fish.heading,
    tail_phase: fish.tail_phase,
    bend: fish.bend,
    length: species.length * (0.9 + random(fish.id) * 0.3),
    girth: species.girth * (0.75 + fullness * 0.45),
    fins: species.fins,
    bars: species.bars,
    coat: srgb(coat(body.tolerance)),
    vigor: smoothstep(0, 0.35, fullness),
    stress: smoothstep(8, 70, F32(strain(body.tolerance, world.river.grade_at(fish.at)))),
    depth: saturate(sin(world.time() * 0.4 + F32(fish.id) * 2.1)).powi(2),
  }
}

// The tip of a fish's nose, as it's drawn.
pub fn mouth_of(id: FishId, world: World) -> Vec2 {
  figure = figure_of(world.fish(id), world.shoal_of(id).species, world)
  figure.at
    + (figure.heading * 0.45 + figure.heading.perpendicular() * figure.spine(0)) * figure.length
}

// `blur` is the size of a pixel.
pub fn draw(edit pass: RenderPass, world: World, silt: Texture, blur: F32) {
  figures =
    world.shoals.flat_map(shoal => shoal.fish.map(fish => figure_of(fish, shoal.species, world)))
  draw_figures(edit pass, figures, silt, blur)
}

pub fn draw_one(edit pass: RenderPass, id: FishId, world: World, silt: Texture, blur: F32) {
  draw_figures(
    edit pass,
    [figure_of(world.fish(id), world.shoal_of(id).species, world)],
    silt,
    blur,
  )
}

fn draw_figures(edit pass: RenderPass, fish: [Figure], silt: Texture, blur: F32) {
  figures = gpu.Buffer.of(fish)
  pass.draw_quads(
    figures,
    :alpha,
    figure => figure.quad(figure.shadow_offset()),
    (pixel, figure) => {
      spot = figure.spot(pixel.position_2d() - figure.shadow_offset())
      light.shadow.with_alpha(coverage(figure.outside_body(spot), 0.11) * 0.36)
    },
  )
  pass.draw_quads(
    figures,
    :alpha,
    figure => figure.quad(Vec2.zero()),
    (pixel, figure) => {
      figure.halo(pixel.position_2d(), silt.sample(figure.at / channel.size).r)
    },
  )
  pass.draw_quads(
    figures,
    :alpha,
    figure => figure.quad(Vec2.zero()),
    (pixel, figure) => {
      figure.color_at(figure.spot(pixel.position_2d()), blur / figure.length)
    },
  )
}

fn Figure.shadow_offset(self) -> Vec2 { light.shadow_offset * (1 - @depth * 0.6) }

fn Figure.quad(self, offset: Vec2) -> Quad {
  across = @heading * (@length * 0.8)
  Quad { center: @at + offset, across, down: across.perpendicular() * 0.75 }
}

// A place on the straightened fish, in body lengths. x runs from 0 at the nose to 1 at the tail,
// and y is the distance from the spine.
fn Figure.spot(self, at: Vec2) -> Vec2 {
  offset = (at - @at) / @length
  along = 0.45 - offset.dot(@heading)
  vec2(along, (offset.dot(@heading.perpendicular()) - @spine(along)).abs())
}

// How far the spine is bent to one side.
fn Figure.spine(self, along: F32) -> F32 {
  sin(@tail_phase - along * 5.5) * (0.012 + along * along * 0.1)
    + @bend * (along - 0.35).powi(2) * 0.6
}

fn Figure.half_width(self, along: F32) -> F32 {
  t = saturate(along / 0.88)
  @girth * 2.75 * sqrt(t) * (1 - t) * (1 - t * 0.2)
}

fn Figure.outside_body(self, spot: Vec2) -> F32 {
  max(spot.y - @half_width(spot.x), max(-spot.x, spot.x - 0.86))
}

// A forked tail, and a pair of fins that sweep back from behind the gills.
fn Figure.outside_fins(self, spot: Vec2) -> F32 {
  tail = max(spot.y - (spot.x - 0.72) * 0.55, spot.x - min(0.93 + spot.y * 0.9, 1.06))
  swept = spot.x - 0.2 - spot.y * (0.75 + sin(@tail_phase) * 0.15)
  pectoral =
    max(swept.abs() - 0.06 * (1 - (spot.y / (@fins + 0.06)).powi(2)), spot.y - @fins - 0.06)
  min(tail, pectoral)
}

fn Figure.color_at(self, spot: Vec2, blur: F32) -> Rgba {
  color = shading.gray(0.3).mix(@coat, 0.25 + @vigor * 0.75)
  rounding = saturate(spot.y / max(@half_width(spot.x), 0.01))
  barring = if @bars > 0 { smoothstep(0.3, 0.9, sin(spot.x * @bars * 8)) * 0.55 } else { 0 }
  back = color * (mix(1.15, 0.35, rounding * rounding) * (1 - barring))
    + color.mix(white, 0.45) * (smoothstep(0.4, 0, rounding) * smoothstep(0.75, 0.2, spot.x) * 0.45)
  eye = coverage((spot - vec2(0.11, @girth * 0.62)).length() - 0.026, blur * 0.7)
  body = coverage(@outside_body(spot), blur * 0.7)
  fins = coverage(@outside_fins(spot), blur * 0.7) * 0.7
  flicker = @stress * (0.3 + sin(@tail_phase * 2) * 0.2)
  color
    .mix(back.mix(black, eye), body)
    .mix(white, flicker)
    .with_alpha(max(body, fins) * (1 - @depth * 0.3))
}

// A faint glow of its own color in dark water, and a bright one under strain.
fn Figure.halo(self, at: Vec2, silt: F32) -> Rgba {
  offset = (at - @at) / @length
  distance = vec2(offset.dot(@heading) / 0.8, offset.dot(@heading.perpendicular()) / 0.6).length()
  strength = max(0.07 * (1 - saturate(silt)) * @vigor, @stress * 0.4)
  @coat.mix(white, @stress).with_alpha(smoothstep(1, 0, distance).powi(2) * strength)
}
