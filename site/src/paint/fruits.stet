// Fruit, which is large as it falls toward the water, and shows its flesh as it's eaten.
import gpu
import graphics { RenderPass }
import shading {
  Quad, Rgb, Rgba, Vec2, direction, noise, saturate, sin, smoothstep, srgb, vec2, white,
}
import ../life/fruit { Fruit, falling_seconds, floating_seconds }
import ../river/channel
import ../rules/ledger { FishId }
import ../rules/timing { step_seconds }
import ../world { World }
import ./fishes
import ./light
import ./patterns { coverage }

const berry_radius: F32 = 0.6

// `eaten` runs from 0 to 1, and so does `height`, which is 0 once it's afloat.
data Figure {
  at: Vec2,
  radius: F32,
  turn: F32,
  height: F32,
  eaten: F32,
  opacity: F32,
  skin: Rgb,
  flesh: Rgb,
}

fn height_at(age: F32) -> F32 { 1 - saturate(age / falling_seconds).powi(2) }

fn figure_of(fruit: Fruit, world: World) -> Figure {
  height = height_at(fruit.age)
  eaten = 1 - F32(world.ledger.left_in(fruit.id)) / F32(fruit.kind.energy)
  Figure {
    at: fruit.at - vec2(0, height * 2),
    radius: fruit.kind.radius * (1 + height * 1.2 + sin(fruit.age * 4) * 0.04 - eaten * 0.3),
    turn: F32(fruit.id % 100) + fruit.age * 0.6,
    height,
    eaten,
    opacity: smoothstep(floating_seconds, floating_seconds - 3, fruit.age),
    skin: srgb(fruit.kind.skin),
    flesh: srgb(fruit.kind.flesh),
  }
}

// A berry at its fish's mouth. Its yellow is like no fish's color, and shows on both rivers.
fn held_berry_of(fish: FishId, tossed: Int, world: World) -> Figure {
  Figure {
    at: fishes.mouth_of(fish, world) + world.fish(fish).heading * (berry_radius * 0.6),
    radius: berry_radius,
    turn: F32(world.steps - tossed) * step_seconds * 0.6,
    height: 0,
    eaten: 0,
    opacity: 1,
    skin: srgb(0xffee10),
    flesh: white,
  }
}

// On the river, it falls there and stays, but no farther than the picture's ends.
fn berry_of(fish: FishId, tossed: Int, world: World) -> Figure {
  held = held_berry_of(fish, tossed, world)
  height = height_at(F32(world.steps - tossed) * step_seconds)
  Figure {
    ..held,
    at: vec2(held.at.x.clamp(berry_radius, channel.length - berry_radius), held.at.y - height * 2),
    radius: berry_radius * (1 + height * 1.2),
    height,
  }
}

pub fn draw(edit pass: RenderPass, world: World, blur: F32) {
  draw_figures(edit pass, world.fruit.map(fruit => figure_of(fruit, world)), blur)
}

pub fn draw_berries(edit pass: RenderPass, world: World, blur: F32) {
  draw_figures(
    edit pass,
    world.ledger.berries.map((fish, tossed) => berry_of(fish, tossed, world)),
    blur,
  )
}

// The close-up leaves out the fall, in which a berry is large enough to hide its fish.
pub fn draw_held_berry(edit pass: RenderPass, fish: FishId, world: World, blur: F32) {
  tossed = world.ledger.berries.get(fish) else return
  draw_figures(edit pass, [held_berry_of(fish, tossed, world)], blur)
}

fn draw_figures(edit pass: RenderPass, fruit: [Figure], blur: F32) {
  figures = gpu.Buffer.of(fruit)
  pass.draw_quads(
    figures,
    :alpha,
    figure => Quad.square(
      figure.at + light.shadow_offset * (0.5 + figure.height * 6),
      figure.radius * 1.3,
    ),
    (pixel, figure) => light.shadow.with_alpha(
      smoothstep(0.5, 0.25, (pixel.uv - vec2(0.5, 0.5)).length()) * 0.4 * figure.opacity
        * (1 - figure.eaten * 0.6)
    ),
  )
  pass.draw_quads(
    figures,
    :alpha,
    figure => Quad.square(figure.at, figure.radius * 1.8),
    (pixel, figure) => figure.color_at(
      (pixel.position_2d() - figure.at) / figure.radius,
      blur / figure.radius,
    ),
  )
}

// `offset` is from the center, in radii. Bites eat into it from the side that's away from its leaf.
fn Figure.color_at(self, offset: Vec2, blur: F32) -> Rgba {
  turned = offset.rotate(direction(@turn))
  uneaten = turned.x + 1.25 - @eaten * 1.8 - noise(turned * 3.5) * 0.3 * saturate(@eaten * 9)
  sunward = light.on_ball(offset)
  skin = @skin * (0.3 + sunward * 0.95) + white * (sunward.powi(30) * 0.7)
  body = coverage(max(offset.length() - 1, -uneaten), blur)
  leaf = coverage((turned.y - 0.1).abs() - 0.3 * (1 - (turned.x - 1.2).powi(2) * 4), blur)
  fruit = skin.mix(@flesh, smoothstep(0.34, 0.24, uneaten) * saturate(@eaten * 30))
  (srgb(0x3f9a35) * (0.8 + turned.y)).mix(fruit, body).with_alpha(max(body, leaf) * @opacity)
}
