// The picture on the followed fish's card. It has just that fish, its berry and the water, so no
// tree, sandbar or other fish can hide them.
import browser
import graphics { Frame, Texture }
import shading { Camera2d, black, transparent, vec2 }
import ../river/channel
import ../rules/ledger { FishId }
import ../viewport { Viewport }
import ../world { World }
import ./fishes
import ./fruits
import ./water

// It shows this many of the river's units each way, which is room for the longest fish's berry.
pub const span: F32 = 6

// The canvas is square. It's turned as the `viewport` is, so the fish heads the same way in both.
pub fn draw(
  world: World,
  id: FishId,
  silt: Texture,
  viewport: Viewport,
  canvas: HTMLCanvasElement,
) {
  var frame = Frame.new(canvas)
  (size, blur) = (vec2(span, span), span / F32(frame.width))
  scene = frame.render_to_texture(frame.width, frame.width, transparent, (edit pass) => {
    pass.camera = Camera2d { top_left: world.fish(id).at - size / 2, size }
    pass.fill(pixel => {
      seen = silt.sample(pixel.position_2d() / channel.size)
      water.color(seen.r, seen.g, pixel.position_2d())
    })

    fishes.draw_one(edit pass, id, world, silt, blur)
    fruits.draw_held_berry(edit pass, id, world, blur)
  })

  frame.render_to_screen(
    black,
    (edit pass) => pass.fill(pixel => scene.sample(viewport.lay_flat(pixel.uv)).rgb()),
  )
}
