// The picture on the followed fish's card. It has just that fish, its berry and the water, so no
// tree, sandbar or other fish can hide them.
import browser
import graphics { Frame, Texture }
import shading { Camera2d, black, transparent, vec2 }
import ../rules/ledger { FishId }
import ../viewport { Viewport }
import ../world { World }
import ./fishes
import ./fruits
import ./water

// It shows this many of the river's units each way, which is room for the longest fish's berry.
pub const span: F32 = 6

// The fish to show, and the square canvas to show it on.
pub data CloseUp { fish: FishId, canvas: HTMLCanvasElement }

// It's turned as the `viewport` is, so the fish heads the same way as it does on the river.
pub fn CloseUp.draw(self, world: World, fine_silt: Texture, viewport: Viewport) {
  var frame = Frame.new(@canvas)
  (size, blur) = (vec2(span, span), span / F32(frame.width))
  scene = frame.render_to_texture(frame.width, frame.width, transparent, (edit pass) => {
    pass.camera = Camera2d { top_left: world.fish(@fish).at - size / 2, size }
    pass.fill(pixel => water.seen_at(pixel.position_2d(), fine_silt).color)
    fishes.draw_one(edit pass, @fish, world, fine_silt, blur)
    fruits.draw_held_berry(edit pass, @fish, world, blur)
  })

  frame.render_to_screen(
    black,
    (edit pass) => pass.fill(pixel => scene.sample(viewport.lay_flat(pixel.uv)).rgb()),
  )
}
