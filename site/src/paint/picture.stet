// Draws the world, in passes from the riverbed to the sky.
import browser
import graphics { Frame }
import shading { black, transparent }
import ../river/channel
import ../viewport { Viewport }
import ../world { World }
import ./fishes
import ./fruits
import ./sand
import ./silt
import ./water

// `seconds` is how far the world has moved since it was last drawn.
pub fn draw(world: World, canvas: HTMLCanvasElement, seconds: F32) {
  var frame = Frame.new(canvas)
  viewport = Viewport(F32(frame.width), F32(frame.height))
  chart = silt.chart(edit frame, world.river)
  fine_silt = silt.carry(edit frame, chart, world.time(), seconds)
  (long, short) = (max(frame.width, frame.height), min(frame.width, frame.height))
  blur = viewport.camera.size.x / F32(long)
  scene = frame.render_to_texture(long, short, transparent, (edit pass) => {
    pass.camera = viewport.camera
    pass.fill(pixel => {
      at = pixel.position_2d()
      seen = fine_silt.sample(at / channel.size)
      if channel.offshore(at) < 0 { return shading.srgb(0x12301a) }
      water.color(seen.r, seen.g, at)
    })

    fishes.draw(edit pass, world, fine_silt, blur)
    sand.draw(edit pass, world.river.sandbars, world.time())
    fruits.draw(edit pass, world, blur)
  })

  frame.render_to_screen(black, (edit pass) => {
    pass.fill(pixel => scene.sample(viewport.lay_flat(pixel.uv)).rgb())
  })
}
