// Draws the world, in passes from the riverbed to the sky.
import browser
import graphics { Extent, Frame, Texture }
import shading { black, transparent }
import ../river/channel
import ../viewport { Viewport }
import ../world { World }
import ./fishes
import ./forest
import ./fruits
import ./sand
import ./silt
import ./water

// What's kept on the GPU for one size of canvas. Every pass but the last has the river running to
// the right, and is `long` by `short` pixels.
pub type Picture { viewport: Viewport, long: Extent, short: Extent, forest: Texture }

pub fn Picture.new(canvas: HTMLCanvasElement) -> Picture {
  viewport = Viewport(F32(canvas.width), F32(canvas.height))
  long = max(canvas.width, canvas.height).clamp(1, 8192)
  short = min(canvas.width, canvas.height).clamp(1, 8192)
  Picture { viewport, long, short, forest: forest.paint(viewport.camera, long, short) }
}

pub fn Picture.fits(self, canvas: HTMLCanvasElement) -> Bool {
  (canvas.width, canvas.height)
    == (if @viewport.is_upright { (@short, @long) } else { (@long, @short) })
}

// `seconds` is how far the world has moved since it was last drawn.
pub fn Picture.draw(self, world: World, canvas: HTMLCanvasElement, seconds: F32) {
  var frame = Frame.new(canvas)
  (viewport, time) = (@viewport, world.time())
  blur = viewport.camera.size.x / F32(@long)
  chart = silt.chart(edit frame, world.river)
  fine_silt = silt.carry(edit frame, chart, time, seconds)
  scene = frame.render_to_texture(@long, @short, transparent, (edit pass) => {
    pass.camera = viewport.camera
    pass.fill(pixel => {
      at = pixel.position_2d()
      seen = fine_silt.sample(at / channel.size)
      water.color(seen.r, seen.g, at)
    })

    fishes.draw(edit pass, world, fine_silt, blur)
    sand.draw(edit pass, world.river.sandbars, time)
    fruits.draw(edit pass, world, blur)
    forest.draw(edit pass, @forest, time)
  })

  frame.render_to_screen(black, (edit pass) => {
    pass.fill(pixel => scene.sample(viewport.lay_flat(pixel.uv)).rgb())
  })
}
