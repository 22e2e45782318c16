// Draws the world, in passes from the riverbed to the sky.
import browser
import graphics { Extent, Frame, RenderPass, Texture }
import shading { black, transparent, vec2 }
import ../viewport { Viewport }
import ../world { World }
import ./close_up { CloseUp }
import ./dolphins
import ./egrets
import ./fishes
import ./forest
import ./fruits
import ./grazing { Grazing }
import ./light
import ./marks { Mark }
import ./sand
import ./sheen
import ./silt
import ./water

// What's kept on the GPU for one size of canvas. Every pass but the last has the river running to
// the right, and is `long` by `short` pixels.
pub type Picture { viewport: Viewport, long: Extent, short: Extent, forest: Texture }

pub fn Picture.new(canvas: HTMLCanvasElement) -> Picture {
  viewport = Viewport.of(canvas)
  long = max(canvas.width, canvas.height).clamp(1, 8192)
  short = min(canvas.width, canvas.height).clamp(1, 8192)
  Picture { viewport, long, short, forest: forest.paint(viewport.camera, long, short) }
}

pub fn Picture.fits(self, canvas: HTMLCanvasElement) -> Bool {
  (canvas.width, canvas.height)
    == (if @viewport.is_upright { (@short, @long) } else { (@long, @short) })
}

// `seconds` is how far the world has moved since it was last drawn. A close-up is drawn along
// with the river, since it shows the same fine silt.
pub fn Picture.draw(
  self,
  world: World,
  rings: [Mark],
  canvas: HTMLCanvasElement,
  inset: CloseUp?,
  seconds: F32,
) {
  var frame = Frame.new(canvas)
  chart = silt.chart(edit frame, world.river)
  fine_silt = silt.carry(edit frame, chart, world.time(), seconds)
  underwater = @layer(edit frame, (edit pass) => @draw_underwater(edit pass, world, fine_silt))
  slopes =
    @layer(edit frame, (edit pass) => sheen.draw_slopes(edit pass, world.surface, world.time()))
  scene = @layer(edit frame, (edit pass) => {
    sheen.draw_over(edit pass, underwater, slopes, world.time())
    @draw_above_water(edit pass, world)
    marks.draw(edit pass, rings, @blur())
  })

  (viewport, time) = (@viewport, world.time())
  frame.render_to_screen(black, (edit pass) => pass.fill(pixel => {
    sunlight = light.through_clouds(viewport.place_under(pixel.uv), time)
    vignette = 1.06 - (pixel.uv - vec2(0.5, 0.5)).length_squared() * 0.6
    scene.sample(viewport.lay_flat(pixel.uv)).rgb() * sunlight * vignette
  }))

  if inset is some(shown) { shown.draw(world, fine_silt, viewport) }
}

fn Picture.layer(self, edit frame: Frame, draw: fn(edit RenderPass)) -> Texture {
  frame.render_to_texture(@long, @short, transparent, (edit pass) => {
    pass.camera = @viewport.camera
    draw(edit pass)
  })
}

// The size of a pixel, which is how wide a smooth edge should be.
fn Picture.blur(self) -> F32 { @viewport.camera.size.x / F32(@long) }

fn Picture.draw_underwater(self, edit pass: RenderPass, world: World, fine_silt: Texture) {
  (pastures, time, blur) = (Grazing.of(world.ledger.pastures), world.time(), @blur())
  pass.fill(pixel => {
    at = pixel.position_2d()
    seen = water.seen_at(at, fine_silt)
    pastures.over(seen.color, seen.silt, at, time, blur)
  })

  dolphins.draw(edit pass, world.dolphin, fine_silt, world.time())
  fishes.draw(edit pass, world, fine_silt, @blur())
}

fn Picture.draw_above_water(self, edit pass: RenderPass, world: World) {
  sheen.draw_flecks(edit pass, world.surface, world.time(), @blur())
  sand.draw(edit pass, world.river.sandbars, world.time())
  fruits.draw(edit pass, world, @blur())
  forest.draw(edit pass, @forest, world.time())

  // A berry still shows when its fish swims under the trees.
  fruits.draw_berries(edit pass, world, @blur())
  egrets.draw(edit pass, world.time(), @blur())
}
