// The page: it steps the world 60 times a second, and draws it on each frame.
import browser
import gpu
import graphics
import shading { Vec2, vec2 }
import ./paint/picture { Picture }
import ./viewport { Viewport }
import ./world { World, step_seconds }

var screen: HTMLCanvasElement? = none
var has_gpu: Bool? = none
var world = World(Random.below(1_000_000))

// A browser may take its GPU away, as after a long sleep, and then have none for a while.
task find_gpu {
  loop {
    @has_gpu = await gpu.start()
    if @has_gpu == true {
      await gpu.lost()
      @has_gpu = none
    }

    await sleep(2s)
  }
}

task play {
  run while @has_gpu == true and @screen is some(canvas)

  var last_frame = await Window.next_frame(), unspent = step_seconds / 4
  graphics.resize_to_display(canvas)
  var picture = Picture(canvas)
  loop {
    now = await Window.next_frame()

    // Steps are all the same length. A hidden tab gets no frames, so the gap is limited.
    unspent = min(unspent + F32(now - last_frame) / 1000, 6.25 * step_seconds)
    last_frame = now
    steps = (unspent / step_seconds).to_int_clamped(0, 6)
    unspent -= F32(steps) * step_seconds
    for _ in 0..steps { @world.step() }
    graphics.resize_to_display(canvas)
    if not picture.fits(canvas) { picture = Picture(canvas) }
    picture.draw(@world, canvas, F32(steps) * step_seconds)
  }
}

fn place_of(event: PointerEvent) -> Vec2 {
  uv = vec2(F32(event.x / max(event.width, 1.0)), F32(event.y / max(event.height, 1.0)))
  Viewport(F32(event.width), F32(event.height)).place_under(uv)
}

view Page() {
  <main>
    <canvas
      role="img"
      aria-label="A black river and a brown one, seen from above, with shoals of fish along the swirling seam between them."
      on.mount={@screen = element}
      on.pointerdown={_ = @world.drop_fruit(place_of(event))}
    ></canvas>
    if @has_gpu == false { <p>"This page needs WebGPU."</p> }
  </main>
}
