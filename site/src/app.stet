// The page: it steps the world 60 times a second, and draws it on each frame.
import browser
import gpu
import graphics
import shading { Vec2, vec2 }
import widgets/shortcuts
import widgets/toasts
import widgets/tooltips
import ./life/shoal { Shoal }
import ./paint/close_up { CloseUp }
import ./paint/picture { Picture }
import ./rules/ledger { Ledger }
import ./rules/timing { step_seconds }
import ./ui/census_chart { CensusChart }
import ./ui/fish_card { FishCard }
import ./ui/season_panel { SeasonPanel }
import ./ui/shoal_list { ShoalList }
import ./ui/stage
import ./ui/toolbar { Toolbar }
import ./viewport { Viewport }
import ./world { World }

// Fruit has one way into the river and one way out, and so does a berry. The claims of those
// functions cover all of it.
claim never uses Ledger.drop_fruit except [World.let_fall]
claim never uses Ledger.wash_away except [World.move_fruit]
claim never uses Ledger.toss_berry except [World.toss_berry]
claim never uses Ledger.swallow_berry except [Shoal.eat]

// Likewise, the pastures only grow in a step of the world.
claim never uses Ledger.grow except [World.step]

// Every pixel is shaded several times, so a very fine screen gets a slightly coarser picture.
const most_pixels = 2_600_000

var screen: HTMLCanvasElement? = none
var close_up_screen: HTMLCanvasElement? = none
var has_gpu: Bool? = none
var listener = shortcuts.Listener()

// While the notice shows there's no river to see, so presses and keys do nothing. A drag can still
// be let go.
live shows_notice = @has_gpu == false

// A browser may take its GPU away, as after a long sleep, and then have none for a while.
task find_gpu {
  loop {
    @has_gpu = await gpu.start()
    if @has_gpu == true {
      await gpu.lost()
      @has_gpu = none
    }

    await sleep(2s)
  }
}

task play {
  run while @has_gpu == true and @screen is some(canvas)

  var last_frame = await Window.next_frame(), unspent = step_seconds / 4
  graphics.resize_to_display(canvas, most_pixels)
  var picture = Picture(canvas)
  loop {
    now = await Window.next_frame()

    // Steps are all the same length. A hidden tab gets no frames, so the gap is limited.
    unspent = min(unspent + F32(now - last_frame) / 1000, 6.25 * step_seconds)
    last_frame = now
    due = (unspent / step_seconds).to_int_clamped(0, 6)
    unspent -= F32(due) * step_seconds
    steps = stage.advance(due)
    graphics.resize_to_display(canvas, most_pixels)
    if not picture.fits(canvas) { picture = Picture(canvas) }
    picture.draw(stage.world, stage.marks(), canvas, fit_close_up(), F32(steps) * step_seconds)
  }
}

// Sizes the canvas on the card, if that's open.
fn fit_close_up() -> CloseUp? {
  (fish, canvas) = (try stage.followed, try @close_up_screen)
  if not canvas.is_connected { return none }
  graphics.resize_to_display(canvas)
  CloseUp { fish, canvas }
}

fn place_of(event: PointerEvent) -> Vec2 {
  canvas = @screen else panic("the pointer is on the canvas, so it has been mounted")
  uv = vec2(F32(event.x / max(event.width, 1.0)), F32(event.y / max(event.height, 1.0)))
  Viewport.of(canvas).place_under(uv)
}

// The arrow keys aim, and Enter or Space presses.
fn play_by_keys(event: KeyEvent, canvas: HTMLCanvasElement) {
  viewport = Viewport.of(canvas)
  match event.key {
    "ArrowLeft" => stage.nudge(viewport, vec2(-3, 0))
    "ArrowRight" => stage.nudge(viewport, vec2(3, 0))
    "ArrowUp" => stage.nudge(viewport, vec2(0, -3))
    "ArrowDown" => stage.nudge(viewport, vec2(0, 3))
    "Enter" | " " => if not event.repeat { stage.use_tool() }
    else => return
  }

  event.prevent_default()
}

// A key that's held down repeats, which would turn the pause on and off.
fn obey_shortcut(event: KeyEvent) {
  order = @listener.press(event, toolbar.commands) else return
  if not event.repeat { toolbar.obey(order) }
}

view Page() {
  <main
    class="dark"
    class.holding-sandbar={stage.tool == :sandbar}
    on.keydown={if not @shows_notice { obey_shortcut(event) }}
  >
    <canvas
      role="application"
      tabindex="0"
      aria-label="A black river and a brown one, seen from above, with shoals of fish along the swirling seam between them. The arrow keys aim, and Enter uses the chosen tool."
      on.mount={@screen = element}
      on.keydown={if not @shows_notice and @screen is some(canvas) { play_by_keys(event, canvas) }}
      on.pointerdown={
        if not @shows_notice and event.button == 0 { stage.press(event.id, place_of(event)) }
      }
      on.pointermove={if not @shows_notice { stage.move(event.id, place_of(event)) }}
      on.pointerup={stage.release(event.id)}
      on.pointercancel={stage.withdraw(event.id)}
      on.pointerleave={stage.withdraw(event.id)}
    ></canvas>
    if @shows_notice {
      <p class="notice">"This page needs WebGPU."</p>
    } else {
      <header>
        <h1 class="glass">"Where Two Rivers Meet"</h1>
        <SeasonPanel line={stage.season_line} pastures={stage.pastures}/>
        <CensusChart tolerances={stage.tolerances}/>
      </header>
      <div class="beside">
        <ShoalList/>
        if stage.followed_portrait is some(portrait) {
          <FishCard
            portrait={portrait}
            on.feed={stage.feed_followed()}
            on.close={stage.stop_following()}
          >
            <canvas
              role="img"
              aria-label="The fish, close up"
              on.mount={@close_up_screen = element}
            ></canvas>
          </FishCard>
        }
      </div>
      <Toolbar/>
      <toasts.ToastList/>
    }
    <tooltips.Tooltips/>
  </main>
}
