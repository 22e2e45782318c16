// How the river fits the window. It always runs the whole of the window's longer side, so on an
// upright phone it flows from the top to the bottom.
import browser
import shading { Camera2d, Vec2, vec2 }
import ./river/channel

pub type Viewport { pub readonly camera: Camera2d, pub readonly is_upright: Bool }

// Other modules can only make one from the canvas's own pixels, so the picture, the pointer and the
// keys all agree on it.
pub fn Viewport.of(canvas: HTMLCanvasElement) -> Viewport {
  Viewport(F32(canvas.width), F32(canvas.height))
}

fn Viewport.new(width: F32, height: F32) -> Viewport {
  shape = max(min(width, height), 1) / max(max(width, height), 1)
  size = vec2(channel.length, channel.length * shape)
  Viewport {
    camera: Camera2d { top_left: (channel.size - size) / 2, size },
    is_upright: height > width,
  }
}

// Turns a point in the window into one in a picture whose river runs to the right. Both go from
// (0, 0) to (1, 1).
pub fn Viewport.lay_flat(self, uv: Vec2) -> Vec2 {
  if @is_upright { vec2(uv.y, uv.x) } else { uv }
}

pub fn Viewport.place_under(self, uv: Vec2) -> Vec2 {
  @camera.top_left + @lay_flat(uv) * @camera.size
}

// Moves a place by some of the river's units, in a direction that's given as the window shows it.
// It stops at the window's edge.
pub fn Viewport.nudged(self, at: Vec2, by: Vec2) -> Vec2 {
  (at + @lay_flat(by)).max(@camera.top_left).min(@camera.top_left + @camera.size)
}

type Pixels = Int where 1 <= it <= 4000

test "no nudge leaves the picture" (width: Pixels, height: Pixels, nudges: List<(i8, i8)>) {
  viewport = Viewport(F32(width), F32(height))
  (first, last) = (viewport.place_under(vec2(0, 0)), viewport.place_under(vec2(1, 1)))
  var at = channel.size / 2
  for (x, y) in nudges {
    at = viewport.nudged(at, vec2(F32(x), F32(y)))
    expect first.x <= at.x <= last.x and first.y <= at.y <= last.y
  }
}

test "the river runs along the window's longer side" {
  expect Viewport(800, 400).place_under(vec2(0.25, 0)) == vec2(40, 5)
  expect Viewport(400, 800).place_under(vec2(0, 0.25)) == vec2(40, 5)
}

test "in an upright window, up is upstream and left is toward the black bank" {
  viewport = Viewport(360, 640)
  expect viewport.nudged(vec2(80, 45), vec2(-3, -12)) == vec2(68, 42)
  expect (viewport.place_under(vec2(168.0 / 360.0, 272.0 / 640.0)) - vec2(68, 42)).length() < 0.001
}
