// How the river fits the window. It always runs the whole of the window's longer side, so on an
// upright phone it flows from the top to the bottom.
import shading { Camera2d, Vec2, vec2 }
import ./river/channel

pub data Viewport { camera: Camera2d, is_upright: Bool }

pub fn Viewport.new(width: F32, height: F32) -> Viewport {
  shape = max(min(width, height), 1) / max(max(width, height), 1)
  size = vec2(channel.length, channel.length * shape)
  Viewport {
    camera: Camera2d { top_left: (channel.size - size) / 2, size },
    is_upright: height > width,
  }
}

// Turns a point in the window into one in a picture whose river runs to the right. Both go from
// (0, 0) to (1, 1).
pub fn Viewport.lay_flat(self, uv: Vec2) -> Vec2 {
  if @is_upright { vec2(uv.y, uv.x) } else { uv }
}

pub fn Viewport.place_under(self, uv: Vec2) -> Vec2 {
  @camera.top_left + @lay_flat(uv) * @camera.size
}

test "the river runs along the window's longer side" {
  expect Viewport(800, 400).place_under(vec2(0.25, 0)) == vec2(40, 5)
  expect Viewport(400, 800).place_under(vec2(0, 0.25)) == vec2(40, 5)
}
