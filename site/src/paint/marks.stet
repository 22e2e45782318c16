// Rings that the page draws over the world.
import gpu
import graphics { RenderPass }
import shading { Quad, Vec2, black, srgb, white }
import ./patterns { coverage }

pub data Mark { at: Vec2, radius: F32, is_warning: Bool = false }

// A ring has a dark edge, so that it shows on both rivers.
pub fn draw(edit pass: RenderPass, marks: [Mark], blur: F32) {
  pass.draw_quads(
    gpu.Buffer.of(marks),
    :alpha,
    mark => Quad.square(mark.at, mark.radius + 1),
    (pixel, mark) => {
      off_ring = ((pixel.position_2d() - mark.at).length() - mark.radius).abs()
      line = coverage(off_ring - max(blur * 0.8, 0.08), blur * 0.6)
      color = if mark.is_warning { srgb(0xff6a50) } else { white }
      black.mix(color, line).with_alpha(max(line * 0.9, coverage(off_ring - 0.2, 0.3) * 0.3))
    },
  )
}
