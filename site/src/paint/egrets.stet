// A skein of egrets that crosses the river now and then. The time alone says where each one is.
import gpu
import graphics { RenderPass }
import shading { Quad, Rgba, Vec2, direction, floor, random, saturate, sin, smoothstep, srgb, vec2 }
import ../river/channel
import ./light
import ./patterns { coverage }

const seconds_between_flights: F32 = 48
const speed: F32 = 13
const half_span: F32 = 2.7
const altitude: F32 = 9

// `flap` is the angle that its wings have reached in their cycle.
data Egret { at: Vec2, heading: Vec2, flap: F32 }

// Each flight passes over the middle of the river a quarter of the way through its turn.
fn skein(time: F32) -> List<Egret> {
  flight = floor(time / seconds_between_flights)
  heading = direction(3.7 + flight * 2.4)
  leader = channel.size / 2 + heading * ((time - (flight + 0.25) * seconds_between_flights) * speed)
  List.filled_by(7, k => {
    rank = F32(k - 3)
    offset = vec2(rank.abs() * -4.5 + sin(time * 0.7 + rank * 2) * 0.6, rank * 4.6)
    Egret { at: leader + offset.rotate(heading), heading, flap: time * 5.5 + random(k) * 6 }
  })
}

pub fn draw(edit pass: RenderPass, time: F32, blur: F32) {
  egrets = gpu.Buffer.of(skein(time))
  pass.draw_quads(
    egrets,
    :alpha,
    egret => egret.quad(light.shadow_offset * altitude),
    (pixel, egret) => light.shadow.with_alpha(
      coverage(egret.outside(spot_of(pixel.uv)), 0.12) * 0.22
    ),
  )
  pass.draw_quads(
    egrets,
    :alpha,
    egret => egret.quad(Vec2.zero()),
    (pixel, egret) => egret.color_at(spot_of(pixel.uv), blur / half_span),
  )
}

fn Egret.quad(self, offset: Vec2) -> Quad {
  across = @heading * (half_span * 1.2)
  Quad { center: @at + offset, across, down: across.perpendicular() }
}

// In half wingspans, with x toward the beak, and y the distance out along either wing.
fn spot_of(uv: Vec2) -> Vec2 { vec2(uv.x - 0.5, (uv.y - 0.5).abs()) * 2.4 }

fn Egret.outside(self, spot: Vec2) -> F32 {
  out = spot.y / (0.82 + sin(@flap) * 0.18)
  sweep = sin(out * 3.4) * 0.1 + shading.cos(@flap) * out * 0.07
  chord = shading.sqrt(saturate(1 - out.powi(3))) * (0.16 + sin(out * 45) * out * 0.012)
  wing = max((spot.x - sweep).abs() - chord, (out - 1) * 0.5)
  body = (vec2((spot.x - 0.05) * 0.22, spot.y).length() - 0.095) * 1.5
  beak_and_legs = max(spot.y - 0.016, (spot.x + 0.02).abs() - 0.7)
  min(wing, min(body, beak_and_legs))
}

fn Egret.color_at(self, spot: Vec2, blur: F32) -> Rgba {
  plumage =
    srgb(0xc9d3de).mix(shading.white, saturate(0.75 + spot.x * 2.5 + sin(@flap) * spot.y * 0.3))
  plumage
    .mix(srgb(0xf5b820), smoothstep(0.45, 0.5, spot.x))
    .mix(srgb(0x202020), smoothstep(-0.36, -0.42, spot.x))
    .with_alpha(coverage(@outside(spot), blur * 0.7))
}

test "a flight begins and ends out of sight, even in a square window" {
  for flight in 0..20 {
    start = F32(flight) * seconds_between_flights
    both_ends = skein(start + 0.01) + skein(start + seconds_between_flights - 0.01)
    expect both_ends.all(egret => (egret.at - channel.size / 2).length() > 125)
  }
}
