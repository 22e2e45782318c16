// The pastures, as green specks that drift under the fish and thin out as they're grazed.
import shading { Rgb, Vec2, floor, fract, mix, noise, sin, smoothstep, srgb, vec2 }
import ../river/channel
import ../rules/pastures { Pastures, Stock, fullest }
import ./patterns { coverage }

// How full each pasture is, from 0 to 1.
pub data Grazing { black: F32, brown: F32 }

pub fn Grazing.of(pastures: Pastures) -> Grazing {
  Grazing { black: F32(pastures.black) / fullest, brown: F32(pastures.brown) / fullest }
}

// The water's color with its specks. They're pale in the black river and dark in the brown, so as
// to show in both. `blur` is the size of a pixel.
pub fn Grazing.over(self, water: Rgb, silt: F32, at: Vec2, time: F32, blur: F32) -> Rgb {
  // The pasture that a fish would use here changes at grade 4.
  fullness = mix(@black, @brown, smoothstep(4.0 / 9.0, 5.0 / 9.0, silt))
  sway = vec2(0, sin(at.x * 0.11 + at.y * 0.07 - time * 0.2) * 1.2)
  brownness = smoothstep(0.4, 0.9, silt)
  size = mix(0.055, 0.08, brownness)
  near =
    specks((at + sway - vec2(3.9 * time, 0)).rotate(vec2(0.96, 0.28)), 2.3, size, fullness, blur)
  deep =
    specks((at - sway - vec2(2.8 * time, 0)).rotate(vec2(0.6, -0.8)), 1.7, size, fullness, blur)
  green = srgb(0x3a9c36).mix(srgb(0x2f7d26), brownness)
  water.mix(
    green,
    max(near * 0.9, deep * mix(0.4, 0.7, brownness)) * smoothstep(0.5, 3, channel.offshore(at)),
  )
}

// How much of a pixel is speck. Each square of a grid has one, which shows only while the pasture
// is fuller than that square's own share. `size` is the least radius, as a part of the spacing.
fn specks(at: Vec2, spacing: F32, size: F32, fullness: F32, blur: F32) -> F32 {
  square = (at / spacing).map(floor)
  share = noise(square)
  center = (square + vec2(fract(share * 37), fract(share * 101)) * 0.6 + vec2(0.2, 0.2)) * spacing
  radius = spacing * size * (1 + fract(share * 13))
  coverage((at - center).length() - radius, blur * 0.6) * smoothstep(0, 0.04, fullness - share)
}

// How much of a patch of water is green, in thousandths.
fn cover(black: Stock, brown: Stock, silt: F32) -> Int {
  grazing = Grazing.of(Pastures { black, brown })
  patch = List.filled_by(10_000, k => vec2(50 + F32(k % 100) * 0.31, 30 + F32(k / 100) * 0.31))
  patch.count(at => grazing.over(shading.black, silt, at, 7, 0.1).g > 0.04) / 10
}

test "specks thin out with their own river's pasture, and never cover much of the water" {
  in_black = [0, 3000, 6000, 12_000].map(stock => cover(Stock(stock), 12_000, 0))
  in_brown = [0, 3000, 6000, 12_000].map(stock => cover(12_000, Stock(stock), 1))
  for covers in [in_black, in_brown] {
    expect covers[0] == 0 < covers[1] < covers[2] < covers[3] and 40 < covers[3] < 150
  }
}
