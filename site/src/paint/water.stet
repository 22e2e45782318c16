// The color of the water.
import shading { Rgb, Vec2, smoothstep, srgb }
import ../river/channel

// From the black river's tea, through the amber of mixed water, to the brown river's milky coffee.
pub fn color(silt: F32, clouds: F32, at: Vec2) -> Rgb {
  shallows = smoothstep(5 + clouds * 4, -1, channel.offshore(at))
  tea = srgb(0x070d14).mix(srgb(0x13202a), clouds).mix(srgb(0x6b2409), shallows * shallows)
  coffee = srgb(0xb98448).mix(srgb(0xe3bd85), clouds * 1.2 - 0.1)
  tea
    .mix(srgb(0x452414), smoothstep(0, 0.35, silt))
    .mix(srgb(0x8f5424), smoothstep(0.2, 0.7, silt))
    .mix(coffee, smoothstep(0.5, 1, silt))
}
