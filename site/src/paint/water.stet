// The color of the water, and of the muddy banks that hold it.
import graphics { Texture }
import shading { Rgb, Vec2, noise, smoothstep, srgb }
import ../river/channel
import ./light
import ./patterns { coverage }

// The water that's drawn at a place, and how much silt it holds.
pub data Water { color: Rgb, silt: F32 }

// `fine_silt` is the texture that silt.stet carries.
pub fn seen_at(at: Vec2, fine_silt: Texture) -> Water {
  sample = fine_silt.sample(at / channel.size)
  Water { color: color(sample.r, sample.g, at), silt: sample.r }
}

// `clouds` runs from 0 to 1, and drifts with the current.
pub fn color(silt: F32, clouds: F32, at: Vec2) -> Rgb {
  offshore = channel.offshore(at) + (noise(at * 0.35) - 0.5) * 1.2
  shore =
    srgb(0xc9a672).mix(srgb(0x6e4623), silt).mix(srgb(0x08170d), smoothstep(-0.2, -2.2, offshore))
  tree_shade =
    smoothstep(0.8, -2, channel.offshore(at - light.shadow_offset * 4) - noise(at * 0.45) * 2.5 + 1)
  marbled = silt + (clouds - 0.5) * silt * (1 - silt) * 2.2
  water(marbled, clouds, offshore).mix(shore, coverage(offshore, 0.25)) * (1 - tree_shade * 0.5)
}

// From the black river's tea, through the amber of mixed water, to the brown river's milky coffee.
fn water(silt: F32, clouds: F32, offshore: F32) -> Rgb {
  shallows = smoothstep(3 + clouds * 6, -1, offshore).powi(3)
  tea = srgb(0x04090f).mix(srgb(0x11212b), clouds).mix(srgb(0x86400f), shallows)
  coffee = srgb(0xb88548).mix(srgb(0xe6c28c), clouds * 1.4 - 0.2)
  tea
    .mix(srgb(0x432616), smoothstep(0, 0.35, silt))
    .mix(srgb(0x8f5826), smoothstep(0.2, 0.7, silt))
    .mix(coffee, smoothstep(0.5, 1, silt))
}
