// The one sun that lights everything, from the upper left.
import shading { Rgb, Vec2, Vec3, rgb, saturate, smoothstep, sqrt, srgb, vec2, vec3 }
import ./patterns { mottle }

pub const toward_sun: Vec3 = vec3(-0.4, -0.55, 0.733)

// Where the shadow of something that's one unit high falls.
pub const shadow_offset: Vec2 = vec2(0.55, 0.75)
pub const shadow: Rgb = srgb(0x140c08)

// How squarely the sun strikes a ball, at an offset from its center that's measured in radii.
pub fn on_ball(offset: Vec2) -> F32 {
  saturate(Vec3.of(offset, sqrt(saturate(1 - offset.length_squared()))).dot(toward_sun))
}

// Sunlight is warm, and the shade of a passing cloud is a little blue.
pub fn through_clouds(at: Vec2, time: F32) -> Rgb {
  cloud = smoothstep(0.5, 0.8, mottle(at * 0.012 - vec2(0.016, 0.007) * time + vec2(5, 3)))
  rgb(1.05, 1.02, 0.96).mix(rgb(0.68, 0.72, 0.82), cloud)
}
