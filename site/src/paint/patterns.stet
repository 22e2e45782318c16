// Noise and outlines that several shaders share.
import shading { Vec2, noise, smoothstep, vec2 }

// Noise at three scales. Each is turned against the last, which hides the grid that it's made on.
pub fn mottle(at: Vec2) -> F32 {
  noise(at.rotate(vec2(0.8, 0.6))) * 0.55
    + noise(at.rotate(vec2(1.1, -1.9))) * 0.3
    + noise(at.rotate(vec2(-4.1, 2.3))) * 0.15
}

pub fn noise_slope(at: Vec2) -> Vec2 {
  here = noise(at)
  vec2(noise(at + vec2(0.1, 0)) - here, noise(at + vec2(0, 0.1)) - here) * 10
}

// How much of a pixel a shape covers, given how far outside the shape the pixel is.
pub fn coverage(outside: F32, blur: F32) -> F32 { smoothstep(blur, -blur, outside) }
