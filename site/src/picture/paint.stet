// Small tools that all the shaders share.
import shading { Camera2d, Rgb, Vec2, Vec3, noise, random, saturate, smoothstep, vec2, vec3 }

// The light comes from the top right, so shadows fall to the bottom left.
pub const toward_light: Vec3 = vec3(0.48, -0.48, 0.73)
const halfway_to_light: Vec3 = vec3(0.258, -0.258, 0.93)

// A camera that shows at least `least` around a center, in a picture of this many pixels.
pub fn camera_around(center: Vec2, least: Vec2, pixels: Vec2) -> Camera2d {
  size = pixels * max(least.x / pixels.x, least.y / pixels.y)
  Camera2d { top_left: center - size / 2, size }
}

// Undoes a turn, to go from a place in the oven to the same place on the plate.
pub fn unturn(at: Vec2, turn: Vec2) -> Vec2 { at.rotate(vec2(turn.x, -turn.y)) }

// This is 1 inside a shape and 0 outside, given the distance to its outline.
pub fn inside(distance: F32, blur: F32) -> F32 { smoothstep(blur, -blur, distance) }

pub fn line(distance: F32, half_width: F32, blur: F32) -> F32 {
  inside(distance.abs() - half_width, blur)
}

pub fn distance_to_box(at: Vec2, half_size: Vec2, rounding: F32) -> F32 {
  beyond = at.abs() - half_size + vec2(rounding, rounding)
  beyond.max(Vec2.zero()).length() + min(max(beyond.x, beyond.y), 0) - rounding
}

pub fn random_pair(seed: Int) -> Vec2 { vec2(random(seed *% 2), random(seed *% 2 +% 1)) }

// Noise at two scales. The second is turned, which hides the grid that they're built on.
pub fn lumps(at: Vec2) -> F32 { noise(at) * 0.65 + noise(at.rotate(vec2(1.9, 1.4))) * 0.35 }

// Lights a surface that faces this way. `gloss` runs from 0 for chalk to 1 for gravy.
pub fn lit(color: Rgb, normal: Vec3, gloss: F32) -> Rgb {
  facing = saturate(normal.dot(toward_light) * 0.8 + 0.3)
  glint = saturate(normal.dot(halfway_to_light)).powi(180) * gloss

  // Shadows in food are richer than gray, since the light in them has passed through it.
  color * (0.16 + facing * 0.85) + color * color * (0.2 * (1 - facing)) + shading.gray(glint * 0.5)
}
