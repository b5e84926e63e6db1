// The food as it looks from above: frosty, glossy, bubbling or burnt.
import shading {
  Rgb, Rgba, Vec2, Vec3, floor, fract, noise, random, rgb, saturate, sin, smoothstep, vec2,
}
import ./paint { lumps }
import ./stage { Stage }
import ./surface { Skin, Surface }

// The food ends where it gets thinner than this. A morsel on its own is 0.36 high, so it still
// shows.
pub const thinnest: F32 = 0.25

// The food and its shadow on the plate, with the color multiplied by the alpha.
pub fn color_at(at: Vec2, surface: Surface, stage: Stage) -> Rgba {
  on_plate = paint.unturn(at, stage.turn)
  height = surface.height_at(at)
  slope = surface.slope_at(at)
  edge = thinnest + (lumps(on_plate * 0.9) - 0.5) * 0.2
  coverage = paint.inside(edge - height, stage.blur * slope.length() + 0.01)
  sunlight = surface.sunlight_at(at, height)
  shadow = 1 - sunlight * (1 - smoothstep(0, thinnest, height) * 0.5)
  if coverage == 0 { return shading.black.with_alpha(shadow) }

  // Wobbling the place keeps the borders between foods from following the honeycomb.
  wobble = vec2(lumps(on_plate * 1.3), lumps(on_plate * 1.3 + vec2(9, 4))) - vec2(0.5, 0.5)
  skin = surface.skin_at(at + wobble.rotate(stage.turn) * (0.4 + 0.7 * saturate(height - 0.5)))
  bumps = (bumps_at(on_plate) + bubbles_at(on_plate, skin.celsius, stage.time)).rotate(stage.turn)
  normal = Vec3.of(slope / -(2 + slope.length() * 0.5) - bumps, 1).normalize_or_zero()
  color =
    paint.lit(weathered(skin, on_plate), normal, skin.gloss * (1 - skin.ice) * (1 - skin.burn))
  shown = (color * sunlight + sparkle(on_plate, skin.ice, stage.time)) * stage.light_at(at)
  (shown * coverage).with_alpha(max(coverage, shadow))
}

// A food's color under its frost or its crust. Both come and go in patches.
pub fn weathered(skin: Skin, on_plate: Vec2) -> Rgb {
  patches = lumps(on_plate * 1.6)
  browned =
    skin.color.mix(rgb(0.2, 0.05, 0.008), smoothstep(0.05, 0.7, skin.burn * (0.3 + patches * 1.4)))
  burnt = browned.mix(rgb(0.02, 0.01, 0.008), smoothstep(0.6, 1.3, skin.burn * (0.5 + patches)))
  crystals = lumps(on_plate * 5)
  frost =
    smoothstep(0, 0.4, shading.sqrt(max(skin.ice, 0)) * 0.74 - crystals * 0.45 - patches * 0.6)
  burnt.mix(rgb(0.3, 0.66, 1.4).mix(rgb(0.75, 1, 1.5), lumps(on_plate * 3.7)), frost * 0.85)
}

fn bumps_at(on_plate: Vec2) -> Vec2 {
  at = on_plate * 0.5
  here = lumps(at)
  vec2(lumps(at + vec2(0.1, 0)) - here, lumps(at + vec2(0, 0.1)) - here) * 5
}

// Numbers the squares of a grid, so that each can have its own random numbers.
pub fn square_number(at: Vec2) -> Int {
  (floor(at.x) + floor(at.y) * 997).to_int_clamped(-999_999, 999_999)
}

// Each square of a grid has a bubble that swells and pops if it's near boiling. This is its slope.
fn bubbles_at(on_plate: Vec2, celsius: F32, time: F32) -> Vec2 {
  at = on_plate * 0.6
  pick = paint.random_pair(square_number(at))
  radius = fract(time * (0.7 + pick.x) + pick.y * 9) * 0.34 * smoothstep(88, 99, celsius)
  offset = at.map(fract) - vec2(0.35, 0.35) - pick * 0.3
  offset * (-1.5 / max(radius, 0.01) * smoothstep(radius + 0.001, radius * 0.8, offset.length()))
}

pub fn sparkle(on_plate: Vec2, ice: F32, time: F32) -> Rgb {
  at = on_plate * 1.1
  pick = paint.random_pair(square_number(at))
  offset = (at.map(fract) - vec2(0.3, 0.3) - pick * 0.4).abs()
  star = smoothstep(0.55, 0.2, shading.sqrt(offset.x) + shading.sqrt(offset.y))
  twinkle = saturate(sin(time * (1 + pick.x * 2) + pick.y * 80)).powi(12)
  rgb(1.2, 1.5, 2.2) * (star * twinkle * smoothstep(0.2, 0.8, ice))
}
