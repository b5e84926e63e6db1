// The inside of the oven, seen from above: its floor, its glass turntable and its waves.
import shading { Rgb, Rgba, Vec2, cos, exp, fract, gray, noise, rgb, sin, smoothstep, vec2 }
import ../rules/waves
import ./crockery
import ./paint { inside, line }
import ./stage { Stage }

const turntable_radius: F32 = 22.8

// The empty plate in an oven whose walls are `half_size` from its center.
pub fn color_at(at: Vec2, half_size: Vec2, stage: Stage) -> Rgb {
  below = under_glass(floor_color(at, half_size, stage) + wave_glow(at, stage, 0.6), at, stage)
  shadow = inside((at + vec2(0.7, -0.7)).length() - crockery.radius, 1.1)
  plate = inside(at.length() - crockery.radius, stage.blur)
  (below * (1 - shadow * 0.7)).mix(crockery.color_at(at, stage) * stage.light_at(at), plate)
}

fn floor_color(at: Vec2, half_size: Vec2, stage: Stage) -> Rgb {
  from_wall = -paint.distance_to_box(at, half_size, 3)
  enamel = rgb(0.013, 0.013, 0.021) * (0.85 + noise(at * 9) * 0.3)
  bevel = line(from_wall - 1.1, 0.04, stage.blur) * 0.7
  shaded = enamel * (smoothstep(-0.5, 4, from_wall) + bevel) * stage.light_at(at)

  // The lamp shines through a patch of holes in the corner.
  from_lamp = at - vec2(half_size.x - 1.6, 1.6 - half_size.y)
  hole = inside((from_lamp.map(fract) - vec2(0.5, 0.5)).length() - 0.26, stage.blur)
  patch = inside(paint.distance_to_box(from_lamp - vec2(-3, 2), vec2(3, 2), 0), 0.01)
  halo = exp((from_lamp - vec2(-3, 2)).length() * -0.2) * 0.3
  shaded * (1 - hole * patch * 0.8)
    + rgb(1, 0.62, 0.22) * (stage.lamp * (hole * patch * 1.2 + halo))
}

// The turntable has a thick lip, and ribs that show it turning.
fn under_glass(color: Rgb, at: Vec2, stage: Stage) -> Rgb {
  beyond = at.length() - turntable_radius
  on_glass = paint.unturn(at, stage.turn)
  ribs = smoothstep(0.5, 1, cos(on_glass.y.atan2(on_glass.x) * 90)) * line(beyond + 1, 0.4, 0.2)
  glint = at.normalize_or_zero().dot(vec2(0.7, -0.7)).powi(6)
  sheen = 0.02 + ribs * 0.035 + line(beyond + 0.2, 0.1, 0.14) * (0.08 + glint * 0.45)
  color + rgb(0.7, 0.95, 0.9) * stage.light_at(at) * (sheen * inside(beyond, stage.blur))
}

// The standing waves, drawn as rings that well up out of each strong spot.
fn wave_glow(at: Vec2, stage: Stage, between_rings: F32) -> Rgb {
  strength = waves.strength_at(at)
  rings = smoothstep(0.75, 1, sin(strength * 26 + stage.ripple))
  amount = smoothstep(0.35, 1.7, strength) * (between_rings + rings * 0.7)
  rgb(0.2, 0.025, 0.11).mix(rgb(0.42, 0.1, 0.02), smoothstep(0.6, 1.5, strength))
    * (amount * (0.14 + stage.waves * 0.86))
}

// The same rings show faintly over the plate, so that food can be seen passing through them.
pub fn veil_at(at: Vec2, stage: Stage) -> Rgba {
  wave_glow(at, stage, 0.04).with_alpha(inside(at.length() - crockery.radius, stage.blur) * 1.6)
}
