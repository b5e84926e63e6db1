// The peas, grains, curls and herbs that lie on top of the food. Each rides on its own crumb.
import math { tau }
import shading {
  Quad, Rgb, Rgba, Vec2, Vec3, direction, random, saturate, smoothstep, sqrt, srgb, vec2,
}
import ../rules/food { Food }
import ./crumbs { Crumb }
import ./dinner
import ./paint
import ./stage { Stage }
import ./surface { Skin, Surface }

// A piece is a tube with round ends. `length` is half the length of its spine, which `bend` curves.
// `chance` is the share of morsels that have one, and `bumps` roughens its outline.
data Shape { color: Rgb, radius: F32, length: F32, bend: F32, bumps: F32, chance: F32 }

fn shape_of(food: Food) -> Shape {
  (color, radius, length, bend, bumps, chance) = shape_table(food)
  Shape { color: srgb(color), radius, length, bend, bumps, chance }
}

// The columns are in the order of Shape's fields.
table shape_table(food: Food) -> (u32, F32, F32, F32, F32, F32) {
  :peas     => (0x6cb52a, 0.58, 0.0, 0.0, 0.0, 1.0)
  :rice     => (0xf4f6f8, 0.29, 0.5, 0.0, 0.0, 1.0)
  :macaroni => (0xf8cd62, 0.38, 0.72, 0.7, 0.0, 0.6)
  :broccoli => (0x3d8a24, 0.8, 0.0, 0.0, 0.45, 1.0)
  :carrot   => (0xf7801a, 0.62, 0.25, 0.0, 0.1, 1.0)
  :ragu     => (0x7c2c14, 0.3, 0.1, 0.0, 0.25, 0.55)
  :curry    => (0xeda040, 0.8, 0.35, 0.2, 0.35, 0.07)
  :gravy    => (0x5c2a16, 0.85, 0.3, 0.2, 0.45, 0.08)
  :cheese   => (0x2f7020, 0.14, 0.16, 0.8, 0.15, 0.2)
  :mash     => (0x3f8a28, 0.11, 0.26, 0.0, 0.0, 0.09)
  else      => (0x000000, 0.0, 0.0, 0.0, 0.0, 0.0)
}

// The crumbs whose pieces show, from the lowest to the highest.
pub fn showing(crumbs: [Crumb]) -> List<Crumb> {
  crumbs
    .filter(it => it.on_top > 0.05 and random(Int(it.id) + 50_000) < shape_of(it.food).chance)
    .sorted_by(it => it.level + random(it.id) * 0.9)
}

// Each piece sits a little off its spot, which hides the honeycomb.
fn center_of(crumb: Crumb, stage: Stage) -> Vec2 {
  (crumb.at + (paint.random_pair(crumb.id) - vec2(0.5, 0.5)) * 0.6).rotate(stage.turn)
}

pub fn quad_of(crumb: Crumb, stage: Stage) -> Quad { Quad.square(center_of(crumb, stage), 1.7) }

pub fn color_at(at: Vec2, crumb: Crumb, food: Surface, stage: Stage) -> Rgba? {
  shape = shape_of(crumb.food)
  heading = direction(random(Int(crumb.id) + 90_000) * tau).rotate(stage.turn)
  local = paint.unturn(at - center_of(crumb, stage), heading)
  along = shading.clamp(local.x, -shape.length, shape.length)
  from_spine = local - vec2(along, (along * along - 0.25) * shape.bend)
  if from_spine.length() > shape.radius + 0.6 { return none }

  grain = local + vec2(F32(crumb.id % 97) * 3, 0)
  roughness = shading.noise(grain * 3.2) - 0.5
  radius = (shape.radius + roughness * shape.bumps) * crumb.on_top
  outside = from_spine.length() - radius
  coverage = paint.inside(outside, stage.blur)
  shadow = smoothstep(0.4, -0.1, outside) * 0.4 * crumb.on_top

  tilt = from_spine.rotate(heading) / max(radius, 0.01)
  normal = Vec3.of(tilt - food.slope_at(at) * 0.2, sqrt(saturate(1 - tilt.length_squared())) + 0.3)
    .normalize_or_zero()
  color = shape.color * (0.85 + random(crumb.id) * 0.3 + roughness * shape.bumps * 2)
  skin = Skin {
    color,
    celsius: crumb.celsius,
    ice: crumb.ice * 0.85,
    burn: crumb.heat.dryness,
    gloss: 0.7,
  }

  shown = paint.lit(dinner.weathered(skin, grain), normal, skin.gloss * (1 - skin.burn))
    * stage.light_at(at) * food.sunlight_at(at, food.height_at(at))
  (shown * coverage).with_alpha(max(coverage, shadow))
}
