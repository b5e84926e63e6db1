// The lid, seen from above: a clear dome with a rim and a vent, which mists up as it fills.
import shading { Rgb, Rgba, Vec2, fract, gray, mix, rgb, saturate, smoothstep, transparent, vec2 }
import ./crockery
import ./dinner
import ./paint { inside, line }
import ./stage { Stage }

const radius = crockery.radius + 0.3

// This is a place on the lid, which turns with the plate.
pub const vent: Vec2 = vec2(0, 12.5)

const glass: Rgb = rgb(0.8, 0.92, 1)

// The lid, with the color multiplied by the alpha. `mist` runs from 0 to 1 as it fills.
pub fn color_at(at: Vec2, mist: F32, stage: Stage) -> Rgba {
  if at.length() > radius + 2 { return transparent }
  on_lid = paint.unturn(at, stage.turn)
  from_vent = on_lid - vent
  within = inside(at.length() - radius, stage.blur)
  fog = (fog_at(on_lid, mist) * within).clamp(0, 1)
  (gleam, shade) = drop_at(on_lid, mist, stage)
  cap = inside(from_vent.length() - 1.9, stage.blur)
  slots = inside(distance_to_slots(from_vent), stage.blur)
  clear = (1 - cap) * within

  var color = glass.opaque() * (fog * clear)
  color = color.mix(gray(0.02).opaque(), shade * clear)
  color = color.mix(glass.opaque(), gleam * clear + glint_at(at) * within)
  color = color.mix(glass.opaque(), rim_at(on_lid, stage.blur))
  color =
    color.mix(glass.opaque(), cap * 0.12 + line(from_vent.length() - 1.9, 0.1, stage.blur) * 0.5)
  color = color.mix(gray(0.01).opaque(), slots * 0.7)
  (color.rgb() * stage.light_at(at)).with_alpha(color.a)
}

// It's thinnest in the middle, so that the food always shows.
fn fog_at(on_lid: Vec2, mist: F32) -> F32 {
  edge = smoothstep(8, radius, on_lid.length())
  mist * mix(0.1, 0.28, edge) * (0.6 + paint.lumps(on_lid * 0.22) * 0.8) + edge.powi(6) * 0.04
}

// Each square of a grid has a drop that swells in its turn. This is its gleam, and its dark edge.
fn drop_at(on_lid: Vec2, mist: F32, stage: Stage) -> (F32, F32) {
  at = on_lid * 0.55
  square = dinner.square_number(at)
  (pick, turn_to_swell) = (paint.random_pair(square), shading.random(square +% 7_000_000))
  size = saturate(mist * 1.5 - turn_to_swell) * (0.1 + pick.x * 0.14)
  offset = (at.map(fract) - vec2(0.27, 0.27) - pick * 0.46).rotate(stage.turn) / max(size, 0.001)
  drop = inside((offset.length() - 1) * size, stage.blur * 0.55) * smoothstep(0, 0.05, size)
  gleam = smoothstep(0.5, 0.1, (offset - paint.toward_light.xy() * 0.8).length())
  (gleam * drop * 0.8, smoothstep(0.3, 1, offset.length()) * drop * 0.45)
}

// The lamp's reflection stays where it is while the lid turns.
fn glint_at(at: Vec2) -> F32 {
  facing = at.normalize_or_zero().dot(vec2(0.707, -0.707))
  smoothstep(0.8, 1, facing) * line(at.length() - 16, 0.5, 0.7) * 0.3
    + smoothstep(-0.88, -1, facing) * line(at.length() - 17.6, 0.15, 0.4) * 0.14
}

// The rim has a tab on each side to lift it by.
fn rim_at(on_lid: Vec2, blur: F32) -> F32 {
  tab = paint.distance_to_box(on_lid.abs() - vec2(radius, 0), vec2(1.4, 3), 1)
  outside = min(on_lid.length() - radius, tab)
  band = inside(outside, blur) * inside(radius - 0.9 - on_lid.length(), blur)
  band * 0.2 + line(outside, 0.07, blur) * 0.45
}

fn distance_to_slots(from_vent: Vec2) -> F32 {
  across = min(from_vent.x.abs(), (from_vent.x.abs() - 0.8).abs())
  paint.distance_to_box(vec2(across, from_vent.y), vec2(0.17, 1.05), 0.17)
}
