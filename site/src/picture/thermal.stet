// The false colors that show heat.
import gpu
import graphics { Fragment, Frame, Texture }
import shading { Rgb, Rgba, Vec2, fract, gray, saturate, smoothstep, srgb }
import ./crumbs { Crumb }
import ./dinner
import ./heat { Heat }
import ./paint
import ./stage { Stage }
import ./surface { Surface }

// Ice is blue and white. Thawed food goes from indigo through crimson, and is gold once it's ready.
// The legend in style.css has the same colors.
fn color_of(heat: Heat) -> Rgb {
  warmth = heat.warmth
  ice = srgb(0x3d9bf0).mix(srgb(0xd8f6ff), saturate(-warmth / 20).powi(2) * 0.5 + 0.12)
  thawed = srgb(0x2b2a86)
    .mix(srgb(0x8a2390), saturate(warmth / 30))
    .mix(srgb(0xe8383f), saturate(warmth / 40 - 0.75))
  ready = srgb(0xff9420).mix(srgb(0xfff0a0), saturate((warmth - 70) / 30))
  ice.mix(thawed, heat.beyond(:ice)).mix(ready, heat.readiness())
}

// The colors, with a contour every ten degrees. Call this outside any branch, as it compares
// pixels.
pub inline fn map_color(pixel: Fragment, heat: Heat) -> Rgb {
  warmth = heat.warmth
  per_pixel = max(pixel.width_of(_ => warmth), 0.001)
  from_contour = (fract(warmth / 10 + 0.5) - 0.5).abs() * 10
  contour = smoothstep(1.2, 0.2, from_contour / per_pixel) * (if 5 < warmth < 95 { 1 } else { 0 })
  color_of(heat) * (1 - contour * 0.3)
}

// A map of each stack's heat, which covers the same area as the surface's maps.
pub fn map_stacks(edit frame: Frame, crumbs: [Crumb], turn: Vec2) -> Texture {
  tops = gpu.Buffer.of(crumbs.filter(it => it.on_top > 0.01))
  surface.add_up(edit frame, tops, turn, (it, offset) => {
    it.stack_heat.blot(offset.length_squared()) * it.on_top
  })
}

// The food from above. Each stack has the color of its coldest morsel, or else the legend's color
// for dried food. `relief` is how strongly its slopes are shaded.
pub inline fn overhead(
  pixel: Fragment,
  at: Vec2,
  food: Surface,
  stacks: Texture,
  stage: Stage,
  relief: F32,
) -> Rgba {
  slope = food.slope_at(at)
  light = 0.92 - slope.dot(paint.toward_light.xy()) / (3 + slope.length()) * relief
  coverage = paint.inside(dinner.thinnest - food.height_at(at), stage.blur * slope.length() + 0.01)
  heat = Heat.of_blots(stacks.sample(surface.map_uv(at)))
  dried = smoothstep(0.3, 0.7, heat.dryness)
  (map_color(pixel, heat).mix(srgb(0x7a4524), dried) * light).with_alpha(coverage)
}

// A ring that points out the coldest morsel.
pub fn marker_at(offset: Vec2, stage: Stage) -> Rgba {
  from_ring = offset.length() - 1 - shading.sin(stage.time * 4) * 0.12
  gray(paint.line(from_ring, 0.08, stage.blur)).with_alpha(paint.line(from_ring, 0.18, stage.blur))
}
