// The false colors that show heat. They go by warmth, which is the temperature in Celsius once a
// morsel has thawed. Below that it's stretched, so that melting shows: it's -10 for ice at 0 °C,
// and -20 in the freezer. Warmth only gives the shade, and a morsel's band gives the color: 0 for
// ice, 1 for warming and 2 for ready. So no rounding or blending can pass 69.9° off as 70°.
import gpu
import graphics { Fragment, Frame, Texture }
import shading { Rgb, Rgba, Vec2, fract, gray, rgba, saturate, smoothstep, srgb }
import ../rules/morsel { Morsel }
import ./crumbs { Crumb }
import ./dinner
import ./paint
import ./stage { Stage }
import ./surface { Surface }

pub fn warmth_of(morsel: Morsel) -> F32 {
  celsius = F32(morsel.temperature()) / 10
  if celsius < 0 { celsius / 1.8 - 10 } else { celsius + F32(morsel.thaw() - 100) / 10 }
}

// What a map shows at one place. `dryness` runs from 0 to 1.
pub data Heat { warmth: F32, band: F32, dryness: F32 }

// A map is a sum of these. The weight rises so steeply toward a morsel's middle that its heat is
// all that shows there, however hot its neighbors are. It stays within what a 16-bit float can
// hold.
pub fn Heat.blot(self, distance_squared: F32) -> Rgba {
  rgba(@warmth, @band, @dryness, 1) * (0.005 / (distance_squared + 0.03).powi(3))
}

pub fn Heat.of_blots(sums: Rgba) -> Heat {
  mean = sums / max(sums.a, 0.000001)
  Heat { warmth: mean.r, band: mean.g, dryness: mean.b }
}

// This is 1 where the food is ready, and 0 where it isn't.
pub fn Heat.readiness(self) -> F32 { smoothstep(1.35, 1.65, @band) }

// Ice is blue and white. Thawed food goes from indigo through crimson, and is gold once it's ready.
// The legend in style.css has the same colors.
fn color_of(heat: Heat) -> Rgb {
  warmth = heat.warmth
  ice = srgb(0x3d9bf0).mix(srgb(0xd8f6ff), saturate(-warmth / 20).powi(2) * 0.5 + 0.12)
  thawed = srgb(0x2b2a86)
    .mix(srgb(0x8a2390), saturate(warmth / 30))
    .mix(srgb(0xe8383f), saturate(warmth / 40 - 0.75))
  ready = srgb(0xff9420).mix(srgb(0xfff0a0), saturate((warmth - 70) / 30))
  ice.mix(thawed, smoothstep(0.35, 0.65, heat.band)).mix(ready, heat.readiness())
}

// The colors, with a contour every ten degrees. Call this outside any branch, as it compares
// pixels.
pub inline fn map_color(pixel: Fragment, heat: Heat) -> Rgb {
  warmth = heat.warmth
  per_pixel = max(pixel.width_of(_ => warmth), 0.001)
  from_contour = (fract(warmth / 10 + 0.5) - 0.5).abs() * 10
  contour = smoothstep(1.2, 0.2, from_contour / per_pixel) * (if 5 < warmth < 95 { 1 } else { 0 })
  color_of(heat) * (1 - contour * 0.3)
}

// A map of each stack's heat, which covers the same area as the surface's maps.
pub fn map_stacks(edit frame: Frame, crumbs: [Crumb], turn: Vec2) -> Texture {
  tops = gpu.Buffer.of(crumbs.filter(it => it.on_top > 0.01))
  surface.add_up(edit frame, tops, turn, (it, offset) => {
    heat = Heat { warmth: it.least_warmth, band: it.least_band, dryness: it.stack_dried }
    heat.blot(offset.length_squared()) * it.on_top
  })
}

// The food from above. Each stack has the color of its coldest morsel, or else the legend's color
// for dried food. `relief` is how strongly its slopes are shaded.
pub inline fn overhead(
  pixel: Fragment,
  at: Vec2,
  food: Surface,
  stacks: Texture,
  stage: Stage,
  relief: F32,
) -> Rgba {
  slope = food.slope_at(at)
  light = 0.92 - slope.dot(paint.toward_light.xy()) / (3 + slope.length()) * relief
  coverage = paint.inside(dinner.thinnest - food.height_at(at), stage.blur * slope.length() + 0.01)
  heat = Heat.of_blots(stacks.sample(surface.map_uv(at)))
  dried = smoothstep(0.3, 0.7, heat.dryness)
  (map_color(pixel, heat).mix(srgb(0x7a4524), dried) * light).with_alpha(coverage)
}

// A ring that points out the coldest morsel.
pub fn marker_at(offset: Vec2, stage: Stage) -> Rgba {
  from_ring = offset.length() - 1 - shading.sin(stage.time * 4) * 0.12
  gray(paint.line(from_ring, 0.08, stage.blur)).with_alpha(paint.line(from_ring, 0.18, stage.blur))
}
