// The food's surface. Each crumb is drawn as a soft blot on a few small textures, where the blots
// add up to smooth maps of the food's height, its color and how it has weathered.
import gpu
import graphics { Frame, Texture }
import shading { Camera2d, Quad, Rgb, Rgba, Vec2, exp, rgba, transparent, vec2 }
import ./crumbs { Crumb }

// The maps cover this part of the oven.
pub const area = Camera2d { top_left: vec2(-20, -20), size: vec2(40, 40) }
const map_pixels = 320

pub const blot_radius: F32 = 2.2

// The blots of one full layer of morsels add up to 1 everywhere.
fn soft_blot(offset: Vec2) -> F32 { max(exp(offset.length_squared() * -1.3) - 0.002, 0) * 0.363 }

// This one lets the nearest morsel win, which keeps the borders between foods crisp.
fn sharp_blot(offset: Vec2) -> F32 { exp(offset.length_squared() * -3) * 20 }

// `paint` and `finish` are weighted sums over the top layer. One has a Skin's color and the weight,
// and the other has the rest of the Skin.
pub data Surface { height: Texture, paint: Texture, finish: Texture }

pub fn Surface.of(edit frame: Frame, crumbs: gpu.Buffer<Crumb>, turn: Vec2) -> Surface {
  height = add_up(edit frame, crumbs, turn, (_, offset) => rgba(soft_blot(offset), 0, 0, 0))

  paint = add_up(edit frame, crumbs, turn, (it, offset) => {
    it.color.opaque() * (it.on_top * sharp_blot(offset))
  })

  finish = add_up(edit frame, crumbs, turn, (it, offset) => {
    rgba(it.celsius, it.ice, it.heat.dryness, it.gloss) * (it.on_top * sharp_blot(offset))
  })

  Surface { height, paint, finish }
}

// A map of the sum of `value`, which is given each crumb and a pixel's offset from it.
pub inline fn add_up(
  edit frame: Frame,
  crumbs: gpu.Buffer<Crumb>,
  turn: Vec2,
  value: pure fn(Crumb, Vec2) -> Rgba,
) -> Texture {
  frame.render_to_texture(map_pixels, map_pixels, transparent, (edit pass) => {
    pass.camera = area
    pass.draw_quads(
      crumbs,
      :sum,
      crumb => Quad.square(crumb.at.rotate(turn), blot_radius),
      (pixel, crumb) => value(crumb, pixel.position_2d() - crumb.at.rotate(turn)),
    )
  })
}

pub fn map_uv(at: Vec2) -> Vec2 { (at - area.top_left) / area.size }

// The food's height at a place in the oven, in morsels.
pub fn Surface.height_at(self, at: Vec2) -> F32 { @height.sample(map_uv(at)).r }

pub fn Surface.slope_at(self, at: Vec2) -> Vec2 {
  (across, down) = (vec2(0.25, 0), vec2(0, 0.25))
  vec2(
    @height_at(at + across) - @height_at(at - across),
    @height_at(at + down) - @height_at(at - down),
  ) * 2
}

// What the top of the food is like at one place.
pub data Skin { color: Rgb, celsius: F32, ice: F32, burn: F32, gloss: F32 }

pub fn Surface.skin_at(self, at: Vec2) -> Skin {
  paint = @paint.sample(map_uv(at))
  weight = max(paint.a, 0.0001)
  finish = @finish.sample(map_uv(at)) / weight
  Skin {
    color: paint.rgb() / weight,
    celsius: finish.r,
    ice: finish.g,
    burn: finish.b,
    gloss: finish.a,
  }
}

// How much light reaches a point at this height, past the food between it and the lamp.
pub fn Surface.sunlight_at(self, at: Vec2, height: F32) -> F32 {
  var blocked: F32 = 0
  for k in 1..=4 {
    reach = F32(k) * 0.7
    blocked += shading.saturate(
      (@height_at(at + vec2(0.7, -0.7) * reach) - height) * 0.5 - reach * 0.5
    )
  }

  1 - blocked * 0.17
}
