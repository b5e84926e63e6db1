// A slice through the meal, along a line that runs straight across the oven. A place on the slice
// is x across the oven, and then the height in morsels.
import gpu
import graphics { Fragment, Frame, RenderPass, Texture }
import shading {
  Camera2d, Quad, Rgb, Rgba, Vec2, exp, fract, gray, rgb, rgba, smoothstep, srgb, vec2,
}
import ./crockery
import ./crumbs { Crumb }
import ./dinner
import ./paint { inside, line }
import ./stage { Stage }
import ./surface { Surface }
import ./thermal

const area = Camera2d { top_left: vec2(-20, -1), size: vec2(40, 12) }

// `y` is where it crosses the oven. `heat` holds weighted sums of warmth and burn, and the weight.
pub data Slice { y: F32, heat: Texture }

pub fn Slice.of(edit frame: Frame, crumbs: [Crumb], turn: Vec2, y: F32) -> Slice {
  near = crumbs.filter(crumb => (crumb.at.rotate(turn).y - y).abs() < surface.blot_radius)
  heat = frame.render_to_texture(320, 96, shading.transparent, (edit pass) => {
    pass.camera = area
    pass.draw_quads(
      gpu.Buffer.of(near),
      :sum,
      crumb => Quad.square(vec2(crumb.at.rotate(turn).x, crumb.level), surface.blot_radius),
      (pixel, crumb) => {
        offset = shading.vec3(pixel.position_2d().x, y, pixel.position_2d().y)
          - shading.Vec3.of(crumb.at.rotate(turn), crumb.level)
        rgba(crumb.warmth, crumb.burn, 0, 1) * (exp(offset.length_squared() * -2) * 20)
      },
    )
  })

  Slice { y, heat }
}

// The color of the cut face, which is charred where the food has dried out.
pub inline fn Slice.face_at(self, pixel: Fragment, at: Vec2) -> Rgb {
  sums = @heat.sample((at - area.top_left) / area.size)
  heat = sums / max(sums.a, 0.0001)
  grain = paint.lumps(at * 2.5)
  char = smoothstep(0.08, 0.45, heat.g * (0.5 + grain))
  crust = srgb(0x8a4a1e).mix(srgb(0x24120c), smoothstep(0.3, 1.3, heat.g * (0.4 + grain)))
  color = thermal.map_color(pixel, heat.r) + gray(facets_at(at) * smoothstep(0, -4, heat.r))
  color.mix(crust, char)
}

// Three sets of bands that cross at random, which look like the facets in a block of ice.
fn facets_at(at: Vec2) -> F32 {
  var sum: F32 = 0
  for k in 0..3 {
    across = at.dot(shading.direction(F32(k) * 1.05 + 0.4)) * 0.55
    sum += shading.noise(vec2(shading.floor(across), F32(k) * 9))
  }

  sum * 0.09 - 0.1
}

// The height of the cut face. Averaging a few samples hides the rounding in the map of heights.
pub fn Slice.top_at(self, food: Surface, x: F32) -> F32 {
  var sum: F32 = 0
  for k in -2..=2 { sum += food.height_at(vec2(x + F32(k) * 0.11, @y)) }
  sum / 5 - dinner.thinnest
}

// A layer of morsels is drawn this tall.
pub const layer_height: F32 = 0.8

// Draws the slice from the side, on a picture of its own.
pub fn Slice.draw(self, edit pass: RenderPass, food: Surface, blur: F32) {
  pass.fill(pixel => {
    at = pixel.position_2d() / vec2(1, -layer_height)
    steepness = food.slope_at(vec2(at.x, @y)).x.abs()
    above = at.y - @top_at(food, at.x)
    coverage = inside(above, blur * (1 + steepness)) * inside(-at.y, blur)
    backdrop(at, blur).mix(@face_at(pixel, at), coverage)
  })
}

// Graph paper, and the plate in profile.
fn backdrop(at: Vec2, blur: F32) -> Rgb {
  from_grid = ((at / 2).map(fract) - vec2(0.5, 0.5)).abs()
  grid = line((0.5 - max(from_grid.x, from_grid.y)) * 2, 0, blur)
  rim = smoothstep(17, 19.5, at.x.abs()) * 1.3
  plate = line(at.y + 0.35 - rim, 0.35, blur * 1.5) * inside(at.x.abs() - crockery.radius, blur)
  (rgb(0.006, 0.007, 0.012) + gray(grid * 0.022)).mix(srgb(0x23708a), plate)
}

// The dashes that show where the slice is taken, as seen from above.
pub fn guide_at(at: Vec2, y: F32, stage: Stage) -> Rgba {
  dashes = smoothstep(0.3, 0.25, (fract(at.x * 0.9) - 0.5).abs())
  gray(1).with_alpha(line(at.y - y, 0.03, stage.blur) * dashes * inside(at.x.abs() - 23, 1) * 0.45)
}
