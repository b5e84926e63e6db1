// A slice through the meal, along a line that runs straight across the oven. A place on the slice
// is x across the oven, and then the height in morsels.
import gpu
import graphics { Fragment, Frame, RenderPass, Texture }
import shading { Camera2d, Quad, Rgb, Rgba, Vec2, fract, gray, rgb, smoothstep, srgb, vec2 }
import ./crockery
import ./crumbs { Crumb }
import ./dinner
import ./heat { Heat }
import ./paint { inside, line }
import ./stage { Stage }
import ./surface { Surface }
import ./thermal

const area = Camera2d { top_left: vec2(-20, -1), size: vec2(40, 12) }

// `y` is where it crosses the oven. `heat` holds the sums of the morsels' blots, and `tops` is one
// row, with the heights of the stacks that it goes through.
pub data Slice { y: F32, heat: Texture, tops: Texture }

pub fn Slice.of(edit frame: Frame, crumbs: [Crumb], turn: Vec2, y: F32) -> Slice {
  near = gpu.Buffer.of(specks_near(crumbs, turn, y))
  heat = frame.render_to_texture(320, 96, shading.transparent, (edit pass) => {
    pass.camera = area
    pass.draw_quads(
      near,
      :sum,
      speck => Quad.square(speck.at, surface.blot_radius),
      (pixel, speck) => speck.blot_at(pixel.position_2d()),
    )
  })

  tops = frame.render_to_texture(320, 1, gray(-1).opaque(), (edit pass) => {
    pass.camera = area
    pass.draw_quads(
      near,
      :max,
      speck => Quad.rectangle(speck.at, vec2(3, area.size.y * 2), 0),
      (pixel, speck) => gray(speck.top_at(pixel.position_2d().x)).opaque(),
    )
  })

  Slice { y, heat, tops }
}

// A crumb as the slice sees it. `at` is its place on the slice, which misses it by `miss`.
data Speck { at: Vec2, miss: F32, heat: Heat }

// A cold morsel that the slice goes through at all counts as cut through its middle, so that it
// can't be lost among its neighbors.
fn specks_near(crumbs: [Crumb], turn: Vec2, y: F32) -> List<Speck> {
  var specks = List<Speck>()
  for crumb in crumbs {
    at = crumb.at.rotate(turn)
    distance = (at.y - y).abs()
    if distance >= surface.blot_radius { continue }
    miss = if distance <= 0.5 { distance * crumb.heat.readiness() } else { distance }
    specks.push(Speck { at: vec2(at.x, crumb.level), miss, heat: crumb.heat })
  }

  specks
}

fn Speck.blot_at(self, at: Vec2) -> Rgba { @heat.blot((at - @at).length_squared() + @miss * @miss) }

// The outline of a stack that ends with this morsel. It's flat on top, and then falls steeply.
fn Speck.top_at(self, x: F32) -> F32 {
  @at.y + 0.5 - (vec2(x - @at.x, @miss * 2).length_squared() * 1.4).powi(3)
}

// The color of the cut face, which is charred where food that's ready has dried out.
pub inline fn Slice.face_at(self, pixel: Fragment, at: Vec2) -> Rgb {
  heat = Heat.of_blots(@heat.sample((at - area.top_left) / area.size))
  grain = paint.lumps(at * 2.5)
  char = smoothstep(0.08, 0.45, heat.dryness * (0.5 + grain)) * heat.readiness()
  crust = srgb(0x8a4a1e).mix(srgb(0x24120c), smoothstep(0.3, 1.3, heat.dryness * (0.4 + grain)))
  color = thermal.map_color(pixel, heat) + gray(facets_at(at) * smoothstep(0, -4, heat.warmth))
  color.mix(crust, char)
}

// Three sets of bands that cross at random, which look like the facets in a block of ice.
fn facets_at(at: Vec2) -> F32 {
  var sum: F32 = 0
  for k in 0..3 {
    across = at.dot(shading.direction(F32(k) * 1.05 + 0.4)) * 0.55
    sum += shading.noise(vec2(shading.floor(across), F32(k) * 9))
  }

  sum * 0.09 - 0.1
}

// The height of the cut face. Averaging a few samples hides the rounding in the map of heights.
// That map is smoothed, so it would cut the top off a stack that's taller than its neighbors.
pub fn Slice.top_at(self, food: Surface, x: F32) -> F32 {
  var sum: F32 = 0
  for k in -2..=2 { sum += food.height_at(vec2(x + F32(k) * 0.11, @y)) }
  stack = @tops.sample(vec2((x - area.top_left.x) / area.size.x, 0.5)).r
  max(sum / 5 - dinner.thinnest, stack)
}

// A layer of morsels is drawn this tall.
pub const layer_height: F32 = 0.8

// Draws the slice from the side, on a picture of its own.
pub fn Slice.draw(self, edit pass: RenderPass, food: Surface, blur: F32) {
  pass.fill(pixel => {
    at = pixel.position_2d() / vec2(1, -layer_height)
    above = at.y - @top_at(food, at.x)
    coverage = inside(above, pixel.width_of(_ => above) * 0.6) * inside(-at.y, blur)
    backdrop(at, blur).mix(@face_at(pixel, at), coverage)
  })
}

// Graph paper, and the plate in profile.
fn backdrop(at: Vec2, blur: F32) -> Rgb {
  from_grid = ((at / 2).map(fract) - vec2(0.5, 0.5)).abs()
  grid = line((0.5 - max(from_grid.x, from_grid.y)) * 2, 0, blur)
  rim = smoothstep(17, 19.5, at.x.abs()) * 1.3
  plate = line(at.y + 0.35 - rim, 0.35, blur * 1.5) * inside(at.x.abs() - crockery.radius, blur)
  (rgb(0.006, 0.007, 0.012) + gray(grid * 0.022)).mix(srgb(0x23708a), plate)
}

// The dashes that show where the slice is taken, as seen from above.
pub fn guide_at(at: Vec2, y: F32, stage: Stage) -> Rgba {
  dashes = smoothstep(0.3, 0.25, (fract(at.x * 0.9) - 0.5).abs())
  gray(1).with_alpha(line(at.y - y, 0.03, stage.blur) * dashes * inside(at.x.abs() - 23, 1) * 0.45)
}
