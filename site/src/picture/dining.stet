// The served dinner, on a checked cloth. The plate is tipped away from the viewer, and the food in
// front of the slice is cut away to leave a map of its heat on the plate.
import graphics { Fragment, Texture }
import shading { Camera2d, Rgb, Rgba, Vec2, fract, gray, mix, noise, rgb, smoothstep, srgb, vec2 }
import ../rules/pile
import ./crockery
import ./cutaway { Slice }
import ./dinner
import ./paint { inside }
import ./stage { Stage }
import ./surface { Surface }
import ./thermal

// Once the plate is fully tipped, distances from front to back are drawn this much shorter.
const full_squash: F32 = 0.62

// The underside of the plate shows this far below its rim.
const crockery_depth: F32 = 0.7

pub fn camera_for(pixels: Vec2) -> Camera2d {
  paint.camera_around(vec2(0, -4), vec2(45, 37), pixels)
}

// The place on the table that's under a place in the picture.
pub fn place_under(at: Vec2) -> Vec2 { at / vec2(1, full_squash) }

// How far down a picture of this many pixels the tipped plate reaches.
pub fn plate_bottom(pixels: Vec2) -> F32 {
  camera = camera_for(pixels)
  edge = Tilt { tip: 1 }.project(vec2(0, crockery.radius), -crockery_depth)
  (edge.y - camera.top_left.y) / camera.size.y * pixels.y
}

// `tip` runs from 0, for the view from above, to 1.
pub data Tilt { tip: F32 }

fn Tilt.squash(self) -> F32 { mix(1, full_squash, @tip) }

// How far up the picture each layer of food is moved.
fn Tilt.lift(self) -> F32 { max(@tip * 0.9, 0.01) }

// Where a point that's at this height over a place on the table is drawn.
pub fn Tilt.project(self, place: Vec2, height: F32) -> Vec2 {
  vec2(place.x, place.y * @squash() - height * @lift())
}

// The place on the table that's under whatever is drawn at `at`, if that's at this height.
fn Tilt.unproject(self, at: Vec2, height: F32) -> Vec2 {
  vec2(at.x, (at.y + height * @lift()) / @squash())
}

pub fn setting_at(at: Vec2, tilt: Tilt, stage: Stage) -> Rgb {
  place = tilt.unproject(at, 0)
  shadow = inside((tilt.unproject(at, -2) + vec2(0.8, 0)).length() - crockery.radius, 2)
  underside =
    inside(tilt.unproject(at, -crockery_depth).length() - crockery.radius + 0.1, stage.blur)
  plate = inside(place.length() - crockery.radius, stage.blur * 1.3)
  (cloth_at(place, stage.blur) * (1 - shadow * 0.75))
    .mix(srgb(0x0e3042), underside)
    .mix(crockery.color_at(place, stage), plate)
}

fn cloth_at(place: Vec2, blur: F32) -> Rgb {
  woven = place.rotate(shading.direction(0.5))
  bands = (woven / 7).map(t => inside((fract(t) - 0.5).abs() - 0.25, blur * 0.2))
  threads = noise(woven * vec2(7, 0.6)) + noise(woven * vec2(0.6, 7))
  dye = rgb(1, 1, 1).mix(rgb(0.66, 0.13, 0.12), bands.x)
    * gray(1).mix(rgb(0.66, 0.13, 0.12), bands.y)
  candlelight = 0.012 + smoothstep(46, 8, (place - vec2(0, 12)).length()).powi(3) * 0.75
  dye * rgb(1, 0.84, 0.68) * (candlelight * (0.8 + threads * 0.2))
}

// `top_view` is a picture of the food from above, and `stacks` is a map of its heat. Both cover the
// same area as the surface's maps.
pub data Serving { tilt: Tilt, food: Surface, stacks: Texture, slice: Slice, top_view: Texture }

// The place on the cut's plane that's drawn at `at`. Its height is negative in front of the cut.
fn Serving.on_face(self, at: Vec2) -> Vec2 {
  vec2(at.x, (@slice.y * @tilt.squash() - at.y) / @tilt.lift())
}

// The food that's behind the cut.
pub fn Serving.remains_at(self, at: Vec2) -> Rgba {
  height = @on_face(at).y
  if height < 0 { shading.transparent } else { @crust_at(at, from_height: height) }
}

// The cut face, and the map that's left on the plate in front of it.
pub inline fn Serving.maps_at(self, pixel: Fragment, stage: Stage) -> Rgba {
  at = pixel.position_2d()
  (ground, on_face) = (@tilt.unproject(at, 0), @on_face(at))
  footprint = thermal.overhead(pixel, ground, @food, @stacks, stage, relief: 0)
  face = @slice.face_at(pixel, on_face)
  if on_face.y < 0 {
    // A deeper shadow would make Ready look like Dried.
    shade = 0.9 - smoothstep(2.5, 0, ground.y - @slice.y) * 0.2
    return (footprint.rgb() * shade).opaque() * footprint.a
  }

  above = on_face.y - @slice.top_at(@food, at.x)
  rim = gray(smoothstep(-0.25, 0, above) * 0.25)
  (face + rim).opaque() * inside(above, stage.blur * 1.5)
}

// The food is drawn as a stack of thin sheets, each a little further up the picture than the one
// below. This looks down through them for the first that has food at this pixel.
fn Serving.crust_at(self, at: Vec2, from_height: F32) -> Rgba {
  var height = min(from_height, F32(pile.tallest))
  for _ in 0..60 {
    clearance = height + dinner.thinnest - @food.height_at(@tilt.unproject(at, height))
    if clearance < 0.02 or height == 0 { break }
    height = max(height - shading.clamp(clearance * 0.3, 0.06, 0.5), 0)
  }

  @top_view.sample(surface.map_uv(@tilt.unproject(at, height)))
}
