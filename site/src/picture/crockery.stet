// The plate: teal stoneware with a cream border.
import shading { Rgb, Vec2, Vec3, cos, noise, sin, smoothstep, srgb }
import ./paint { line }
import ./stage { Stage }

pub const radius: F32 = 21
const well_radius: F32 = 17.6

pub fn color_at(at: Vec2, stage: Stage) -> Rgb {
  distance = at.length()

  // The rim rises out of the well, and rolls over at its edge.
  slope = smoothstep(well_radius - 0.8, well_radius + 0.2, distance) * 0.5
    - smoothstep(well_radius + 0.2, well_radius + 0.8, distance) * 0.36
    - smoothstep(radius - 0.6, radius, distance) * 1.2
  normal = Vec3.of(at.normalize_or_zero() * -slope, 1).normalize_or_zero()
  on_plate = paint.unturn(at, stage.turn)
  ink = border(on_plate, stage.blur) * (0.75 + noise(on_plate * 2) * 0.25)
  glaze = srgb(0x17506c).mix(srgb(0x23708a), paint.lumps(on_plate * 0.25) * 0.6 + distance * 0.015)
  paint.lit(glaze.mix(srgb(0xe9e4d8), ink), normal, 0.7)
}

// A wavy vine with a berry in each bend, between two lines.
fn border(at: Vec2, blur: F32) -> F32 {
  (across, along) = (at.length() - 19.45, at.y.atan2(at.x) * 22)
  vine = line(across - sin(along) * 0.42, 0.08, blur)
  berry_offset = shading.vec2(cos(along) * 0.88, across + shading.sign(sin(along)) * 0.25)
  berry = paint.inside(berry_offset.length() - 0.24, blur)
  max(max(vine, berry), line(across.abs() - 0.88, 0.06, blur))
}
