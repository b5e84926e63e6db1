// Wisps of steam. They have no state: each one's number and the time say where it is.
import shading { Quad, Rgba, Vec2, direction, fract, random, rgb, smoothstep, sqrt, vec2 }
import ./crumbs { Crumb }
import ./dome
import ./paint
import ./stage { Stage }

const coolest_celsius: F32 = 72

// `age` runs from 0 to 1 as the wisp rises, spreads and thins.
pub data Wisp { at: Vec2, age: F32, thickness: F32, seed: F32 }

pub fn wisps(crumbs: [Crumb], stage: Stage) -> List<Wisp> {
  var found = List<Wisp>()
  for crumb in crumbs {
    if crumb.id % 5 != 0 or crumb.on_top < 0.05 or crumb.celsius < coolest_celsius { continue }
    thickness = smoothstep(coolest_celsius, 100, crumb.celsius) * crumb.on_top
    found.push(Wisp.rising(crumb.at, thickness, random(crumb.id), stage))
  }

  found
}

// `from` is a place on the plate.
fn Wisp.rising(from: Vec2, thickness: F32, seed: F32, stage: Stage) -> Wisp {
  age = fract(stage.time * (0.25 + seed * 0.15) + seed * 40)
  drift = vec2(shading.sin(age * 4 + stage.time * 0.6) * 1.6 - 3, -9) * age
  Wisp { at: from.rotate(stage.turn) + drift, age, thickness, seed }
}

// The steam from the lid's vent. `strength` runs from 0 to 1.
pub fn plume(strength: F32, stage: Stage) -> List<Wisp> {
  if strength < 0.01 { return [] }
  List.filled_by(24, k => Wisp.rising(dome.vent, strength * 2.5, random(k), stage))
}

// The steam from a lid that has just been lifted. `size` is how full that was, and `age` runs from
// 0 to 1.
pub data Puff { size: F32, age: F32 = 0 }

// They start evenly spread over the plate, as a sunflower's seeds are, and billow outward.
pub fn Puff.wisps(self) -> List<Wisp> {
  List.filled_by(90, k => {
    from = direction(F32(k) * 2.4) * (sqrt(F32(k)) * 1.5)
    Wisp {
      at: from * (1 + @age * 0.5) + vec2(-3, -9) * @age,
      age: 0.15 + @age * 0.85,
      thickness: 0.8 + @size * 2.2,
      seed: random(k),
    }
  })
}

fn Wisp.radius(self) -> F32 { 1.2 + @age * 4 }

pub fn Wisp.quad(self) -> Quad { Quad.square(@at, @radius()) }

pub fn Wisp.color_at(self, at: Vec2, stage: Stage) -> Rgba {
  offset = (at - @at) / @radius()
  curl = paint.lumps(offset * 1.1 + vec2(@seed * 60, @age * 1.5))
  thread = smoothstep(0.22, 0, (curl - 0.5).abs()) * 0.7 + 0.3
  life = smoothstep(0, 0.2, @age) * smoothstep(1, 0.25, @age)
  alpha = smoothstep(1, 0.1, offset.length()) * thread * life * @thickness * 0.13
  (rgb(0.9, 0.93, 1) * stage.light_at(at)).with_alpha(alpha)
}
