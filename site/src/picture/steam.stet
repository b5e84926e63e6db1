// Wisps of steam. They have no state: each hot crumb's number and the time say where its wisp is.
import shading { Quad, Rgba, Vec2, fract, random, rgb, smoothstep, vec2 }
import ./crumbs { Crumb }
import ./paint
import ./stage { Stage }

const coolest_celsius: F32 = 72

// `age` runs from 0 to 1 as the wisp rises, spreads and thins.
pub data Wisp { at: Vec2, age: F32, thickness: F32, seed: F32 }

pub fn wisps(crumbs: [Crumb], stage: Stage) -> List<Wisp> {
  var found = List<Wisp>()
  for crumb in crumbs {
    if crumb.id % 5 != 0 or crumb.on_top < 0.05 or crumb.celsius < coolest_celsius { continue }
    seed = random(crumb.id)
    age = fract(stage.time * (0.25 + seed * 0.15) + seed * 40)
    drift = vec2(shading.sin(age * 4 + stage.time * 0.6) * 1.6 - 3, -9) * age
    found.push(Wisp {
      at: crumb.at.rotate(stage.turn) + drift,
      age,
      thickness: smoothstep(coolest_celsius, 100, crumb.celsius) * crumb.on_top,
      seed,
    })
  }

  found
}

fn Wisp.radius(self) -> F32 { 1.2 + @age * 4 }

pub fn Wisp.quad(self) -> Quad { Quad.square(@at, @radius()) }

pub fn Wisp.color_at(self, at: Vec2, stage: Stage) -> Rgba {
  offset = (at - @at) / @radius()
  curl = paint.lumps(offset * 1.1 + vec2(@seed * 60, @age * 1.5))
  thread = smoothstep(0.22, 0, (curl - 0.5).abs()) * 0.7 + 0.3
  life = smoothstep(0, 0.2, @age) * smoothstep(1, 0.25, @age)
  alpha = smoothstep(1, 0.1, offset.length()) * thread * life * @thickness * 0.13
  (rgb(0.9, 0.93, 1) * stage.light_at(at)).with_alpha(alpha)
}
