// The tool in the cook's hand: a spatula, a spoon, a fork or a scraper, and the ring that it
// reaches.
import shading {
  Quad, Rgba, Vec2, Vec3, cos, direction, gray, mix, rgb, sin, smoothstep, srgb, vec2,
}
import ../rules/tools { Tool }
import ./paint { distance_to_box, inside }
import ./stage { Stage }

// `pressed` eases from 0 to 1 as the tool goes down into the food.
pub data Utensil { tool: Tool, at: Vec2, pressed: F32 }

const handle_length: F32 = 19

pub fn Utensil.quad(self) -> Quad { Quad.stroke(@at, @at + direction(0.9) * handle_length, 7) }

pub fn Utensil.color_at(self, at: Vec2, stage: Stage) -> Rgba {
  local = @to_local(at, stage.time)
  distance = @distance_to(local)
  lift = mix(1.5, 0.4, @pressed)
  shadow = inside(@distance_to(@to_local(at + vec2(lift, -lift), stage.time)), lift * 0.5) * 0.4
  from_hand = at - @at
  dashes = smoothstep(-0.3, 0.3, cos(from_hand.y.atan2(from_hand.x) * 20))
  ring = paint.line(from_hand.length() - @tool.reach, 0.06, stage.blur) * dashes * 0.7
  under = gray(ring).with_alpha(max(shadow, ring))

  // The bands stand in for what polished steel reflects.
  sheen = 0.5
    + 0.28 * sin(local.y * 1.3 + local.x * 0.4 + distance * 2)
    + smoothstep(-0.3, 0, distance) * 0.3
  wood = srgb(0xb0703a) * (0.55 + shading.noise(local * vec2(0.4, 7)) * 0.35 - distance * 0.5)
  color = (rgb(0.8, 0.85, 0.92) * sheen).mix(wood, smoothstep(7.9, 8, local.x))
  under.mix(color.opaque(), inside(distance, stage.blur))
}

// In the tool's own frame, x runs from its head up the handle. It jiggles while it's at work.
fn Utensil.to_local(self, at: Vec2, time: F32) -> Vec2 {
  jiggle = direction(time * 13) * (@pressed * (if @tool == :stir { 1.2 } else { 0.3 }))
  paint.unturn(at - @at - jiggle, direction(0.9))
}

fn Utensil.distance_to(self, local: Vec2) -> F32 {
  neck = distance_to_box(local - vec2(5.5, 0), vec2(4, 0.3), 0.1)
  handle = distance_to_box(local - vec2(13.5, 0), vec2(5.5, 0.75), 0.7)
  min(min(neck, handle), @distance_to_head(local))
}

fn Utensil.distance_to_head(self, local: Vec2) -> F32 {
  match @tool {
    :spread => max(distance_to_box(local, vec2(2.6, 2), 0.7), -slots(local, 1.1, 1.5))
    :dig => ((local / vec2(2.4, 1.6)).length() - 1) * 1.6
    :stir => max(distance_to_box(local, vec2(2.6, 1.35), 0.6), -slots(local + vec2(2, 0), 0.8, 3))
    :heap => distance_to_box(local - vec2(1.5 - local.y * local.y * 0.13, 0), vec2(0.7, 3.8), 0.5)
  }
}

// Three slots side by side.
fn slots(local: Vec2, spacing: F32, half_length: F32) -> F32 {
  across = min(local.y.abs(), (local.y.abs() - spacing).abs())
  distance_to_box(vec2(local.x, across), vec2(half_length, 0.2), 0.2)
}
