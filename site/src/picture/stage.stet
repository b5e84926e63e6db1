// What every shader knows about the moment that it's drawing.
import shading { Rgb, Vec2, rgb, vec2 }

// `turn` is the plate's angle as a unit vector, and `blur` is about the width of a pixel. `lamp`
// and `waves` fade between 0 and 1 as the oven's lamp and its power go on and off. `ripple` is
// the phase of the waves' rings, which move only while the power is on.
pub data Stage { time: F32, turn: Vec2, blur: F32, lamp: F32, waves: F32, ripple: F32 = 0 }

// The oven's lamp is warm and is in the back right corner. Without it there's just cool daylight.
pub fn Stage.light_at(self, at: Vec2) -> Rgb {
  nearness = 1 / (1 + (at - vec2(22, -18)).length_squared() / 1500)
  rgb(0.72, 0.78, 0.88).mix(rgb(1.3, 1.08, 0.8) * (0.42 + nearness * 0.72), @lamp)
}
