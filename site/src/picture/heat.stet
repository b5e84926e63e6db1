// Heat as the maps show it, for a morsel, a stack or any place between them.
import shading { Rgba, rgba, saturate, smoothstep }
import ../rules/morsel { Morsel }
import ../rules/survey { Band }

// `band` gives the color, and `warmth` only its shade, so that no rounding or blending can pass
// 69.9° off as 70°. `dryness` runs from 0 to 1.
pub data Heat { warmth: F32 = 0, band: F32 = 0, dryness: F32 = 0 }

// Bands are numbered so that they can blend. Each is one more than the next colder.
pub table number_of(band: Band) -> F32 {
  :ice     => 0
  :warming => 1
  :ready   => 2
}

// A morsel's dryness reaches 1 when half of its water has gone.
pub fn Heat.of(morsel: Morsel) -> Heat {
  Heat {
    warmth: warmth_of(morsel),
    band: number_of(survey.band_of(morsel)),
    dryness: saturate(F32(morsel.steamed) / F32(morsel.food.drying_heat()) * 2),
  }
}

// Warmth is the temperature in Celsius once a morsel has thawed. Below that it's stretched, so that
// melting shows: it's -10 for ice at 0 °C, and -20 in the freezer.
fn warmth_of(morsel: Morsel) -> F32 {
  celsius = F32(morsel.temperature()) / 10
  if celsius < 0 { celsius / 1.8 - 10 } else { celsius + F32(morsel.thaw() - 100) / 10 }
}

// This is 0 in the band or a colder one, and 1 in a warmer one.
pub fn Heat.beyond(self, band: Band) -> F32 {
  smoothstep(number_of(band) + 0.35, number_of(band) + 0.65, @band)
}

// This is 1 where the food is ready, and 0 where it isn't.
pub fn Heat.readiness(self) -> F32 { @beyond(:warming) }

// A map is a sum of these. The weight rises so steeply toward a morsel's middle that its heat is
// all that shows there, however hot its neighbors are. It stays within what a 16-bit float can
// hold.
pub fn Heat.blot(self, distance_squared: F32) -> Rgba {
  rgba(@warmth, @band, @dryness, 1) * (0.005 / (distance_squared + 0.03).powi(3))
}

pub fn Heat.of_blots(sums: Rgba) -> Heat {
  mean = sums / max(sums.a, 0.000001)
  Heat { warmth: mean.r, band: mean.g, dryness: mean.b }
}
