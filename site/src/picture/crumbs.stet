// A crumb is a morsel as it's drawn. It glides after its morsel, so that moved food is seen to
// move.
import shading { Rgb, Vec2, mix, saturate, srgb }
import ../rules/food { Food }
import ../rules/morsel { Morsel }
import ../rules/oven { Oven }
import ../rules/plate
import ../rules/survey
import ./thermal

// `at` is its place on the plate, and `level` is its height in morsels. `on_top`, `ice` and `burn`
// run from 0 to 1. `warmth` and `band` are on thermal.stet's scales, and `least_warmth` and
// `least_band` are its stack's lowest. `stack_dried` goes from 0 to 1 when its stack is to be shown
// as dried.
pub data Crumb {
  id: u32,
  food: Food,
  color: Rgb,
  gloss: F32,
  at: Vec2 = Vec2.zero(),
  level: F32 = 0,
  on_top: F32 = 0,
  celsius: F32 = 0,
  ice: F32 = 1,
  burn: F32 = 0,
  warmth: F32 = 0,
  band: F32 = 0,
  least_warmth: F32 = 0,
  least_band: F32 = 0,
  stack_dried: F32 = 0,
}

// The color and gloss of each food in bulk. Loose foods are dark here, since this is what shows
// between their pieces.
table look_of(food: Food) -> (u32, F32) {
  :pasta    => (0xeec679, 0.5)
  :ragu     => (0xb02e12, 0.9)
  :cheese   => (0xf7c548, 0.7)
  :rice     => (0xd8d2c0, 0.0)
  :curry    => (0xd9700e, 1.0)
  :mash     => (0xe6d49e, 0.1)
  :sausage  => (0x96502c, 1.0)
  :peas     => (0x3f6a1c, 0.3)
  :gravy    => (0x7d3614, 1.0)
  :carrot   => (0x96420f, 1.0)
  :macaroni => (0xe39c22, 0.8)
  :broccoli => (0x6a7a1e, 0.2)
}

pub fn crumbs_of(oven: Oven) -> List<Crumb> {
  var crumbs = List<Crumb>()
  for id, morsel in oven.meal.morsels {
    (color, gloss) = look_of(morsel.food)
    crumbs.push(Crumb { id: u32(id), food: morsel.food, color: srgb(color), gloss })
  }

  follow(edit crumbs, oven, 1)
  crumbs
}

// Moves each crumb this fraction of the way to its morsel.
pub fn follow(edit crumbs: List<Crumb>, oven: Oven, ease: F32) {
  for spot in plate.spots {
    (stack, place) = (oven.pile.stacks[spot], plate.place_of(spot))
    is_dried = survey.is_dried_stack(oven.meal, stack)
    least_band = F32(Int(survey.band_of_stack(oven.meal, stack)))
    var least: F32 = 100
    for layer, id in stack {
      edit crumb = crumbs[id]
      crumb.at = crumb.at.mix(place, ease)
      crumb.level = mix(crumb.level, F32(layer) + 0.5, ease)
      crumb.on_top = mix(crumb.on_top, if layer == stack.size - 1 { 1 } else { 0 }, ease)
      crumb.stack_dried = mix(crumb.stack_dried, if is_dried { 1 } else { 0 }, ease)
      crumb.least_band = mix(crumb.least_band, least_band, ease)
      crumb.take_heat_of(oven.meal.morsels[id], ease)
      least = min(least, crumb.warmth)
    }

    for id in stack { crumbs[id].least_warmth = least }
  }
}

fn Crumb.take_heat_of(edit self, morsel: Morsel, ease: F32) {
  @celsius = mix(@celsius, F32(morsel.temperature()) / 10, ease)
  @ice = mix(@ice, 1 - F32(morsel.thaw()) / 100, ease)
  @warmth = mix(@warmth, thermal.warmth_of(morsel), ease)
  @band = mix(@band, F32(Int(survey.band_of(morsel))), ease)
  @burn = saturate(F32(morsel.steamed) / F32(morsel.food.drying_heat()) * 2)
}
