// A crumb is a morsel as it's drawn. It glides after its morsel, so that moved food is seen to
// move.
import shading { Rgb, Vec2, mix, srgb }
import ../rules/food { Food }
import ../rules/morsel { Morsel }
import ../rules/oven { Oven }
import ../rules/plate
import ../rules/survey
import ./heat { Heat }

// `at` is its place on the plate, and `level` is its height in morsels. `on_top` and `ice` run from
// 0 to 1. `heat` is its own, which the cuts show, and whose dryness also browns it. `stack_heat` is
// what its stack shows from above: the coldest of its morsels, with a dryness of 1 if it's dried.
pub data Crumb {
  id: u32,
  food: Food,
  color: Rgb,
  gloss: F32,
  at: Vec2 = Vec2.zero(),
  level: F32 = 0,
  on_top: F32 = 0,
  celsius: F32 = 0,
  ice: F32 = 1,
  heat: Heat = Heat {},
  stack_heat: Heat = Heat {},
}

// The color and gloss of each food in bulk. Loose foods are dark here, since this is what shows
// between their pieces.
table look_of(food: Food) -> (u32, F32) {
  :pasta    => (0xeec679, 0.5)
  :ragu     => (0xb02e12, 0.9)
  :cheese   => (0xf7c548, 0.7)
  :rice     => (0xd8d2c0, 0.0)
  :curry    => (0xd9700e, 1.0)
  :mash     => (0xe6d49e, 0.1)
  :sausage  => (0x96502c, 1.0)
  :peas     => (0x3f6a1c, 0.3)
  :gravy    => (0x7d3614, 1.0)
  :carrot   => (0x96420f, 1.0)
  :macaroni => (0xe39c22, 0.8)
  :broccoli => (0x6a7a1e, 0.2)
}

pub fn crumbs_of(oven: Oven) -> List<Crumb> {
  var crumbs = List<Crumb>()
  for id, morsel in oven.meal.morsels {
    (color, gloss) = look_of(morsel.food)
    crumbs.push(Crumb { id: u32(id), food: morsel.food, color: srgb(color), gloss })
  }

  follow(edit crumbs, oven, 1)
  crumbs
}

// Moves each crumb this fraction of the way to its morsel.
pub fn follow(edit crumbs: List<Crumb>, oven: Oven, ease: F32) {
  for spot in plate.spots {
    (stack, place) = (oven.pile.stacks[spot], plate.place_of(spot))
    band = heat.number_of(survey.band_of_stack(oven.meal, stack))
    dryness: F32 = if survey.is_dried_stack(oven.meal, stack) { 1 } else { 0 }
    var least: F32 = 100
    for layer, id in stack {
      edit crumb = crumbs[id]
      crumb.at = crumb.at.mix(place, ease)
      crumb.level = mix(crumb.level, F32(layer) + 0.5, ease)
      crumb.on_top = mix(crumb.on_top, if layer == stack.size - 1 { 1 } else { 0 }, ease)
      crumb.stack_heat.band = mix(crumb.stack_heat.band, band, ease)
      crumb.stack_heat.dryness = mix(crumb.stack_heat.dryness, dryness, ease)
      crumb.take_heat_of(oven.meal.morsels[id], ease)
      least = min(least, crumb.heat.warmth)
    }

    for id in stack { crumbs[id].stack_heat.warmth = least }
  }
}

fn Crumb.take_heat_of(edit self, morsel: Morsel, ease: F32) {
  @celsius = mix(@celsius, F32(morsel.temperature()) / 10, ease)
  @ice = mix(@ice, 1 - F32(morsel.thaw()) / 100, ease)
  goal = Heat.of(morsel)
  @heat.warmth = mix(@heat.warmth, goal.warmth, ease)
  @heat.band = mix(@heat.band, goal.band, ease)
  @heat.dryness = goal.dryness
}
