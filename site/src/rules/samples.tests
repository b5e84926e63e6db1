// Small meals and piles for tests to start from, and ways to look things up in them.
import shading { vec2 }
import ./food { Food }
import ./meal { Meal }
import ./pile { Pile }
import ./plate { Spot }

// A pea for each of these amounts of heat. One has thawed with 60,640 mJ, reaches 70 °C with
// 109,640, boils with 130,640, and has dried out with 166,800.
pub fn peas(heats: [Int], is_covered: Bool = false) -> Meal {
  var dinner = Meal.frozen(heats.map(_ => Food.peas))
  dinner.set_covered(is_covered)
  for id, heat in heats { dinner.absorb(id, heat) }
  dinner
}

// Steam under the lid counts as in the food.
pub fn heat_in_food(dinner: Meal) -> Int { dinner.morsels.sum(it => it.heat) + dinner.under_lid }

// A morsel on each of these spots, in the order of their ids.
pub fn pile_on(spots: [Spot]) -> Pile {
  var stacks = Pile.empty()
  for spot in spots { stacks.add(spot) }
  stacks
}

pub const center: Spot = spot_at(0, 0)

pub fn spot_at(x: F32, y: F32) -> Spot {
  plate.spot_at(vec2(x, y)) else panic("it's off the plate")
}

pub fn height_at(stacks: Pile, x: F32, y: F32) -> Int { stacks.height(spot_at(x, y)) }
