// The meal's ledger, in the whole kilojoules that the page shows.
import ../rules/meal { Meal }

const millijoules_per_kilojoule = 1_000_000

pub data Books { absorbed: Int, in_food: Int, air: Int, steam: Int }

// Rounding each figure by itself could leave them one out, so it's the running totals that are
// rounded.
pub fn Books.of(meal: Meal) -> Books {
  claim result.are_true_of(meal)

  steam = meal.lost_to_steam.floor_div(millijoules_per_kilojoule)
  lost = (meal.lost_to_steam + meal.lost_to_air).floor_div(millijoules_per_kilojoule)
  absorbed = meal.absorbed.floor_div(millijoules_per_kilojoule)
  Books { absorbed, in_food: absorbed - lost, air: lost - steam, steam }
}

// The figures add up, and each is within a kilojoule of the truth.
pub spec fn Books.are_true_of(self, meal: Meal) -> Bool {
  @absorbed == @in_food + @air + @steam
    and is_near(@absorbed, meal.absorbed)
    and is_near(@in_food, meal.morsels.sum(it => it.heat + it.held))
    and is_near(@air, meal.lost_to_air)
    and is_near(@steam, meal.lost_to_steam)
}

spec fn is_near(kilojoules: Int, millijoules: Int) -> Bool {
  -1_000_000 < kilojoules * 1_000_000 - millijoules < 1_000_000
}
