// The meal's ledger, in the whole kilojoules that the page shows.
import ../rules/lid
import ../rules/meal { Meal }

const millijoules_per_kilojoule = 1_000_000

pub const lid_capacity = lid.capacity / millijoules_per_kilojoule

// `under_lid` is a part of `in_food`.
pub data Books { absorbed: Int, in_food: Int, air: Int, steam: Int, under_lid: Int }

// Rounding each figure by itself could leave them one out, so it's the running totals that are
// rounded.
pub fn Books.of(meal: Meal) -> Books {
  claim result.are_true_of(meal)

  steam = meal.lost_to_steam.floor_div(millijoules_per_kilojoule)
  lost = (meal.lost_to_steam + meal.lost_to_air).floor_div(millijoules_per_kilojoule)
  absorbed = meal.absorbed.floor_div(millijoules_per_kilojoule)
  under_lid = (meal.under_lid + millijoules_per_kilojoule / 2).floor_div(millijoules_per_kilojoule)
  Books { absorbed, in_food: absorbed - lost, air: lost - steam, steam, under_lid }
}

// The figures add up, and each is within a kilojoule of the truth. The lid's is the nearest.
pub spec fn Books.are_true_of(self, meal: Meal) -> Bool {
  @absorbed == @in_food + @air + @steam
    and is_near(@absorbed, meal.absorbed)
    and is_near(@in_food, meal.morsels.sum(it => it.heat + it.held))
    and is_near(@air, meal.lost_to_air)
    and is_near(@steam, meal.lost_to_steam)
    and -500_000 < @under_lid * 1_000_000 - meal.under_lid <= 500_000
}

spec fn is_near(kilojoules: Int, millijoules: Int) -> Bool {
  -1_000_000 < kilojoules * 1_000_000 - millijoules < 1_000_000
}
