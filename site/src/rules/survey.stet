// What the maps point out about the food on the plate.
import ./meal { Meal, MorselId }
import ./verdict

// Whether a stack is shown as dried from above.
pub fn is_dried_stack(dinner: Meal, stack: [MorselId]) -> Bool {
  require every id in stack { id < dinner.morsels.size }
  spec dried = stack.count(id => dinner.morsels[id].steamed >= dinner.morsels[id].food.water * 452)
  claim result
    == (dried * 2 >= stack.size and every id in stack { dinner.morsels[id].temperature() >= 700 })

  stack.all(id => dinner.morsels[id].temperature() >= meal.hot_enough)
    and stack.count(id => verdict.is_dried(dinner.morsels[id])) * 2 >= stack.size
}
