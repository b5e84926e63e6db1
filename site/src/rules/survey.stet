// What the maps point out about the food on the plate.
import ./meal { Meal, MorselId }
import ./morsel { Morsel }
import ./pile { Pile }
import ./plate { Spot }
import ./verdict

// Which of the legend's colors a morsel has. Dried food is a kind of ready.
pub type Band = ice | warming | ready

pub fn band_of(morsel: Morsel) -> Band {
  claim (result == :ice) == (morsel.heat < 7200 + morsel.food.water * 668)
  claim (result == :ready) == (morsel.temperature() >= 700)

  if morsel.has_ice() { return :ice }
  if morsel.temperature() < meal.hot_enough { :warming } else { :ready }
}

// From above, a stack is in its coldest morsel's band.
pub fn band_of_stack(dinner: Meal, stack: [MorselId]) -> Band {
  require every id in stack { id < dinner.morsels.size }
  claim (result == :ice) == (any id in stack { dinner.morsels[id].has_ice() })
  claim (result == :ready) == (every id in stack { dinner.morsels[id].temperature() >= 700 })

  if stack.any(id => band_of(dinner.morsels[id]) == :ice) { return :ice }
  if stack.any(id => band_of(dinner.morsels[id]) == :warming) { :warming } else { :ready }
}

// Whether a stack is shown as dried from above.
pub fn is_dried_stack(dinner: Meal, stack: [MorselId]) -> Bool {
  require every id in stack { id < dinner.morsels.size }
  spec dried = stack.count(id => dinner.morsels[id].steamed >= dinner.morsels[id].food.water * 452)
  claim result
    == (dried * 2 >= stack.size and every id in stack { dinner.morsels[id].temperature() >= 700 })

  stack.all(id => dinner.morsels[id].temperature() >= meal.hot_enough)
    and stack.count(id => verdict.is_dried(dinner.morsels[id])) * 2 >= stack.size
}

// A morsel, and the spot that its stack is on.
pub data Bite { id: MorselId, spot: Spot }

// The bite to ring and to cut through. A tie goes to where the cut shows the most.
pub fn coldest_bite(dinner: Meal, pile: Pile) -> Bite {
  claim pile.stacks[result.spot].has(result.id)
  claim every spot in 0..plate.spot_count {
    every id in pile.stacks[spot] { is_as_good(result, Bite { id, spot }, dinner, pile) }
  }

  var best: Bite? = none
  for spot in 0..plate.spot_count {
    invariant if best is some(found) { pile.stacks[found.spot].has(found.id) }
    invariant every done in 0..spot { beats_all(best, pile.stacks[done], done, dinner, pile) }

    for layer, id in pile.stacks[spot] {
      invariant every done in 0..spot { beats_all(best, pile.stacks[done], done, dinner, pile) }
      invariant beats_all(best, pile.stacks[spot][..layer], spot, dinner, pile)

      bite = Bite { id, spot }
      rank = bite.rank(dinner, pile)
      if best is some(other) and other.rank(dinner, pile) <= rank { continue }
      best = bite
    }
  }

  best else panic("a meal is never empty")
}

// Melting morsels are all at 0 °C, so the one that has thawed least counts as the coldest.
fn Bite.rank(self, dinner: Meal, pile: Pile) -> (Int, Int, Int, Int) {
  morsel = dinner.morsels[@id]
  (morsel.temperature(), morsel.thaw(), -pile.height(@spot), plate.distance_squared(@spot))
}

// The colder is better, then the one in the taller stack, and then the one nearer the center.
spec fn is_as_good(one: Bite, other: Bite, dinner: Meal, pile: Pile) -> Bool {
  if max(one.id, other.id) >= dinner.morsels.size { return false }
  (mine, theirs) = (dinner.morsels[one.id], dinner.morsels[other.id])
  if mine.temperature() != theirs.temperature() { return mine.temperature() < theirs.temperature() }
  if mine.thaw() != theirs.thaw() { return mine.thaw() < theirs.thaw() }
  (height, other_height) = (pile.stacks[one.spot].size, pile.stacks[other.spot].size)
  if height != other_height { return height > other_height }
  plate.distance_squared(one.spot) <= plate.distance_squared(other.spot)
}

spec fn beats_all(best: Bite?, ids: [MorselId], spot: Spot, dinner: Meal, pile: Pile) -> Bool {
  every id in ids {
    best is some(found) and is_as_good(found, Bite { id, spot }, dinner, pile)
  }
}
