import shading { vec2 }
import ./food { Food }

const center: Spot = plate.spot_at(vec2(0, 0)) else 0

fn heap(spots: [Spot]) -> (Meal, Pile) {
  var pile = Pile.empty()
  for spot in spots { pile.add(spot) }
  (Meal.frozen(spots.map(_ => Food.peas)), pile)
}

// The hot morsel starts 98 degrees above its neighbors, and each takes half a degree from it.
// Peas conduct 3.5 mJ a tick for each degree, and the morsel on top is the fourth to get its turn.
test "heat creeps upward and to all six sides, but not across a gap" {
  var spots: List<Spot> = [center, center, center + 3]
  for offset in plate.side_offsets { spots.push(center + offset) }
  var (meal, pile) = heap(spots)
  meal.absorb(0, 116_640)
  spread_heat(edit meal, pile)
  expect meal.morsels[1].heat == 965 * 35 / 100 and meal.morsels[2].heat == 0
  expect meal.morsels[3..].all(it => 320 < it.heat < 350)
  expect meal.lost_to_air == 0
}

test "a morsel on its own loses heat to the air from its top and all its sides" {
  var (meal, pile) = heap([center])
  meal.absorb(0, 109_640)
  spread_heat(edit meal, pile)
  expect meal.lost_to_air == 160
}

test "a tower of peas stands while it's frozen, and falls once it has thawed" {
  var (meal, pile) = heap([center; 6])
  for tick in 0..200 { slump(edit pile, meal, tick) }
  expect pile.height(center) == 6

  for id in 0..6 { meal.absorb(id, 70_000) }
  for tick in 0..200 { slump(edit pile, meal, tick) }
  expect pile.height(center) == 1
}
