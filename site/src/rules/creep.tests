import ./heaps { Heap, Position, morsel_at }
import ./samples { center, peas, pile_on }

// The hot morsel starts 98 degrees above its neighbors, and each takes half a degree from it.
// Peas conduct 3.5 mJ a tick for each degree, and the morsel on top is the fourth to get its turn.
test "heat creeps upward and to all six sides, but not across a gap" {
  var spots: List<Spot> = [center, center, center + 3]
  for offset in plate.side_offsets { spots.push(center + offset) }
  var meal = peas([116_640] + List.filled(8, 0))
  spread_heat(edit meal, pile_on(spots))
  expect meal.morsels[1].heat == 965 * 35 / 100 and meal.morsels[2].heat == 0
  expect meal.morsels[3..].all(it => 320 < it.heat < 350)
  expect meal.lost_to_air == 0
}

test "a morsel on its own loses heat to the air from its top and all its sides" {
  var meal = peas([109_640])
  spread_heat(edit meal, pile_on([center]))
  expect meal.lost_to_air == 160
}

test "a tower of peas stands while it's frozen, and falls once it has thawed" {
  var meal = peas([0; 6]), pile = pile_on([center; 6])
  for tick in 0..200 { slump(edit pile, meal, tick) }
  expect pile.height(center) == 6

  for id in 0..6 { meal.absorb(id, 70_000) }
  for tick in 0..200 { slump(edit pile, meal, tick) }
  expect pile.height(center) == 1
}

fn are_touching(one: Position, other: Position) -> Bool {
  (apart, above) = ((one.place - other.place).length(), (one.layer - other.layer).abs())
  (apart < 0.1 and above == 1) or (0.9 < apart < 1.1 and above == 0)
}

// The hot morsel cools a little with each trade, so it gives up to 15% less than it would at first.
fn is_nearly(amount: Int, at_first: Int) -> Bool { at_first * 85 / 100 <= amount <= at_first }

// The others are all melting, so they stay at 0 °C and pass nothing on.
test "a hot morsel in any heap warms just those that it touches, and the air" (
  shape: Heap,
  pick: u8,
) {
  (shaped, pile) = shape.plate_up()
  foods = shaped.morsels.map(it => it.food)
  var meal = Meal.frozen(foods)
  for id in 0..foods.size { meal.absorb(id, 8000) }
  hot = Int(pick) % foods.size
  while meal.morsels[hot].temperature() < 800 { meal.absorb(hot, 40) }
  spread_heat(edit meal, pile)

  all = heaps.positions(pile)
  for id, morsel in meal.morsels {
    if id == hot { continue }
    flow = 40 * min(foods[id].conductance, foods[hot].conductance)
    expect is_nearly(morsel.heat - 8000, if are_touching(all[id], all[hot]) { flow } else { 0 })
  }

  // At 80 °C, an open side loses 24 mJ in a tick, and an open top loses twice that.
  Position { place, layer } = all[hot]
  open_sides = heaps.sides.count(side => morsel_at(all, place + side, layer) is none)
  open_top = if morsel_at(all, place, layer + 1) is none { 2 } else { 0 }
  expect is_nearly(meal.lost_to_air, (open_sides + open_top) * 24)
}

fn is_settled(pile: Pile, meal: Meal) -> Bool {
  plate.spots.all(spot => {
    top = meal.morsels[pile.stacks[spot].last() else return true]
    around = heaps.sides.filter_map(side => plate.spot_at(plate.place_of(spot) + side))
    top.has_ice() or around.all(it => pile.height(spot) - pile.height(it) <= top.food.steepness)
  })
}

test "any heap slumps until no thawed food is too steep, and its ice stays put" (shape: Heap) {
  var (meal, pile) = shape.plate_up()
  before = heaps.positions(pile)
  for tick in 0..3000 {
    if is_settled(pile, meal) { break }
    slump(edit pile, meal, tick)
  }

  expect is_settled(pile, meal)
  after = heaps.positions(pile)
  expect every id, morsel in meal.morsels { not morsel.has_ice() or after[id] == before[id] }

  for tick in 0..30 { slump(edit pile, meal, tick) }
  expect heaps.positions(pile) == after
}

test "thawed food takes a few seconds to slide, and favors no side" {
  meal = peas([70_000; 2])
  var landed = List.filled(6, 0)
  for start in 0..300 {
    var pile = pile_on([center; 2])
    for tick in start * 5..start * 5 + 4 { slump(edit pile, meal, tick) }
    for side, offset in plate.side_offsets { landed[side] += pile.height(center + offset) }
  }

  // At 12% a tick, two in five have fallen after four ticks.
  expect 100 < landed.sum() < 140 and landed.all(it => 10 <= it <= 30)
}

test "a morsel's open faces are its bare sides, and two more if nothing is on it" (shape: Heap) {
  (_, pile) = shape.plate_up()
  all = heaps.positions(pile)
  expect surface_of(pile) == all.map(it => {
    heaps.sides.count(side => morsel_at(all, it.place + side, it.layer) is none)
      + (if morsel_at(all, it.place, it.layer + 1) is none { 2 } else { 0 })
  })
}
