import ./samples { heat_in_food, peas }

// The heat that brings a pea to each temperature. Each degree over 100 is 700 mJ of steam.
fn degrees(temperatures: [Int]) -> List<Int> { temperatures.map(it => 60_640 + it * 700) }

test "one lukewarm morsel keeps dinner from being ready" {
  expect not peas(degrees([100, 69, 100])).is_ready()
  expect peas(degrees([100, 69, 100])).lowest_temperature() == 690
  expect peas(degrees([100, 70, 100])).is_ready()
}

test "heat creeps from a hot morsel until its neighbor is as warm" {
  var meal = peas(degrees([20, 80]))
  meal.conduct(0, 1)
  expect meal.morsels[0].heat > peas(degrees([20])).morsels[0].heat
  for _ in 0..2000 { meal.conduct(1, 0) }

  // Across the last fifth of a degree, the flow is less than a millijoule.
  expect meal.morsels.map(it => it.temperature()) == [499, 501]
}

test "the air cools hot food toward room temperature, and leaves ice alone" {
  var hot = peas(degrees([90])), frozen = Meal.frozen([:peas])
  for _ in 0..20_000 {
    hot.air(0, 7)
    frozen.air(0, 7)
  }

  expect 200 <= hot.lowest_temperature() <= 205
  expect hot.lost_to_air == hot.absorbed - heat_in_food(hot)
  expect frozen == Meal.frozen([:peas])
}

test "heat beyond boiling is counted as steam" {
  meal = peas(degrees([110]))
  expect (meal.absorbed, heat_in_food(meal), meal.lost_to_steam) == (137_640, 130_640, 7000)
}

test "steam under the lid counts as in the food, until the lid is lifted" {
  var meal = peas(degrees([110, 50]), is_covered: true)
  expect (heat_in_food(meal), meal.under_lid, meal.lost_to_steam) == (233_280, 7000, 0)
  expect meal.morsels.map(it => it.steamed) == [7000, 0]

  meal.set_covered(true)
  expect meal == peas(degrees([110, 50]), is_covered: true)
  meal.set_covered(false)
  expect meal == peas(degrees([110, 50]))
}

// The heat that each morsel has gained.
fn gains(before: Meal, after: Meal) -> List<Int> {
  List.filled_by(after.morsels.size, id => after.morsels[id].heat - before.morsels[id].heat)
}

// 140,700 and 700 mJ are held, of which 704 and 4 condense. At 50 °C, a face takes 250 mJ.
test "steam drips back into its own morsel, and the heat that no open face takes goes to the air" {
  before = peas(degrees([301, 101, 50, 50]), is_covered: true)
  var meal = copy before
  meal.condense([8, 8, 2, 0])
  expect meal.morsels.map(it => (it.steamed, it.held))
    == [(139_996, 139_996), (696, 696), (0, 0), (0, 0)]
  expect gains(before, meal) == [0, 0, 500, 0]
  expect (meal.under_lid, meal.lost_to_air, meal.lost_to_steam) == (140_692, 208, 0)
}

// Ice at −18 °C could take 590 mJ a face, so 1,180 and 750 are wanted, and there are 700.
test "when there's too little steam for all, each morsel gets the same fraction, ice included" {
  before = peas([130_640 + 140_000, 0, 60_640 + 50 * 700], is_covered: true)
  var meal = copy before
  meal.condense([8, 2, 3])
  expect gains(before, meal) == [0, 427, 272] and meal.lost_to_air == 1
}

test "steam brings a morsel to the boil, and no further" {
  var meal = peas(degrees([300, 99]), is_covered: true)
  meal.absorb(1, 699)
  meal.condense([8, 8])
  expect meal.morsels[1] == peas(degrees([100])).morsels[0] and meal.lost_to_air == 699
}

test "the last millijoule of steam drips back too" {
  var meal = peas(degrees([300]), is_covered: true)
  for _ in 0..2000 { meal.condense([8]) }
  expect meal.morsels == peas(degrees([100])).morsels and meal.lost_to_air == 140_000
}

// A hundred morsels hold 280,000 mJ each, and two hundred hold 140,000, which is 56 kJ in all.
test "the vent lets out what's over 40 kJ, from every morsel's steam in proportion" {
  var meal = peas(degrees(List.filled(100, 500) + List.filled(200, 300) + [50]), is_covered: true)
  meal.vent()
  expect meal.morsels.map(it => it.held)
    == List.filled(100, 200_000) + List.filled(200, 100_000) + [0]
  expect (meal.under_lid, meal.lost_to_steam) == (40_000_000, 16_000_000)
  expect meal.morsels[0].steamed == 280_000

  full = copy meal
  meal.vent()
  expect meal == full
}
