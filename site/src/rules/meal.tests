// A morsel of peas is thawed by 60,640 mJ, and then takes 700 mJ for each degree.
fn peas_at(degrees: [Int]) -> Meal {
  var meal = Meal.frozen(degrees.map(_ => Food.peas))
  for id, degree in degrees { meal.absorb(id, 60_640 + degree * 700) }
  meal
}

test "one lukewarm morsel keeps dinner from being ready" {
  expect not peas_at([100, 69, 100]).is_ready()
  expect peas_at([100, 69, 100]).coldest() == 1
  expect peas_at([100, 70, 100]).is_ready()
}

test "heat creeps from a hot morsel until its neighbor is as warm" {
  var meal = peas_at([20, 80])
  meal.conduct(0, 1)
  expect meal.morsels[0].heat > peas_at([20]).morsels[0].heat
  for _ in 0..2000 { meal.conduct(1, 0) }

  // Across the last fifth of a degree, the flow is less than a millijoule.
  expect meal.morsels.map(it => it.temperature()) == [499, 501]
}

test "the air cools hot food toward room temperature, and leaves ice alone" {
  var hot = peas_at([90]), frozen = Meal.frozen([:peas])
  for _ in 0..20_000 {
    hot.air(0, 7)
    frozen.air(0, 7)
  }

  expect 200 <= hot.lowest_temperature() <= 205
  expect hot.lost_to_air == hot.absorbed - hot.heat_in_food()
  expect frozen == Meal.frozen([:peas])
}

test "heat beyond boiling is counted as steam" {
  meal = peas_at([110])
  expect (meal.absorbed, meal.heat_in_food(), meal.lost_to_steam) == (137_640, 130_640, 7000)
}

// Peas that have been heated under the lid. Each degree over 100 is 700 mJ of held steam.
fn covered_peas_at(degrees: [Int]) -> Meal {
  var meal = Meal.frozen(degrees.map(_ => Food.peas))
  meal.set_covered(true)
  for id, degree in degrees { meal.absorb(id, 60_640 + degree * 700) }
  meal
}

test "steam under the lid counts as in the food, until the lid is lifted" {
  var meal = covered_peas_at([110, 50])
  expect (meal.heat_in_food(), meal.under_lid, meal.lost_to_steam) == (233_280, 7000, 0)
  expect meal.morsels.map(it => it.steamed) == [7000, 0]

  meal.set_covered(true)
  expect meal == covered_peas_at([110, 50])
  meal.set_covered(false)
  expect meal == peas_at([110, 50])
}
