fn warmed(food: Food, amount: Int) -> Morsel {
  var morsel = Morsel.frozen(food)
  _ = morsel.warm(amount)
  morsel
}

// Peas are 80% water, so a morsel takes 7.2 J to reach 0 °C, 53.44 J to melt, and 70 J more to
// boil.
test "ice warms, waits at the melting point, and then warms again" {
  expect warmed(:peas, 0).temperature() == -180
  expect warmed(:peas, 3600).temperature() == -90
  expect warmed(:peas, 7200).temperature() == 0
  expect warmed(:peas, 60_639).temperature() == 0 and warmed(:peas, 60_639).has_ice()
  expect not warmed(:peas, 60_640).has_ice()
  expect warmed(:peas, 60_710).temperature() == 1
  expect warmed(:peas, 130_640).temperature() == 1000
}

test "a morsel gets thirstier as it thaws" {
  expect [0, 7200, 33_920, 60_640].map(heat => warmed(:curry, heat).thirst()) == [12, 12, 61, 110]
}

test "a boiling morsel steams until it's dry, and then heats the air" {
  var morsel = warmed(:peas, 130_000)
  expect morsel.warm(1000) == Overflow { steam: 360, air: 0 }
  expect morsel.warm(400_000) == Overflow { steam: 361_240, air: 38_760 }
  expect morsel.temperature() == 1000
}

test "more heat never makes a morsel colder" (food: Food, first: u16, more: u16) {
  heat = Int(first) * 2
  expect warmed(food, heat).temperature() <= warmed(food, heat + more).temperature()
}

// A morsel weighs 200 mg. Water takes 334 J/g to melt, 2,260 J/g to boil away, and about 4 J/g for
// each degree. The rest of a food takes 1.5 J/g for each degree.
test "each food melts, warms and dries as the water in it would" {
  for food in Food.all {
    water = food.water * 2
    thawed = 7200 + water * 334
    expect warmed(food, thawed - 1).has_ice() and not warmed(food, thawed).has_ice()
    expect warmed(food, thawed + water * 200 + (200 - water) * 75).temperature() == 500
    expect warmed(food, 1_000_000).steamed == water * 2260
  }
}
