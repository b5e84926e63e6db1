import shading { vec2 }
import ./plate

fn run(edit oven: Oven, seconds: Int) {
  for _ in 0..seconds * steps_per_second { oven.step() }
}

fn temperature_at(oven: Oven, x: F32, y: F32, layer: Int) -> Int {
  spot = plate.spot_at(vec2(x, y)) else panic("it's off the plate")
  oven.meal.morsels[oven.pile.stacks[spot][layer]].temperature()
}

test "on full power, the lasagne boils at the edge while it's frozen in the middle" {
  var oven = Oven(:lasagne)
  run(edit oven, 210)
  expect temperature_at(oven, 0.5, 6, 4) > 950 and oven.meal.lost_to_steam > 0
  expect temperature_at(oven, 0, 0, 2) <= 0
}

test "a rest evens the heat out, and adds none" {
  var oven = Oven(:lasagne)
  run(edit oven, 240)
  (absorbed, icy) = (oven.meal.absorbed, oven.meal.morsels.count(it => it.has_ice()))
  oven.power = :rest
  run(edit oven, 120)
  expect oven.meal.absorbed == absorbed
  expect oven.meal.morsels.count(it => it.has_ice()) < icy / 2
  expect oven.meal.morsels.all(it => it.temperature() < 900)
}

test "each setting supplies its part of 800 watts, and the food takes most of that" {
  for (power, kilojoules) in [(Power.full, 32), (:pulse, 19), (:defrost, 9)] {
    var oven = Oven(:curry)
    oven.power = power
    run(edit oven, 40)
    expect oven.supplied / 1_000_000 == kilojoules
    expect oven.meal.absorbed * 2 > oven.supplied
  }
}

test "the plate makes a quarter turn in 18 seconds, unless something stops it" {
  var turning = Oven(:stew), open = Oven(:stew), fixed = Oven(:stew)
  open.is_door_open = true
  fixed.has_turntable = false
  run(edit turning, 18)
  run(edit open, 18)
  run(edit fixed, 18)
  expect (turning.turn() - vec2(0, 1)).length() < 0.001
  expect open.turn() == vec2(1, 0) and fixed.turn() == vec2(1, 0)
}
