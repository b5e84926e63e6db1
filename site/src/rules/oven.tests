import shading { vec2 }
import ./plate { Spot }
import ./samples { center, peas, pile_on, spot_at }

fn run_seconds(edit oven: Oven, seconds: Int) {
  for _ in 0..seconds * steps_per_second { oven.step() }
}

fn temperature_at(oven: Oven, x: F32, y: F32, layer: Int) -> Int {
  oven.meal.morsels[oven.pile.stacks[spot_at(x, y)][layer]].temperature()
}

fn switched_on(dish: Dish) -> Oven { Oven { ..Oven(dish), power: :full } }

fn oven_with(meal: Meal, spots: [Spot]) -> Oven {
  Oven { meal, pile: pile_on(spots), supplied: meal.absorbed }
}

test "on full power, the lasagne boils at the edge while it's frozen in the middle" {
  var oven = switched_on(:lasagne)
  run_seconds(edit oven, 210)
  expect temperature_at(oven, 0.5, 6, 4) > 950 and oven.meal.lost_to_steam > 0
  expect temperature_at(oven, 0, 0, 2) <= 0
}

test "a rest evens the heat out, and adds none" {
  var oven = switched_on(:lasagne)
  run_seconds(edit oven, 240)
  (absorbed, icy) = (oven.meal.absorbed, oven.meal.morsels.count(it => it.has_ice()))
  oven.power = :rest
  run_seconds(edit oven, 120)
  expect oven.meal.absorbed == absorbed
  expect oven.meal.morsels.count(it => it.has_ice()) < icy / 2
  expect oven.meal.morsels.all(it => it.temperature() < 900)
}

test "each setting supplies its part of 800 watts, and the food takes most of that" {
  for (power, kilojoules) in [(Power.full, 32), (:pulse, 19), (:defrost, 9)] {
    var oven = Oven(:curry)
    oven.power = power
    run_seconds(edit oven, 40)
    expect oven.supplied / 1_000_000 == kilojoules
    expect oven.meal.absorbed * 2 > oven.supplied
  }
}

test "the plate makes a quarter turn in 18 seconds, unless something stops it" {
  var turning = switched_on(:stew), open = switched_on(:stew), fixed = switched_on(:stew)
  open.is_door_open = true
  fixed.has_turntable = false
  run_seconds(edit turning, 18)
  run_seconds(edit open, 18)
  run_seconds(edit fixed, 18)
  expect (turning.turn() - vec2(0, 1)).length() < 0.001
  expect open.turn() == vec2(1, 0) and fixed.turn() == vec2(1, 0)
}

// The peas are apart, so none shields or warms another. The oven's walls take most of the 400 J,
// and leave each frozen pea about 9 J for each unit of the waves' strength.
test "each morsel is heated by the waves at the place that the plate has carried it to" {
  spots = [spot_at(5, 0), spot_at(-9, 4), spot_at(2, -12), spot_at(11, 9)]
  for degrees in [0, 30, 90, 135, 200, 270, 390] {
    // The plate turns half a degree in each step, and does so before the heat moves.
    var oven = Oven {
      ..oven_with(peas([0; 4]), spots),
      power: :full,
      steps_turned: degrees * 2 + 719,
    }

    oven.step()

    angle = F32(degrees) * 0.017453292
    strengths = spots.map(spot => {
      at = plate.place_of(spot)
      waves.strength_at(
        vec2(at.x * angle.cos() - at.y * angle.sin(), at.x * angle.sin() + at.y * angle.cos())
      )
    })

    for id, strength in strengths {
      expected = 400_000 * strength / (strengths.sum() + 41.67)
      expect (F32(oven.meal.morsels[id].heat) - expected).abs() < 100
    }
  }
}

test "thawed food slumps at every setting, with the door open or shut" {
  for power in Power.all {
    for is_door_open in [false, true] {
      var oven = Oven { ..oven_with(peas([70_000; 6]), [center; 6]), power, is_door_open }
      run_seconds(edit oven, 60)
      expect oven.pile.height(center) == 1
    }
  }
}

test "heat creeps during a rest, between pulses and while the door is open" {
  for (power, is_door_open) in [(Power.rest, false), (Power.defrost, false), (Power.full, true)] {
    // One pea is hot, and only the first of the two melting ones touches it.
    loaded = oven_with(peas([108_000, 8000, 8000]), [center, center + 1, center + 5])
    var oven = Oven { ..loaded, power, is_door_open, steps: 100 }
    run_seconds(edit oven, 1)
    expect oven.meal.morsels[1].heat > 8400 and oven.meal.morsels[2].heat == 8000
    expect oven.meal.lost_to_air > 0 and oven.meal.absorbed == 124_000
  }
}
