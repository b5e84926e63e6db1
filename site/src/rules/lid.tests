// Whole dinners under the lid. Their figures may be off by 2 kJ, 2 points or 5 seconds.
import random
import ./cook { Cook }
import ./cooking {
  hold, is_about, is_dried_by, on_full, rest_from, run, run_until, run_until_ready,
}
import ./dishes { Dish }
import ./kitchen { Kitchen }
import ./orders { Order }
import ./samples { heat_in_food }
import ./survey

fn is_near(millijoules: Int, kilojoules: Int) -> Bool {
  (millijoules - kilojoules * 1_000_000).abs() <= 2_000_000
}

fn has_ledger(kitchen: Kitchen, absorbed: Int, in_food: Int, air: Int, steam: Int) -> Bool {
  meal = kitchen.oven.meal
  is_near(meal.absorbed, absorbed)
    and is_near(heat_in_food(meal), in_food)
    and is_near(meal.lost_to_air, air)
    and is_near(meal.lost_to_steam, steam)
}

test "a lasagne on full power fills the lid, vents, and still dries out" {
  set_time_limit(2m)
  var covered = on_full(:lasagne, has_lid: true), bare = on_full(:lasagne)
  run_until(edit covered, 2, 0)
  run_until(edit bare, 2, 0)
  var lifted = copy covered
  lifted.obey(:flip_lid)
  expect covered.oven.meal.under_lid == 0 and lifted == bare

  run_until(edit covered, 6, 0)
  run_until(edit bare, 6, 0)
  expect is_dried_by(covered, 23) and is_dried_by(bare, 30)
  expect is_near(covered.oven.meal.under_lid, 31) and has_ledger(covered, 280, 240, 40, 0)

  while covered.oven.meal.lost_to_steam == 0 { covered.step(none) }
  expect is_about(covered, 6, 53)

  run_until_ready(edit covered)
  expect is_about(covered, 10, 1) and is_dried_by(covered, 57)
  expect is_near(covered.oven.meal.under_lid, 40) and has_ledger(covered, 469, 268, 162, 39)
  expect covered.obey_player(:serve) == 1 and has_ledger(covered, 469, 228, 162, 79)
}

fn resting_lasagne() -> Kitchen {
  var kitchen = on_full(:lasagne, has_lid: true)
  run_until(edit kitchen, 6, 0)
  kitchen.obey(:set_power(:rest))
  kitchen
}

fn dried_stacks(kitchen: Kitchen) -> Int {
  kitchen.oven.pile.stacks.count(it => it.size > 0 and survey.is_dried_stack(kitchen.oven.meal, it))
}

test "a rest under the lid gives a dried lasagne its water back" {
  set_time_limit(2m)
  var kitchen = resting_lasagne()
  expect dried_stacks(kitchen) > 0
  run_until(edit kitchen, 7, 0)
  expect is_near(kitchen.oven.meal.under_lid, 17) and is_dried_by(kitchen, 8)
  run_until(edit kitchen, 8, 0)
  expect is_near(kitchen.oven.meal.under_lid, 9) and is_dried_by(kitchen, 0)
  expect dried_stacks(kitchen) == 0 and kitchen.oven.meal.lost_to_steam == 0
}

test "a tool, the switch and serving each let the steam out for good, and the lid goes back empty" {
  set_time_limit(2m)
  resting = resting_lasagne()
  var dug = copy resting, switched = copy resting, served = copy resting
  hold(edit dug, 0, 15.5, steps: 1)
  for _ in 0..2 { switched.obey(:flip_lid) }
  for order in [Order.serve, :put_back] { served.obey(order) }

  for each_way in [dug, switched, served] {
    var kitchen = copy each_way
    for minutes in [6, 8] {
      run_until(edit kitchen, minutes, 0)
      meal = kitchen.oven.meal
      expect kitchen.has_lid and meal.under_lid == 0 and is_near(meal.lost_to_steam, 30)
      expect meal.morsels.map(it => it.steamed) == resting.oven.meal.morsels.map(it => it.steamed)
    }

    expect kitchen.oven.meal.is_covered and is_dried_by(kitchen, 23)
  }
}

test "a lasagne with a hole in it earns three stars by standing under the lid" {
  set_time_limit(2m)
  var covered = on_full(:lasagne, has_lid: true, has_hole: true)
  var bare = on_full(:lasagne, has_hole: true)
  rest_from(edit covered, 6, 40)
  expect is_about(covered, 7, 47) and is_dried_by(covered, 7) and covered.obey_player(:serve) == 3
  rest_from(edit bare, 6, 40)
  expect is_dried_by(bare, 29) and not bare.oven.meal.is_ready()
}

test "a dinner that's ready but dry earns one star at once, and two after a rest past par" {
  set_time_limit(2m)
  var kitchen = on_full(:lasagne, has_lid: true, has_hole: true)
  run_until_ready(edit kitchen)
  var at_once = copy kitchen
  expect is_about(at_once, 7, 22) and is_dried_by(at_once, 25) and at_once.obey_player(:serve) == 1

  kitchen.obey(:set_power(:rest))
  run_until(edit kitchen, 9, 0)
  expect is_dried_by(kitchen, 2) and kitchen.obey_player(:serve) == 2
}

test "sausage and mash earns three stars untouched, but only under the lid" {
  set_time_limit(2m)
  var covered = on_full(:sausages, has_lid: true), bare = on_full(:sausages)
  run_until(edit covered, 7, 30)
  expect is_dried_by(covered, 35)
  rest_from(edit covered, 7, 30)
  expect is_about(covered, 10, 40) and is_dried_by(covered, 1) and covered.obey_player(:serve) == 3
  rest_from(edit bare, 7, 30)
  expect is_dried_by(bare, 40) and not bare.oven.meal.is_ready()
}

test "under the lid, a rest from anywhere between 7:00 and 7:50 wins sausage and mash three stars" {
  set_time_limit(2m)
  var heating = on_full(:sausages, has_lid: true)
  for seconds in 0..=50 by 5 {
    run_until(edit heating, 7, seconds)
    var rested = copy heating
    rest_from(edit rested, 7, seconds)
    expect rested.obey_player(:serve) == 3
  }
}

test "the cook finishes any dish with the lid left on, and it's off for the next" {
  set_time_limit(2m)
  for dish in Dish.all {
    var cook = Cook(:careful), kitchen = Kitchen(dish)
    kitchen.obey(:flip_lid)
    while kitchen.dish == dish {
      expect kitchen.has_lid and kitchen.oven.seconds() < 1200
      cook.step(edit kitchen)
    }

    expect not kitchen.has_lid
  }
}

// The kitchen's own random test is too short for anything to boil.
test "an hour of random play around the lid accounts for every drop of water" {
  set_time_limit(5m)
  var rng = random.new(1)
  for dish in Dish.all {
    var kitchen = on_full(dish, has_lid: true), most_held = 0
    while kitchen.oven.seconds() < 3600 {
      match rng.below(12) {
        0 => kitchen.obey(:flip_lid)
        1 => hold(edit kitchen, F32(rng.below(20) - 10), 0, steps: 1)
        2 => for order in [Order.serve, :flip_lid, :put_back] { kitchen.obey(order) }
        3 => kitchen.obey(:set_power(:rest))
        4 | 5 => if not kitchen.has_lid { kitchen.obey(:flip_lid) }
        else => kitchen.obey(:set_power(:full))
      }

      run(edit kitchen, rng.below(900))
      meal = kitchen.oven.meal
      expect meal.morsels.sum(it => it.steamed) == meal.under_lid + meal.lost_to_steam
      expect meal.under_lid <= (if kitchen.has_lid { 40_000_000 } else { 0 })
      most_held = max(most_held, meal.under_lid)
    }

    expect is_near(most_held, 40)
  }
}
