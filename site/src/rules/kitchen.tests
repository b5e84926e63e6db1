import ./cook { Cook }
import ./cooking { hold, on_full, run, run_until }
import ./heaps
import ./samples { height_at }
import ./verdict { Outcome }

test "the clock waits for the power, and then runs through rests" {
  var kitchen = Kitchen(:lasagne)
  hold(edit kitchen, 0, 0, steps: 100)
  expect kitchen.oven.seconds() == 0 and height_at(kitchen.oven.pile, 0, 0) == 0

  kitchen.obey(:set_power(:full))
  run(edit kitchen, 10)
  kitchen.obey(:set_power(:rest))
  run(edit kitchen, 20)
  expect kitchen.oven.seconds() == 3
}

test "a press on the food opens the door, but a hover or a press far from it doesn't" {
  for (x, is_pressed, is_open) in [(0, true, true), (30, true, false), (0, false, false)] {
    var kitchen = on_full(:lasagne)
    run(edit kitchen, 1)
    absorbed = kitchen.oven.meal.absorbed
    for _ in 0..20 { kitchen.step(Hand { at: vec2(F32(x), 0), is_pressed }) }
    expect (kitchen.oven.meal.absorbed == absorbed) == is_open
  }
}

test "a tool works where the hand is, however far the plate has turned" {
  var kitchen = on_full(:lasagne)
  run(edit kitchen, 180)
  hold(edit kitchen, 0, 6, steps: 120)
  expect height_at(kitchen.oven.pile, 6, 0) == 0 and height_at(kitchen.oven.pile, -6, 0) == 7
}

test "a served dinner stays as it was judged until it's put back" {
  var kitchen = on_full(:stew)
  run(edit kitchen, 50)
  kitchen.obey(:serve)
  served = copy kitchen.oven
  kitchen.obey(:set_power(:full))
  hold(edit kitchen, 0, 0, steps: 50)
  expect kitchen.oven == served and kitchen.verdict?.outcome == :frozen

  kitchen.obey(:put_back)
  run(edit kitchen, 10)
  expect kitchen.verdict is none and kitchen.oven.seconds() == 6
}

test "a dinner is judged by the oven's clock, against its own dish's par" {
  set_time_limit(2m)
  var kitchen = Kitchen(:stew), helper = Cook(:careful)
  while not kitchen.oven.meal.is_ready() { helper.step(edit kitchen) }

  // The stew's par is eight minutes, and it's kept warm until then.
  for (seconds, outcome) in [(480, Outcome.perfect), (481, :slow)] {
    kitchen.obey(:put_back)
    kitchen.obey(:set_power(:pulse))
    run_until(edit kitchen, 0, seconds)
    kitchen.obey(:serve)
    expect kitchen.verdict?.outcome == outcome and kitchen.verdict?.seconds == seconds
  }
}

test "the door stops the waves, but not the clock, the creeping or the cooling" {
  var opened = on_full(:lasagne)
  run(edit opened, 2000)
  var rested = copy opened
  before = copy opened.oven.meal

  // This is near enough to open the door, and too far for the spoon to reach any food.
  hold(edit opened, 0, 18.5, steps: 300)
  expect opened.oven.is_door_open and opened.oven.seconds() == 230
  expect opened.oven.meal.absorbed == before.absorbed
  expect opened.oven.meal.lost_to_air > before.lost_to_air
  expect opened.oven.meal.morsels.count(it => it.has_ice())
    < before.morsels.count(it => it.has_ice())

  rested.obey(:set_power(:rest))
  run(edit rested, 300)
  expect opened.oven.meal == rested.oven.meal and opened.oven.pile == rested.oven.pile
}

// The middle of all the food, as a place in the oven.
fn center_of_food(kitchen: Kitchen) -> Vec2 {
  heaps.center_of(kitchen.oven.pile).rotate(kitchen.oven.turn())
}

// The hand goes in a straight line through the middle of the stew, so only its direction can move
// the food one way or the other.
test "spreading pushes the food the way that the hand moves, however far the plate has turned" {
  for steps in [0, 90, 180, 500] {
    for way in [vec2(1, 0), vec2(0, -1)] {
      var kitchen = Kitchen(:stew)
      kitchen.obey(:pick(:spread))
      kitchen.obey(:set_power(:full))
      run(edit kitchen, steps)
      before = center_of_food(kitchen)
      for k in -100..=100 {
        kitchen.step(Hand { at: way * F32(k) * 0.12, is_pressed: true })
      }

      moved = center_of_food(kitchen) - before
      expect moved.length() > 0.5 and moved.normalize_or_zero().dot(way) > 0.9
    }
  }
}

test "a stew that has been heaped as high as it goes can still be stirred" {
  var kitchen = Kitchen(:stew)
  kitchen.obey(:pick(:heap))
  for k in 0..600 {
    kitchen.step(Hand { at: shading.direction(F32(k) * 0.03) * 3.5, is_pressed: true })
  }

  (heaped, middle) = (copy kitchen.oven.pile, plate.spots_near(vec2(0, 0), 2))
  expect middle.all(spot => heaped.height(spot) == 10)

  kitchen.obey(:pick(:stir))
  hold(edit kitchen, 0, 0, steps: 120)
  expect middle.count(spot => kitchen.oven.pile.stacks[spot] == heaped.stacks[spot]) == 0
}

test "a press opens the door from as far as its tool can reach the plate" {
  for tool in Tool.all {
    for (beyond, is_open) in [(F32(-0.1), true), (F32(0.1), false)] {
      var kitchen = Kitchen(:stew)
      kitchen.obey(:pick(tool))
      hold(edit kitchen, 0, 16.2 + tool.reach + beyond, steps: 1)
      expect kitchen.oven.is_door_open == is_open
    }
  }
}

// A pointer that's dragged off the picture can be anywhere.
type Move = order(Order) | press(x: i8, y: i8) | press_anywhere(x: F32, y: F32) | wait
type Moves = List<Move> where it.size <= 24

test "whatever the player does, the kitchen goes on and keeps all its food" (
  dish: Dish,
  moves: Moves,
) {
  set_time_limit(2m)
  var kitchen = on_full(dish)
  for move in moves {
    match move {
      :order(order) => kitchen.obey(order)
      :press(x, y) => hold(edit kitchen, F32(x) / 5, F32(y) / 5, steps: 5)
      :press_anywhere(x, y) => hold(edit kitchen, x, y, steps: 5)
      :wait => run(edit kitchen, 10)
    }
  }

  expect kitchen.oven.meal.morsels.map(it => it.food)
    == kitchen.dish.plate_up().0.morsels.map(it => it.food)
}

test "the lid can't be switched on the table, and each new dinner starts without it" {
  for has_lid in [false, true] {
    var kitchen = Kitchen(:stew)
    if has_lid { kitchen.obey(:flip_lid) }
    for order in [Order.serve, :flip_lid, :put_back] { kitchen.obey(order) }
    expect kitchen.has_lid == has_lid and kitchen.oven.meal.is_covered == has_lid
    kitchen.obey(:choose(:stew))
    expect kitchen == Kitchen(:stew)
  }
}

test "a lid that's switched on while the door is open waits for it to shut" {
  var kitchen = Kitchen(:stew)
  hold(edit kitchen, 0, 0, steps: 1)
  kitchen.obey(:flip_lid)
  expect not kitchen.oven.meal.is_covered
  run(edit kitchen, 1)
  expect kitchen.oven.meal.is_covered
}
