import ./cook { Cook }
import ./heaps
import ./samples { height_at }
import ./verdict { Outcome }

fn run(edit kitchen: Kitchen, steps: Int, hand: Hand? = none) {
  for _ in 0..steps { kitchen.step(hand) }
}

fn press(x: F32, y: F32) -> Hand { Hand { at: vec2(x, y), is_pressed: true } }

test "the clock waits for the power, and then runs through rests" {
  var kitchen = Kitchen(:lasagne)
  run(edit kitchen, 100, hand: press(0, 0))
  expect kitchen.oven.seconds() == 0 and height_at(kitchen.oven.pile, 0, 0) == 0

  kitchen.obey(:set_power(:full))
  run(edit kitchen, 10)
  kitchen.obey(:set_power(:rest))
  run(edit kitchen, 20)
  expect kitchen.oven.seconds() == 3
}

test "a press on the food opens the door, but a hover or a press far from it doesn't" {
  for (hand, is_open) in [
    (press(0, 0), true),
    (press(30, 0), false),
    (Hand { at: vec2(0, 0), is_pressed: false }, false),
  ] {
    var kitchen = Kitchen(:lasagne)
    kitchen.obey(:set_power(:full))
    run(edit kitchen, 1)
    absorbed = kitchen.oven.meal.absorbed
    run(edit kitchen, 20, hand: hand)
    expect (kitchen.oven.meal.absorbed == absorbed) == is_open
  }
}

test "a tool works where the hand is, however far the plate has turned" {
  var kitchen = Kitchen(:lasagne)
  kitchen.obey(:set_power(:full))
  run(edit kitchen, 180)
  run(edit kitchen, 120, hand: press(0, 6))
  expect height_at(kitchen.oven.pile, 6, 0) == 0 and height_at(kitchen.oven.pile, -6, 0) == 7
}

test "a served dinner stays as it was judged until it's put back" {
  var kitchen = Kitchen(:stew)
  kitchen.obey(:set_power(:full))
  run(edit kitchen, 50)
  kitchen.obey(:serve)
  served = copy kitchen.oven
  kitchen.obey(:set_power(:full))
  run(edit kitchen, 50, hand: press(0, 0))
  expect kitchen.oven == served and kitchen.verdict?.outcome == :frozen

  kitchen.obey(:put_back)
  run(edit kitchen, 10)
  expect kitchen.verdict is none and kitchen.oven.seconds() == 6
}

test "a dinner is judged by the oven's clock, against its own dish's par" {
  set_time_limit(2m)
  var kitchen = Kitchen(:stew), helper = Cook(:careful)
  while not kitchen.oven.meal.is_ready() { helper.step(edit kitchen) }

  // The stew's par is eight minutes, and it's kept warm until then.
  for (seconds, outcome) in [(480, Outcome.perfect), (481, :slow)] {
    kitchen.obey(:put_back)
    kitchen.obey(:set_power(:pulse))
    while kitchen.oven.seconds() < seconds { kitchen.step(none) }
    kitchen.obey(:serve)
    expect kitchen.verdict?.outcome == outcome and kitchen.verdict?.seconds == seconds
  }
}

test "the door stops the waves, but not the clock, the creeping or the cooling" {
  var held = Kitchen(:lasagne)
  held.obey(:set_power(:full))
  run(edit held, 2000)
  var rested = copy held
  before = copy held.oven.meal

  // This is near enough to open the door, and too far for the spoon to reach any food.
  run(edit held, 300, hand: press(0, 18.5))
  expect held.oven.is_door_open and held.oven.seconds() == 230
  expect held.oven.meal.absorbed == before.absorbed
  expect held.oven.meal.lost_to_air > before.lost_to_air
  expect held.oven.meal.morsels.count(it => it.has_ice()) < before.morsels.count(it => it.has_ice())

  rested.obey(:set_power(:rest))
  run(edit rested, 300)
  expect held.oven.meal == rested.oven.meal and held.oven.pile == rested.oven.pile
}

// The middle of all the food, as a place in the oven.
fn center_of_food(kitchen: Kitchen) -> Vec2 {
  heaps.center_of(kitchen.oven.pile).rotate(kitchen.oven.turn())
}

// The hand goes in a straight line through the middle of the stew, so only its direction can move
// the food one way or the other.
test "spreading pushes the food the way that the hand moves, however far the plate has turned" {
  for steps in [0, 90, 180, 500] {
    for way in [vec2(1, 0), vec2(0, -1)] {
      var kitchen = Kitchen(:stew)
      kitchen.obey(:pick(:spread))
      kitchen.obey(:set_power(:full))
      run(edit kitchen, steps)
      before = center_of_food(kitchen)
      for k in -100..=100 {
        kitchen.step(Hand { at: way * F32(k) * 0.12, is_pressed: true })
      }

      moved = center_of_food(kitchen) - before
      expect moved.length() > 0.5 and moved.normalize_or_zero().dot(way) > 0.9
    }
  }
}

test "a stew that has been heaped as high as it goes can still be stirred" {
  var kitchen = Kitchen(:stew)
  kitchen.obey(:pick(:heap))
  for k in 0..600 {
    kitchen.step(Hand { at: shading.direction(F32(k) * 0.03) * 3.5, is_pressed: true })
  }

  (heaped, middle) = (copy kitchen.oven.pile, plate.spots_near(vec2(0, 0), 2))
  expect middle.all(spot => heaped.height(spot) == 10)

  kitchen.obey(:pick(:stir))
  run(edit kitchen, 120, hand: press(0, 0))
  expect middle.count(spot => kitchen.oven.pile.stacks[spot] == heaped.stacks[spot]) == 0
}

test "a press opens the door from as far as its tool can reach the plate" {
  for tool in Tool.all {
    for (beyond, is_open) in [(F32(-0.1), true), (F32(0.1), false)] {
      var kitchen = Kitchen(:stew)
      kitchen.obey(:pick(tool))
      run(edit kitchen, 1, hand: press(0, 16.2 + tool.reach + beyond))
      expect kitchen.oven.is_door_open == is_open
    }
  }
}

// A pointer that's dragged off the picture can be anywhere.
type Move = order(Order) | press(x: i8, y: i8) | press_anywhere(x: F32, y: F32) | wait
type Moves = List<Move> where it.size <= 24

test "whatever the player does, the kitchen goes on and keeps all its food" (
  dish: Dish,
  moves: Moves,
) {
  set_time_limit(2m)
  var kitchen = Kitchen(dish)
  kitchen.obey(:set_power(:full))
  for move in moves {
    match move {
      :order(order) => kitchen.obey(order)
      :press(x, y) => run(edit kitchen, 5, hand: press(F32(x) / 5, F32(y) / 5))
      :press_anywhere(x, y) => run(edit kitchen, 5, hand: press(x, y))
      :wait => run(edit kitchen, 10)
    }
  }

  expect kitchen.oven.meal.morsels.map(it => it.food)
    == kitchen.dish.plate_up().0.morsels.map(it => it.food)
}

test "the lid can't be switched on the table, and each new dinner starts without it" {
  for has_lid in [false, true] {
    var kitchen = Kitchen(:stew)
    if has_lid { kitchen.obey(:flip_lid) }
    for order in [Order.serve, :flip_lid, :put_back] { kitchen.obey(order) }
    expect kitchen.has_lid == has_lid and kitchen.oven.meal.is_covered == has_lid
    kitchen.obey(:choose(:stew))
    expect kitchen == Kitchen(:stew)
  }
}

test "a lid that's switched on while the door is open waits for it to shut" {
  var kitchen = Kitchen(:stew)
  run(edit kitchen, 1, hand: press(0, 0))
  kitchen.obey(:flip_lid)
  expect not kitchen.oven.meal.is_covered
  run(edit kitchen, 1)
  expect kitchen.oven.meal.is_covered
}
