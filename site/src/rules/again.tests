// Dinners that are cooked again. Their figures may be off by 2 points or 5 seconds.
import shading { vec2 }
import ./cook { Cook, Style }
import ./cooking { hold, is_about, is_dried_by, rest_from, run, run_until, run_until_ready }
import ./dishes { Dish }
import ./kitchen { Kitchen }
import ./orders { Order }
import ./owner { Owner }
import ./samples { height_at }
import ./tools { Tool }

fn again_after(edit kitchen: Kitchen, seconds: Int) {
  kitchen.obey(:set_power(:full))
  run_until(edit kitchen, 0, seconds)
  kitchen.obey(:same_again)
}

test "a lasagne that earned one star earns three with the same hole and a better timing" {
  set_time_limit(2m)
  var kitchen = Kitchen(:lasagne)
  hold(edit kitchen, 0, 0)
  kitchen.step(none)
  arranged = copy kitchen.oven
  kitchen.obey(:set_power(:full))
  run_until_ready(edit kitchen)
  expect is_about(kitchen, 7, 48) and is_dried_by(kitchen, 39) and kitchen.obey_player(:serve) == 1

  expect kitchen.obey_player(:same_again) == 0 and kitchen.verdict is none
  expect kitchen.oven == arranged and height_at(kitchen.oven.pile, 0, 0) == 0
  for order in [Order.flip_lid, :set_power(:full)] { kitchen.obey(order) }
  rest_from(edit kitchen, 6, 40)
  expect is_about(kitchen, 7, 47) and is_dried_by(kitchen, 7) and kitchen.obey_player(:serve) == 3
}

test "strokes that are made after the clock has started aren't kept" {
  set_time_limit(2m)
  var kitchen = Kitchen(:lasagne)
  for order in [Order.pick(:stir), :set_power(:full)] { kitchen.obey(order) }
  run_until(edit kitchen, 3, 0)
  hold(edit kitchen, 0, 0)
  kitchen.obey(:same_again)
  expect kitchen.oven == Kitchen(:lasagne).oven

  kitchen.obey(:set_power(:full))
  run_until_ready(edit kitchen)
  expect is_about(kitchen, 10, 1) and is_dried_by(kitchen, 68)
}

test "each arrangement adds to the last, until a dish is chosen" {
  var kitchen = Kitchen(:stew)
  hold(edit kitchen, 0, 0)
  again_after(edit kitchen, 30)
  hold(edit kitchen, 6, 0)
  again_after(edit kitchen, 30)
  expect height_at(kitchen.oven.pile, 0, 0) == 0
    and height_at(kitchen.oven.pile, 6, 0) == 0
    and kitchen.oven.turn() == vec2(1, 0)

  kitchen.obey(:choose(:stew))
  again_after(edit kitchen, 30)
  expect kitchen == Kitchen(:stew)
}

test "the controls start as for any fresh dish, however they were set when the clock started" {
  var kitchen = Kitchen(:lasagne), fresh = Kitchen(:lasagne)
  for order in [Order.flip_lid, :set_turntable(false), :set_power(:full)] { kitchen.obey(order) }
  run_until(edit kitchen, 3, 0)
  expect kitchen.oven.meal.under_lid > 0
  for order in [Order.pick(:stir), :same_again] { kitchen.obey(order) }
  fresh.obey(:pick(:stir))
  expect kitchen == fresh
}

test "Same again does nothing until the clock's first step, which a held tool puts off" {
  var kitchen = Kitchen(:stew)
  for order in [Order.flip_lid, :serve, :put_back, :set_power(:full)] {
    kitchen.obey(order)
    hold(edit kitchen, 0, 0, steps: 20)
    before = copy kitchen
    kitchen.obey(:same_again)
    expect kitchen == before
  }

  arranged = copy kitchen.oven.pile
  kitchen.step(none)
  hold(edit kitchen, 6, 0, steps: 5)
  expect kitchen.oven.seconds() == 0 and kitchen.oven.pile != arranged
  kitchen.obey(:same_again)
  expect kitchen.oven.steps == 0 and kitchen.oven.pile == arranged
}

data Dab { tool: Tool, x: i8, y: i8 }
type Dabs = List<Dab> where it.size <= 4

fn dab_at(edit kitchen: Kitchen, dabs: [Dab]) {
  for dab in dabs {
    kitchen.obey(:pick(dab.tool))
    hold(edit kitchen, F32(dab.x) / 10, F32(dab.y) / 10, steps: 10)
  }
}

test "whatever is done before and after the clock starts, the dinner comes back as it was" (
  dish: Dish,
  earlier: Dabs,
  later: Dabs,
  is_served: Bool,
) {
  set_time_limit(2m)
  var kitchen = Kitchen(dish)
  dab_at(edit kitchen, earlier)
  kitchen.step(none)
  arranged = copy kitchen.oven
  kitchen.obey(:set_power(:full))
  kitchen.step(none)
  dab_at(edit kitchen, later)
  if is_served { kitchen.obey(:serve) }
  kitchen.obey(:same_again)
  expect kitchen.oven == arranged and kitchen.verdict is none
}

// This is long enough for the food to slump and boil, and ends partway through a turn and a pulse.
fn cook_and_serve(edit kitchen: Kitchen) {
  for order in [Order.flip_lid, :set_power(:full), :set_turntable(false), :set_power(:pulse)] {
    kitchen.obey(order)
    run(edit kitchen, 1111)
  }

  kitchen.obey(:serve)
}

test "cooked the same way again, every dish turns out the same to the millijoule" {
  set_time_limit(2m)
  for dish in Dish.all {
    var kitchen = Kitchen(dish)
    dab_at(edit kitchen, Tool.all.map(tool => Dab { tool, x: 30, y: -20 }))
    cook_and_serve(edit kitchen)
    first = copy kitchen
    kitchen.obey(:same_again)
    cook_and_serve(edit kitchen)
    expect kitchen.oven == first.oven and kitchen.verdict == first.verdict
    expect first.oven.let_out > 0
  }
}

fn stars_on_full(edit kitchen: Kitchen) -> Int {
  kitchen.obey(:set_power(:full))
  run_until_ready(edit kitchen)
  stars = kitchen.obey_player(:serve)
  expect kitchen.verdict?.outcome == :dried_out
  stars
}

test "the cook's layout wins nothing, however often it's repeated or arranged further" {
  set_time_limit(2m)
  var cook = Cook(:careful), kitchen = Kitchen(:stew)
  while kitchen.oven.steps == 0 { cook.step(edit kitchen) }
  kitchen.obey(:same_again)
  hold(edit kitchen, 9, 0)
  again_after(edit kitchen, 1)
  expect height_at(kitchen.oven.pile, 0, 0) == 0 and stars_on_full(edit kitchen) == 0

  kitchen.obey(:choose(:stew))
  again_after(edit kitchen, 1)
  expect stars_on_full(edit kitchen) == 1
}

test "the player's layout wins its stars, though the cook heated and stirred the last dinner" {
  set_time_limit(2m)
  var cook = Cook(:careful, has_begun: true), kitchen = Kitchen(:stew)
  hold(edit kitchen, 0, 0)
  while not kitchen.oven.is_door_open or kitchen.oven.steps == 0 { cook.step(edit kitchen) }
  expect kitchen.owner == :cook
  kitchen.obey(:same_again)
  expect height_at(kitchen.oven.pile, 0, 0) == 0 and stars_on_full(edit kitchen) == 1
}

// The hasty cook only starts the clock, and the careful one first digs at its 47th step.
test "a repeated dinner is the cook's just if the cook used a tool before the clock started" {
  for (style, steps, is_cooks) in [
    (Style.hasty, 100, false),
    (Style.careful, 46, false),
    (Style.careful, 47, true),
  ] {
    var cook = Cook(style), kitchen = Kitchen(:stew)
    for _ in 0..steps { cook.step(edit kitchen) }
    again_after(edit kitchen, 20)
    expect kitchen.owner == (if is_cooks { Owner.cook_and_layout } else { :player })
    expect (kitchen.oven == Kitchen(:stew).oven) == not is_cooks
  }
}
