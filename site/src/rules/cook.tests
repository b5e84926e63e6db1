import ./cooking { is_about, is_dried_by, on_full, run }
import ./dishes { Dish }
import ./verdict { Outcome, Verdict }

fn cook_until_served(edit cook: Cook, edit kitchen: Kitchen) -> Verdict {
  for _ in 0..20_000 {
    cook.step(edit kitchen)
    if kitchen.verdict is some(served) { return served }
  }

  panic("dinner was never served")
}

fn wait_for_next_dinner(edit cook: Cook, edit kitchen: Kitchen) {
  while kitchen.verdict is not none { cook.step(edit kitchen) }
}

fn verdict_on(dish: Dish, style: Style) -> Verdict {
  var cook = Cook(style), kitchen = Kitchen(dish)
  cook_until_served(edit cook, edit kitchen)
}

test "in haste, every dish comes out boiling in places and frozen in others" {
  set_time_limit(2m)
  for dish in Dish.all {
    served = verdict_on(dish, :hasty)
    expect served.outcome == :frozen and served.hottest >= 970
  }
}

test "with care, every dish can earn three stars" {
  set_time_limit(2m)
  for dish in Dish.all { expect verdict_on(dish, :careful).outcome == :perfect }
}

test "full power alone dries every dish out before it's ready" {
  set_time_limit(2m)
  for dish in Dish.all {
    var kitchen = on_full(dish)
    while verdict.dried_percent(kitchen.oven.meal) <= verdict.most_dried_percent {
      run(edit kitchen, 50)
    }

    expect not kitchen.oven.meal.is_ready()
  }
}

test "the cook tries a failed dish again with care, and then goes on to the next" {
  set_time_limit(2m)
  var cook = Cook(:hasty), kitchen = Kitchen(:sausages)
  for (dish, style) in [(Dish.sausages, Style.careful), (:lasagne, :hasty)] {
    _ = cook_until_served(edit cook, edit kitchen)
    for _ in 0..600 { cook.step(edit kitchen) }
    expect kitchen.verdict is none and kitchen.dish == dish and cook.style == style
  }
}

// The page opens with a lasagne that has had 80 seconds.
test "from the page's opening, the careful cook is late with the lasagne and wins with the rest" {
  set_time_limit(2m)
  var cook = Cook(:hasty), kitchen = on_full(:lasagne)
  run(edit kitchen, 800)
  for (dish, outcome, minutes, seconds) in [
    (Dish.lasagne, Outcome.slow, 8, 43),
    (Dish.curry, Outcome.perfect, 7, 5),
    (Dish.stew, Outcome.perfect, 7, 8),
    (Dish.macaroni, Outcome.perfect, 7, 57),
    (Dish.sausages, Outcome.perfect, 12, 7),
  ] {
    expect cook_until_served(edit cook, edit kitchen).outcome == :frozen
    wait_for_next_dinner(edit cook, edit kitchen)
    expect cook_until_served(edit cook, edit kitchen).outcome == outcome
    expect kitchen.dish == dish and is_about(kitchen, minutes, seconds)
    wait_for_next_dinner(edit cook, edit kitchen)
  }
}

test "the cook leaves Turntable off, and the next dish has it on" {
  set_time_limit(2m)
  var cook = Cook(:careful), kitchen = Kitchen(:stew)
  kitchen.obey(:set_turntable(false))
  expect cook_until_served(edit cook, edit kitchen).outcome == :dried_out
  expect is_about(kitchen, 21, 4) and is_dried_by(kitchen, 15) and not kitchen.oven.has_turntable
  wait_for_next_dinner(edit cook, edit kitchen)
  expect kitchen.dish == :macaroni and kitchen.oven.has_turntable
}

test "par is no more than a fifth over the time that the careful cook takes" {
  set_time_limit(2m)
  for dish in Dish.all {
    expect dish.par_seconds * 5 <= verdict_on(dish, :careful).seconds * 6
  }
}

test "a cook who takes over a dinner that has begun goes straight on heating it" {
  expect Cook(:careful).job == :digging and Cook(:careful, has_begun: true).job == :heating
}

test "a dinner that the cook has served wins nothing when it's put back and served again" {
  set_time_limit(2m)
  var cook = Cook(:careful), kitchen = Kitchen(:stew)
  _ = cook_until_served(edit cook, edit kitchen)
  expect kitchen.obey_player(:put_back) == 0 and kitchen.obey_player(:serve) == 0
  expect kitchen.verdict?.outcome == :perfect
}

// The player does just what the cook would, so only whose dinner it is can make the difference.
test "a perfect dinner wins three stars, unless the cook took even one step of it" {
  set_time_limit(2m)
  for (is_helped, stars) in [(false, 3), (true, 0)] {
    var cook = Cook(:careful), cooks = Kitchen(:stew)
    var helper = Cook(:careful), kitchen = Kitchen(:stew)
    if is_helped { helper.step(edit kitchen) }
    while not cooks.oven.meal.is_ready() {
      cook.step(edit cooks)
      _ = kitchen.obey_player(:pick(cooks.tool))
      _ = kitchen.obey_player(:set_power(cooks.oven.power))
      kitchen.step(cooks.hand)
    }

    expect kitchen.obey_player(:serve) == stars and kitchen.verdict?.outcome == :perfect
  }
}

test "a dinner on the table stays the player's, and the one that the cook moves on to doesn't" {
  var cook = Cook(:careful), kitchen = Kitchen(:stew)
  _ = kitchen.obey_player(:serve)
  while kitchen.dish == :stew {
    expect kitchen.owner == :player
    cook.step(edit kitchen)
  }

  expect kitchen.owner == :cook
  _ = kitchen.obey_player(:choose(kitchen.dish))
  expect kitchen.owner == :player
}

// These figures were recorded before the game had a lid. The last sums up every morsel's place,
// heat and water.
test "a dinner that's never covered turns out just as it did before there was a lid" {
  set_time_limit(2m)
  for (dish, style, figures) in [
    (Dish.lasagne, Style.hasty, [196, 4_469_693, 2_243_568, 400_977_525]),
    (:lasagne, :careful, [461, 43_134_147, 3_748_143, 311_739_564]),
    (:curry, :careful, [443, 32_598_626, 5_630_015, 628_046_961]),
    (:stew, :careful, [424, 23_822_006, 6_942_937, 68_333_008]),
    (:macaroni, :careful, [540, 53_843_484, 4_684_867, 517_110_894]),
    (:sausages, :careful, [727, 82_871_160, 9_488_308, 824_120_923]),
  ] {
    var cook = Cook(style), kitchen = Kitchen(dish), digest = 0
    seconds = cook_until_served(edit cook, edit kitchen).seconds
    meal = kitchen.oven.meal
    for stack in kitchen.oven.pile.stacks {
      for id in stack {
        digest =
          (digest * 31 + meal.morsels[id].heat * 7 + meal.morsels[id].steamed) % 1_000_000_007
      }
    }

    expect [seconds, meal.lost_to_air, meal.lost_to_steam, digest] == figures
  }
}
