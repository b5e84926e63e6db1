import ./samples { peas }

// The heat in this many peas that have just reached 70 °C.
fn ready(count: Int) -> List<Int> { List.filled(count, 109_640) }

test "one bad morsel in twenty decides whether dinner can be eaten" {
  expect judge(peas(ready(19) + [60_639]), 100, 100).outcome == :frozen
  expect judge(peas(ready(19) + [60_640]), 100, 100).outcome == :lukewarm
  expect judge(peas(ready(19) + [109_639]), 100, 100).outcome == :lukewarm
  expect judge(peas(ready(19) + [109_640]), 100, 100).outcome == :perfect
}

test "a ready dinner is marked down for being dry, and then for being late" {
  expect judge(peas(ready(9) + [166_800]), 100, 100)
    == Verdict { outcome: :perfect, coldest: 700, hottest: 1000, dried_percent: 10, seconds: 100 }
  expect judge(peas(ready(8) + [166_800]), 101, 100).outcome == :dried_out
  expect judge(peas(ready(8) + [166_799]), 101, 100).outcome == :slow
}

test "a dinner earns a star for being ready, another for being moist, and a third for being on time" {
  for (meal, seconds, stars) in [
    (peas(ready(19) + [60_639]), 100, 0),
    (peas(ready(19) + [109_639]), 100, 0),
    (peas(ready(8) + [166_800]), 100, 1),
    (peas(ready(8) + [166_800]), 101, 1),
    (peas(ready(9) + [166_800]), 101, 2),
    (peas(ready(9) + [166_800]), 100, 3),
  ] {
    expect stars_for(judge(meal, seconds, 100).outcome) == stars
  }
}

test "a dinner that's barely over the limit isn't rounded down to it" {
  served = judge(peas(ready(899) + List.filled(100, 166_800)), 100, 100)
  expect served.outcome == :dried_out and served.dried_percent == 11
}

// A pea is dried out by 36,160 mJ of steam. Each of these has some more under the lid.
test "only the steam that has escaped dries a meal for good, and only over a tenth of it" {
  for (others, heat, is_too_dry) in [(8, 166_800, true), (8, 166_799, false), (9, 166_800, false)] {
    var meal = peas(ready(others) + [heat])
    meal.set_covered(true)
    for id in 0..=others { meal.absorb(id, 60_000) }
    expect dried_percent(meal) == 100 and is_dried_for_good(meal) == is_too_dry
  }
}
