import shading { vec2 }
import ./dishes { Dish }
import ./food { Food }

fn spot_at(x: F32, y: F32) -> Int { plate.spot_at(vec2(x, y)) else panic("it's off the plate") }

// Three morsels in a row across the center of the plate, with a fourth on top of the middle one.
fn little_heap() -> (Meal, Pile) {
  var pile = Pile.empty()
  for x in [-1.0, 0.0, 1.0, 0.0] { pile.add(spot_at(F32(x), 0)) }
  (Meal.frozen(List.filled(4, Food.ragu)), pile)
}

// Ice passes 86.4% of a beam. A lone morsel gets 2,000 from above and 1,000 from each side.
test "each beam is faded by the morsels that it has passed through" {
  (meal, pile) = little_heap()
  expect exposures(meal, pile) == [7000 + 746, 1728 + 4000 + 2 * 864, 7000 + 746, 8000]
}

test "a morsel shields more once it has thawed" {
  var (meal, pile) = little_heap()
  meal.absorb(0, 60_000)
  expect exposures(meal, pile) == [7746, 1728 + 4000 + 600 + 864, 7000 + 518, 8000]
}

test "the middle of a block gets far less than its corner, until a hole is dug beside it" {
  var (meal, pile) = Dish.lasagne.plate_up()
  (middle, corner) = (pile.stacks[spot_at(0, 0)][1], pile.stacks[spot_at(8.5, 6)][6])
  buried = exposures(meal, pile)[middle]
  expect buried * 2 < exposures(meal, pile)[corner]

  for _ in 0..7 { pile.shift_top(spot_at(1, 0), spot_at(14, 0)) }
  expect exposures(meal, pile)[middle] > buried + 500
}

test "a thawed morsel is several times as hungry as it was frozen" {
  var (meal, pile) = little_heap()
  frozen = appetites(meal, pile, vec2(1, 0))[3]
  meal.absorb(3, 60_000)
  expect appetites(meal, pile, vec2(1, 0))[3] > frozen * 8
}

test "turning carries a morsel through strong and weak spots" {
  var pile = Pile.empty()
  pile.add(spot_at(5, 0))
  meal = Meal.frozen([:peas])
  expect appetites(meal, pile, vec2(1, 0))[0] > 3 * appetites(meal, pile, vec2(0, 1))[0] / 2
}

test "power is shared in proportion to appetite, with the walls" {
  expect share_out(1000, [60_000_000, 0, 20_000_000]) == [600, 0, 200]
}
