import shading { vec2 }
import ./dishes { Dish }
import ./food { Food }
import ./heaps { Heap, Position, morsel_at }
import ./samples { peas, pile_on, spot_at }

// Three morsels in a row across the center of the plate, with a fourth on top of the middle one.
fn little_heap() -> (Meal, Pile) {
  (Meal.frozen([Food.ragu; 4]), pile_on([-1, 0, 1, 0].map(x => spot_at(F32(x), 0))))
}

// Ice passes 86.4% of a beam. A lone morsel gets 2,000 from above and 1,000 from each side.
test "each beam is faded by the morsels that it has passed through" {
  (meal, pile) = little_heap()
  expect exposures(meal, pile) == [7000 + 746, 1728 + 4000 + 2 * 864, 7000 + 746, 8000]
}

test "a morsel shields more once it has thawed" {
  var (meal, pile) = little_heap()
  meal.absorb(0, 60_000)
  expect exposures(meal, pile) == [7746, 1728 + 4000 + 600 + 864, 7000 + 518, 8000]
}

test "the middle of a block gets far less than its corner, until a hole is dug beside it" {
  var (meal, pile) = Dish.lasagne.plate_up()
  (middle, corner) = (pile.stacks[spot_at(0, 0)][1], pile.stacks[spot_at(8.5, 6)][6])
  buried = exposures(meal, pile)[middle]
  expect buried * 2 < exposures(meal, pile)[corner]

  for _ in 0..7 { pile.shift_top(spot_at(1, 0), spot_at(14, 0)) }
  expect exposures(meal, pile)[middle] > buried + 500
}

test "a thawed morsel is several times as hungry as it was frozen" {
  var (meal, pile) = little_heap()
  frozen = appetites(meal, pile, vec2(1, 0))[3]
  meal.absorb(3, 60_000)
  expect appetites(meal, pile, vec2(1, 0))[3] > frozen * 8
}

test "turning carries a morsel through strong and weak spots" {
  (meal, pile) = (peas([0]), pile_on([spot_at(5, 0)]))
  expect appetites(meal, pile, vec2(1, 0))[0] > 3 * appetites(meal, pile, vec2(0, 1))[0] / 2
}

test "power is shared in proportion to appetite, with the walls" {
  expect share_out(1000, [60_000_000, 0, 20_000_000]) == [600, 0, 200]
}

// Follows one beam back from a morsel to the first gap, and then fades it on its way in again.
fn beam_reaching(meal: Meal, all: [Position], id: Int, across: Vec2, up: Int, beam: Int) -> Int {
  shield = morsel_at(all, all[id].place + across, all[id].layer + up) else return beam
  entering = beam_reaching(meal, all, shield, across, up, beam)
  entering * (900 - 3 * meal.morsels[shield].thirst()) / 1000
}

test "any heap is shielded and fed as it would be if each beam were traced alone" (heap: Heap) {
  (meal, pile) = heap.plate_up()
  (all, reaching) = (heaps.positions(pile), exposures(meal, pile))
  hunger = appetites(meal, pile, vec2(1, 0))
  for id, morsel in meal.morsels {
    traced = beam_reaching(meal, all, id, Vec2.zero(), 1, 2000)
      + heaps.sides.sum(side => beam_reaching(meal, all, id, side, 0, 1000))
    expect reaching[id] == traced

    // The strength is rounded down to a hundredth.
    strength = F32(hunger[id]) / F32(traced * morsel.thirst() * 5)
    expect -0.001 < strength_at(all[id].place) - strength < 0.011
  }
}

test "the pattern has strong and weak spots, reaches all of the plate, and is weak in the center" {
  strengths = plate.spots.map(spot => strength_at(plate.place_of(spot)))
  expect strengths.all(it => 0.2 <= it <= 2)
  expect strengths.count(it => it > 1.2) > 50 and strengths.count(it => it < 0.4) > 50
  expect strength_at(vec2(0, 0)) < 0.4
}
