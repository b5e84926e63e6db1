import ./heaps { Heap }
import ./samples { peas }

// The millijoules in a pea, on each side of 70 °C and of drying out.
const cold = 109_639
const hot = 109_640
const nearly_dried = 166_799
const dried = 166_800

test "a stack is dried when it's hot all through, and at least half of it has dried out" {
  dinner = peas([cold, hot, hot, nearly_dried, dried, dried])
  expect is_dried_stack(dinner, [4]) and not is_dried_stack(dinner, [3])
  expect is_dried_stack(dinner, [1, 4]) and not is_dried_stack(dinner, [1, 2, 4])
  expect is_dried_stack(dinner, [4, 5, 1]) and not is_dried_stack(dinner, [4, 5, 0])
}

test "a dried morsel that has gone cold is shown as cold" {
  var dinner = peas([dried])
  while dinner.morsels[0].temperature() >= 700 {
    expect is_dried_stack(dinner, [0])
    dinner.air(0, 8)
  }

  expect not is_dried_stack(dinner, [0])
}

test "the coldest bite is the one that's left by narrowing all of them down" (heap: Heap) {
  (dinner, stacks) = heap.plate_up()
  all = heaps.positions(stacks)
  var left = List.filled_by(all.size, id => id)
  keep_least(edit left, id => dinner.morsels[id].temperature())
  keep_least(edit left, id => dinner.morsels[id].thaw())
  keep_least(edit left, id => -all.count(it => it.place == all[id].place))
  keep_least(edit left, id => (all[id].place.length_squared() + 0.5).to_int_clamped())
  expect left.has(coldest_bite(dinner, stacks).id)
}

fn keep_least(edit ids: List<Int>, figure_of: fn(Int) -> Int) {
  least = ids.map(figure_of).min()
  ids.retain(id => figure_of(id) == least)
}
