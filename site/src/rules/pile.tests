import shading { vec2 }

const center: Spot = plate.spot_at(vec2(0, 0)) else 0

fn tower(height: Int) -> Pile {
  var pile = Pile.empty()
  for _ in 0..height { pile.add(center) }
  pile
}

test "the morsels above one that's pulled out drop down" {
  var pile = tower(3)
  pile.add(center + 1)
  pile.trade(center, center + 1)
  expect pile.stacks[center] == [1, 2, 3] and pile.stacks[center + 1] == [0]
}

test "food can't be pushed off the plate, or onto a full stack" {
  var pile = tower(tallest)
  pile.add(center + 1)
  before = copy pile
  pile.shift_top(center, 0)
  pile.shift_top(center + 1, center)
  pile.shift_top(center + 2, center + 1)
  expect pile == before
}
