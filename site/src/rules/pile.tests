import ./samples { center, pile_on }

test "the morsels above one that's pulled out drop down" {
  var pile = pile_on([center; 3])
  pile.add(center + 1)
  pile.trade(center, center + 1)
  expect pile.stacks[center] == [1, 2, 3] and pile.stacks[center + 1] == [0]
}

test "food can't be pushed off the plate, or onto a full stack" {
  var pile = pile_on([center; tallest])
  pile.add(center + 1)
  before = copy pile
  pile.shift_top(center, 0)
  pile.shift_top(center + 1, center)
  pile.shift_top(center + 2, center + 1)
  expect pile == before
}
