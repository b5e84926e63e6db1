import ./samples { center }

test "each dish is a frozen plateful of 250 to 450 grams" {
  for dish in Dish.all {
    (dinner, stacks) = dish.plate_up()
    expect 1250 <= dinner.morsels.size <= 2250
    expect stacks.size == dinner.morsels.size
    expect dinner.morsels.all(it => it.temperature() == -180)
  }
}

test "the lasagne is stacked in layers" {
  (dinner, stacks) = Dish.lasagne.plate_up()
  foods = stacks.stacks[center].map(id => dinner.morsels[id].food)
  expect foods[..4] == [:pasta, :ragu, :pasta, :ragu]
}

test "the next dish is the one after it in the menu, and the last leads to the first" {
  expect Dish.all.map(it => it.next()) == [:curry, :stew, :macaroni, :sausages, :lasagne]
}
