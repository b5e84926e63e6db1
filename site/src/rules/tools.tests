import shading { vec2 }
import ./dishes { Dish }

fn height_at(pile: Pile, x: F32, y: F32) -> Int {
  pile.height(plate.spot_at(vec2(x, y)) else panic("it's off the plate"))
}

fn covered_spots(pile: Pile) -> Int { plate.spots.count(spot => pile.height(spot) > 0) }

// The frozen lasagne, after a tool has been held at a place for two seconds.
fn lasagne_after(tool: Tool, at: Vec2) -> Pile {
  var (meal, pile) = Dish.lasagne.plate_up()
  for seed in 0..120 { Stroke { tool, at, seed }.apply(edit pile, meal) }
  pile
}

test "digging makes a hole down to the plate, with a bank around it" {
  pile = lasagne_after(:dig, vec2(0, 0))
  expect height_at(pile, 0, 0) == 0 and height_at(pile, 2, 0) == 0
  expect height_at(pile, 5, 0) > 7
}

test "spreading lowers the edge of a block, and covers more of the plate" {
  (_, before) = Dish.lasagne.plate_up()
  pile = lasagne_after(:spread, vec2(8, 0))
  expect height_at(pile, 8, 0) < 5 and covered_spots(pile) > covered_spots(before) + 20
  expect height_at(pile, -8, 0) == 7
}

test "stirring brings buried food to the top, and keeps every stack's height" {
  (meal, before) = Dish.lasagne.plate_up()
  pile = lasagne_after(:stir, vec2(0, 0))
  tops = plate.spots_near(vec2(0, 0), 4).filter_map(spot => pile.stacks[spot].last())
  expect tops.count(id => meal.morsels[id].food == :pasta) > tops.size / 4
  expect plate.spots.all(spot => pile.height(spot) == before.height(spot))
}

test "heaping piles food up under the tool" {
  pile = lasagne_after(:heap, vec2(0, 0))
  expect height_at(pile, 0, 0) == 10
}

test "no strokes, on the plate or off it, lose any food" (strokes: List<(Tool, i8, i8)>) {
  var (meal, pile) = Dish.curry.plate_up()
  for seed, (tool, x, y) in strokes {
    at = vec2(F32(x), F32(y)) / 5
    Stroke { tool, at, sweep: at, seed }.apply(edit pile, meal)
  }

  ids = plate.spots.flat_map(spot => pile.stacks[spot]).sorted()
  expect ids.size == meal.morsels.size and every id in 0..ids.size { ids[id] == id }
}
