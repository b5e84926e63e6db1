import shading { vec2 }
import ./dishes { Dish }
import ./food { Food }
import ./heaps { Heap, center_of }
import ./samples { height_at }

fn covered_spots(pile: Pile) -> Int { plate.spots.count(spot => pile.height(spot) > 0) }

// The frozen lasagne, after a tool has been held at a place for two seconds.
fn lasagne_after(tool: Tool, at: Vec2) -> Pile {
  var (meal, pile) = Dish.lasagne.plate_up()
  for seed in 0..120 { Stroke { tool, at, seed }.apply(edit pile, meal) }
  pile
}

test "digging makes a hole down to the plate, with a bank around it" {
  pile = lasagne_after(:dig, vec2(0, 0))
  expect height_at(pile, 0, 0) == 0 and height_at(pile, 2, 0) == 0
  expect height_at(pile, 5, 0) > 7
}

test "spreading lowers the edge of a block, and covers more of the plate" {
  (_, before) = Dish.lasagne.plate_up()
  pile = lasagne_after(:spread, vec2(8, 0))
  expect height_at(pile, 8, 0) < 5 and covered_spots(pile) > covered_spots(before) + 20
  expect height_at(pile, -8, 0) == 7
}

test "stirring brings buried food to the top, and keeps every stack's height" {
  (meal, before) = Dish.lasagne.plate_up()
  pile = lasagne_after(:stir, vec2(0, 0))
  tops = plate.spots_near(vec2(0, 0), 4).filter_map(spot => pile.stacks[spot].last())
  expect tops.count(id => meal.morsels[id].food == :pasta) > tops.size / 4
  expect plate.spots.all(spot => pile.height(spot) == before.height(spot))
}

test "heaping piles food up under the tool" {
  pile = lasagne_after(:heap, vec2(0, 0))
  expect height_at(pile, 0, 0) == 10
}

test "no strokes, on the plate or off it, lose any food" (strokes: List<(Tool, i8, i8)>) {
  var (meal, pile) = Dish.curry.plate_up()
  for seed, (tool, x, y) in strokes {
    at = vec2(F32(x), F32(y)) / 5
    Stroke { tool, at, sweep: at, seed }.apply(edit pile, meal)
  }

  ids = plate.spots.flat_map(spot => pile.stacks[spot]).sorted()
  expect ids.size == meal.morsels.size and every id in 0..ids.size { ids[id] == id }
}

// A flat block of pasta, four high and four across from its center. 60,000 mJ thaws a morsel.
fn block(heat: Int) -> (Meal, Pile) {
  var pile = Pile.empty()
  for spot in plate.spots_near(vec2(0, 0), 4.1) {
    for _ in 0..4 { pile.add(spot) }
  }

  var meal = Meal.frozen(List.filled(pile.size, Food.pasta))
  for id in 0..pile.size { meal.absorb(id, heat) }
  (meal, pile)
}

test "spreading pushes the food the way that the tool is moving, however fast it moves" {
  for way in heaps.sides {
    for speed in [F32(0.1), 3] {
      var (meal, pile) = block(60_000)
      for seed in 0..20 {
        Stroke { tool: :spread, at: vec2(0, 0), sweep: way * speed, seed }.apply(edit pile, meal)
      }

      moved = center_of(pile)
      expect moved.length() > 1 and moved.normalize_or_zero().dot(way) > 0.9
    }
  }
}

test "heaping draws the food toward the tool" {
  for way in heaps.sides {
    var (meal, pile) = block(60_000)
    for seed in 0..120 {
      Stroke { tool: :heap, at: way * 5, seed }.apply(edit pile, meal)
    }

    moved = center_of(pile)
    expect moved.length() > 1 and moved.normalize_or_zero().dot(way) > 0.9
  }
}

// How many morsels change places in 200 strokes, each of which is on a new block.
fn morsels_moved(tool: Tool, heat: Int) -> Int {
  (meal, whole) = block(heat)
  var moved = 0
  for seed in 0..200 {
    var pile = copy whole
    Stroke { tool, at: vec2(0, 0), seed }.apply(edit pile, meal)
    moved += plate.spots.sum(spot => pile.stacks[spot].count(id => not whole.stacks[spot].has(id)))
  }

  moved
}

// Pasta has thawed at 48,616 mJ, so the second block has all but a trace of its ice melted.
test "every tool moves ice about half as fast as thawed food" {
  for tool in Tool.all {
    (frozen, melting, thawed) =
      (morsels_moved(tool, 0), morsels_moved(tool, 48_615), morsels_moved(tool, 48_616))
    expect frozen == melting and thawed * 40 < frozen * 100 < thawed * 60
  }
}

// Stirring needs food to trade with, which it seldom finds from the edge, so it takes many strokes.
test "each tool moves the nearest food only once that's within its reach" {
  (meal, whole) = block(60_000)
  for tool in Tool.all {
    for (beyond, is_moved) in [(F32(0.1), false), (F32(-0.1), true)] {
      var pile = copy whole
      at = vec2(4 + tool.reach + beyond, 0)
      for seed in 0..1000 { Stroke { tool, at, seed }.apply(edit pile, meal) }
      expect (pile != whole) == is_moved
    }
  }
}

test "stirring any heap keeps its shape" (shape: Heap, seed: u16) {
  (meal, whole) = shape.plate_up()
  var pile = copy whole
  for k in 0..60 {
    Stroke { tool: :stir, at: center_of(whole), seed: Int(seed) + k }.apply(edit pile, meal)
  }

  expect plate.spots.all(spot => pile.height(spot) == whole.height(spot))
}

// The fork is over the inner part of a cake, whose outer part is as wide as it can carry food.
test "stirring moves every morsel under the fork, however high the food is there and around it" {
  (inner, outer) = (each(1..=10), each(1..=10))
  var pile = Pile.empty()
  for spot in plate.spots_near(vec2(0, 0), 8) {
    height = if plate.place_of(spot).length() < 3 { inner } else { outer }
    for _ in 0..height { pile.add(spot) }
  }

  (meal, whole) = (Meal.frozen(List.filled(pile.size, Food.pasta)), copy pile)
  var unmoved = plate.spots_near(vec2(0, 0), 4).flat_map(it => whole.stacks[it].map(id => (it, id)))
  for seed in 0..300 {
    if unmoved.is_empty() { break }
    Stroke { tool: :stir, at: vec2(0, 0), seed }.apply(edit pile, meal)
    unmoved.retain(((spot, id)) => pile.stacks[spot].has(id))
  }

  expect unmoved.size == 0
  expect plate.spots.all(spot => pile.height(spot) == whole.height(spot))
}

// Each trade takes one morsel forward and the other back, by about 50° around the fork.
test "stirring carries food around the fork, as much one way as the other" {
  (meal, whole) = block(60_000)
  before = heaps.positions(whole)
  var turns = List<F32>()
  for seed in 0..200 {
    var pile = copy whole
    Stroke { tool: :stir, at: vec2(0, 0), seed }.apply(edit pile, meal)
    for id, after in heaps.positions(pile) {
      (from, to) = (before[id].place, after.place)
      if from == to or from.length() < 3 or to.length() < 3 { continue }
      turn = to.rotate(from * vec2(1, -1))
      turns.push(turn.y.atan2(turn.x))
    }
  }

  count = F32(turns.size)
  expect 0.75 < turns.sum(it => it.abs()) / count < 1.05 and turns.sum().abs() / count < 0.05
}

test "spreading any heap only moves its food downhill" (shape: Heap, seed: u16) {
  var (meal, pile) = shape.plate_up()
  at = center_of(pile)
  for k in 0..30 {
    before = copy pile
    Stroke { tool: :spread, at, seed: Int(seed) + k }.apply(edit pile, meal)
    expect pile == before or unevenness(pile) < unevenness(before)
  }
}

// This falls just when a morsel goes to somewhere lower than it was.
fn unevenness(pile: Pile) -> Int { plate.spots.sum(spot => pile.height(spot).pow(2)) }
