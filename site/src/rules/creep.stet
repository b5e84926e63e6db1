// What goes on in the food whether or not the power is on: heat creeps, and thawed food slumps.
import shading { random }
import ./meal { Meal }
import ./pile { Pile }
import ./plate { Spot }

// For one tick, each morsel trades heat with those that it touches, and loses some to the air.
pub fn spread_heat(edit meal: Meal, pile: Pile) {
  claim meal.absorbed == old meal.absorbed and meal.morsels.size == old meal.morsels.size

  for spot in plate.spots {
    stack = pile.stacks[spot]
    for layer, id in stack {
      if layer + 1 < stack.size { meal.conduct(id, stack[layer + 1]) }

      // Only one of each pair does the trade, so that it's done once.
      for side in 3..6 {
        beside = pile.stacks[spot + plate.side_offsets[side]]
        if layer < beside.size { meal.conduct(id, beside[layer]) }
      }

      faces = open_faces(pile, spot, layer)
      if faces > 0 { meal.air(id, faces) }
    }
  }
}

// A morsel has six sides, and its top counts as two.
fn open_faces(pile: Pile, spot: Spot, layer: Int) -> Int {
  var faces = if layer + 1 < pile.height(spot) { 0 } else { 2 }
  for offset in plate.side_offsets {
    if layer >= pile.height(spot + offset) { faces += 1 }
  }

  faces
}

// Each morsel's open faces, listed by its id.
pub fn surface_of(pile: Pile) -> List<Int> {
  var faces = List.filled(pile.size, 0)
  for spot in plate.spots {
    for layer, id in pile.stacks[spot] { faces[id] = open_faces(pile, spot, layer) }
  }

  faces
}

// The chance in each tick that a morsel slides, if it's loose.
const slide_chance: F32 = 0.12

// Thawed morsels slide off steps that are too steep for them. Frozen ones hold any shape.
pub fn slump(edit pile: Pile, meal: Meal, tick: Int) {
  claim pile.size == old pile.size

  // A frozen dinner keeps the shape that it was given.
  claim if every it in meal.morsels { it.has_ice() } { identical(pile, old pile) }

  for spot in plate.spots {
    top = meal.morsels[pile.stacks[spot].last() else continue]
    if top.has_ice() or random(tick *% plate.spot_count +% spot) > slide_chance { continue }
    lowest = lowest_beside(pile, spot, tick)
    if pile.height(spot) - pile.height(lowest) > top.food.steepness { pile.shift_top(spot, lowest) }
  }
}

// Each tick looks at a different side first, so that ties don't all go the same way.
fn lowest_beside(pile: Pile, spot: Spot, tick: Int) -> Spot {
  var lowest = spot
  for side in 0..6 {
    beside = spot + plate.side_offsets[(side + tick).floor_mod(6)]
    if plate.holds_food(beside) and pile.height(beside) < pile.height(lowest) { lowest = beside }
  }

  lowest
}
