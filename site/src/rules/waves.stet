// The microwaves: their fixed pattern in the oven, and how they fade on their way into the food.
import shading { Vec2, cos, sin }
import ./meal { Meal }
import ./morsel { Morsel }
import ./pile { Pile }
import ./plate

// The strength of the standing waves at a place in the oven, from about 0.2 to 1.8. The center of
// the turntable is in a weak spot, and turning can't carry it out.
pub fn strength_at(place: Vec2) -> F32 {
  first = sin(place.x * 0.27 + 0.35) * cos(place.y * 0.21 - 0.2)
  second = cos(place.x * 0.13 + 0.9) * sin(place.y * 0.33 - 0.25)
  0.2 + first * first * 1.1 + second * second * 0.7
}

// The strength of a beam that hasn't been through any food.
const full_beam = 1000

// What's left of a beam after it has passed through a morsel. Ice is nearly clear to it.
fn fade(beam: Int, morsel: Morsel) -> Int {
  require beam >= 0

  // Each morsel shields whatever is behind it, and thawed food takes at least a fifth of the beam.
  claim 0 <= result <= beam and (beam == 0 or result < beam)
  claim if not morsel.has_ice() { result * 5 <= beam * 4 }

  beam * (900 - morsel.thirst() * 3) / 1000
}

// How much of the waves gets through to each morsel, listed by its id. They come in from above and
// from all six sides, so a corner gets far more than a buried morsel does.
pub fn exposures(meal: Meal, pile: Pile) -> List<Int> {
  var totals = List.filled(pile.size, 0)
  for spot in plate.spots {
    var beam = full_beam * 2
    for id in reverse pile.stacks[spot] {
      totals[id] += beam
      beam = fade(beam, meal.morsels[id])
    }
  }

  for offset in plate.side_offsets { shine_from_side(edit totals, meal, pile, offset) }
  totals
}

// The oven's walls throw the waves about, so a beam is at full strength again after any gap. That's
// what makes a hole worth digging.
fn shine_from_side(edit totals: List<Int>, meal: Meal, pile: Pile, offset: Int) {
  var leaving = List.filled(pile.size, 0)
  for k in 0..plate.spots.size {
    // Each spot has to come after the neighbor that the beam reaches first.
    spot = plate.spots[if offset < 0 { k } else { plate.spots.size - 1 - k }]
    shield = pile.stacks[spot + offset]
    for layer, id in pile.stacks[spot] {
      beam = if layer < shield.size { leaving[shield[layer]] } else { full_beam }
      totals[id] += beam
      leaving[id] = fade(beam, meal.morsels[id])
    }
  }
}

// The oven's walls compete with the food for the power, as a few hundred morsels would.
const wall_appetite = 20_000_000

// Divides some energy among the morsels, in proportion to their appetites. So what a thawed spot
// gains, the ice loses.
pub fn share_out(energy: Size, appetites: [Size]) -> List<Int> {
  claim result.size == appetites.size and (every share in result { share >= 0 })

  // The food never absorbs more than the oven gave.
  claim result.sum() <= energy

  // Each share is in proportion to its appetite, to within a millijoule.
  claim every at, share in result {
    share == energy * appetites[at] / (appetites.sum() + wall_appetite)
  }

  total = appetites.sum() + wall_appetite
  var shares = List<Int>()
  for at, appetite in appetites {
    invariant shares.sum() * total <= energy * appetites[..at].sum()

    shares.push(energy * appetite / total)
  }

  shares
}

// How hungry each morsel is for power, with the plate turned by this much: a unit vector.
pub fn appetites(meal: Meal, pile: Pile, turn: Vec2) -> List<Size> {
  reaching = exposures(meal, pile)
  var found = List.filled(pile.size, Size(0))
  for spot in plate.spots {
    if pile.height(spot) == 0 { continue }
    percent = (strength_at(plate.place_of(spot).rotate(turn)) * 100).to_int_clamped(0, 200)
    for id in pile.stacks[spot] {
      found[id] = reaching[id] * meal.morsels[id].thirst() * percent / 20
    }
  }

  found
}
