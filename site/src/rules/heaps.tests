// Small heaps of food for tests to generate, and plain answers about their shape. The answers go by
// distances on the plate, and not by how the rules number its spots.
import shading { Vec2, direction, vec2 }
import ./food { Food }
import ./meal { Meal }
import ./pile { Pile }
import ./plate { Spot }

// There are few places, so that the scraps often touch and stack.
pub type Offset = Int where -1 <= it <= 1

// A scrap of any food is frozen with no warmth, and boiling with 15.
pub type Warmth = Int where 0 <= it <= 15

// What one morsel of a heap is made from.
pub data Scrap { column: Offset, row: Offset, food: Food, warmth: Warmth }
pub data Heap { first: Scrap, others: List<Scrap>, is_at_rim: Bool }

pub fn Heap.plate_up(self) -> (Meal, Pile) {
  var scraps = List<Scrap>(), stacks = Pile.empty()
  for scrap in [@first] + @others {
    middle = vec2(if @is_at_rim { 15 } else { 0 }, 0)
    place = middle + vec2(F32(scrap.column), 0) + sides[1] * F32(scrap.row)
    spot = plate.spot_at(place) else plate.spot_at(middle) else panic("it's off the plate")
    if not stacks.has_room(spot) { continue }
    stacks.add(spot)
    scraps.push(scrap)
  }

  var dinner = Meal.frozen(scraps.map(it => it.food))
  for id, scrap in scraps { dinner.absorb(id, scrap.warmth * 10_000) }
  (dinner, stacks)
}

// The six ways across a honeycomb.
pub const sides: List<Vec2> = List.filled_by(6, k => direction(F32(k) * 1.0471976))

pub data Position { place: Vec2, layer: Int }

// Where each morsel is, listed by its id.
pub fn positions(stacks: Pile) -> List<Position> {
  var found = List.filled(stacks.size, Position { place: Vec2.zero(), layer: 0 })
  for spot in plate.spots {
    for layer, id in stacks.stacks[spot] {
      found[id] = Position { place: plate.place_of(spot), layer }
    }
  }

  found
}

// The morsel at a place and a height, if there is one.
pub fn morsel_at(all: [Position], place: Vec2, layer: Int) -> Int? {
  all.find_where(it => it.layer == layer and (it.place - place).length() < 0.1)
}

// The middle of all the food.
pub fn center_of(stacks: Pile) -> Vec2 {
  var total = Vec2.zero()
  for position in positions(stacks) { total += position.place }
  total / F32(stacks.size)
}
