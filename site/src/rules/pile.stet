// Where the morsels are. Each spot on the plate has a stack of them, listed from the bottom up.
import ./meal { MorselId }
import ./plate { Spot }

pub const tallest = 10

pub type Pile { pub readonly stacks: List<List<MorselId>>, pub readonly size: Size }
  where stacks.size == plate.spot_count
  // No food is ever lost or doubled: each morsel is in exactly one place.
  claim every id: Int {
    @stacks.sum(stack => copies(stack, id)) == (if 0 <= id < @size { 1 } else { 0 })
  }
  // No food is ever off the plate, or stacked too high.
  claim every spot in 0..plate.spot_count {
    @stacks[spot].size <= (if plate.holds_food(spot) { tallest } else { 0 })
  }

spec fn copies(stack: [MorselId], id: Int) -> Int { stack.count(other => other == id) }

pub fn Pile.empty() -> Pile { Pile { stacks: List.filled(plate.spot_count, []), size: 0 } }

pub fn Pile.height(self, spot: Spot) -> Int { @stacks[spot].size }

pub fn Pile.has_room(self, spot: Spot) -> Bool {
  plate.holds_food(spot) and @height(spot) < tallest
}

// Puts the next morsel of the meal on top of a stack.
pub fn Pile.add(edit self, spot: Spot) {
  require @has_room(spot)
  claim @size == old @size + 1 and @stacks[spot] == old @stacks[spot] + [old @size]

  @stacks[spot].push(@size)
  @size += 1
}

// Pulls a morsel out of one stack and puts it on top of another. Nothing happens if there's no such
// morsel, or no room for it.
pub fn Pile.shift(edit self, from: Spot, layer: Int, to: Spot) {
  spec can_move = from != to and 0 <= layer < old @height(from) and old @has_room(to)
  claim @size == old @size
  claim if can_move {
    @stacks[to] == old @stacks[to] + [(old @stacks)[from][layer]]
  } else {
    identical(self, old self)
  }

  if from == to or not (0 <= layer < @height(from)) or not @has_room(to) { return }
  id = @stacks[from].remove(layer)
  @stacks[to].push(id)
}

pub fn Pile.shift_top(edit self, from: Spot, to: Spot) { @shift(from, @height(from) - 1, to) }
