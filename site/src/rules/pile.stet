// Where the morsels are. Each spot on the plate has a stack of them, listed from the bottom up.
import ./meal { MorselId }
import ./plate { Spot }

pub const tallest = 10

pub type Pile { pub readonly stacks: List<List<MorselId>>, pub readonly size: Size }
  where stacks.size == plate.spot_count
  // No food is ever lost or doubled: each morsel is in exactly one place.
  claim every id: Int {
    @stacks.sum(stack => copies(stack, id)) == (if 0 <= id < @size { 1 } else { 0 })
  }
  // No food is ever off the plate, or stacked too high.
  claim every spot in 0..plate.spot_count {
    @stacks[spot].size <= (if plate.holds_food(spot) { tallest } else { 0 })
  }

spec fn copies(stack: [MorselId], id: Int) -> Int { stack.count(other => other == id) }

pub fn Pile.empty() -> Pile { Pile { stacks: List.filled(plate.spot_count, []), size: 0 } }

pub fn Pile.height(self, spot: Spot) -> Int { @stacks[spot].size }

pub fn Pile.has_room(self, spot: Spot) -> Bool {
  plate.holds_food(spot) and @height(spot) < tallest
}

// Puts the next morsel of the meal on top of a stack.
pub fn Pile.add(edit self, spot: Spot) {
  require @has_room(spot)
  claim @size == old @size + 1 and @stacks[spot] == old @stacks[spot] + [old @size]

  @stacks[spot].push(@size)
  @size += 1
}

// Moves the top morsel of one stack onto another. Nothing happens if there's no such morsel, or no
// room for it.
pub fn Pile.shift_top(edit self, from: Spot, to: Spot) {
  spec can_move = from != to and old @height(from) > 0 and old @has_room(to)
  claim @size == old @size
  claim if can_move {
    @stacks[to] == old @stacks[to] + [(old @stacks)[from][old @height(from) - 1]]
  } else {
    identical(self, old self)
  }

  if from == to or not @has_room(to) { return }
  id = @stacks[from].pop() else return
  @stacks[to].push(id)
}

// Two stacks each give their bottom morsel to the top of the other. Neither gets any taller, so
// this needs no room. Nothing happens unless both have food.
pub fn Pile.trade(edit self, first: Spot, second: Spot) {
  spec first_was = (old @stacks)[first]
  spec second_was = (old @stacks)[second]
  claim @size == old @size
  claim if first != second and first_was.size > 0 and second_was.size > 0 {
    @stacks[first] == first_was[1..] + [second_was[0]]
      and @stacks[second] == second_was[1..] + [first_was[0]]
  } else {
    identical(self, old self)
  }

  if first == second or @height(first) == 0 or @height(second) == 0 { return }
  from_first = @stacks[first].remove(0)
  from_second = @stacks[second].remove(0)
  @stacks[first].push(from_second)
  @stacks[second].push(from_first)
}
