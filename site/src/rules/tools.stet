// The things that a cook can do to the food. They only ever move morsels about, through the Pile.
import math { tau }
import shading { Vec2, direction, random }
import ./meal { Meal }
import ./pile { Pile }
import ./plate { Spot }

// `reach` is the radius that a tool works in, and `pace` is the share of the stacks there that it
// moves in each step.
pub table Tool | label: Str | reach: F32 | pace: F32 {
  spread       | "Spread"   | 4.0        | 0.5
  dig          | "Dig"      | 2.8        | 0.3
  stir         | "Stir"     | 4.5        | 0.3
  heap         | "Heap"     | 6.0        | 0.12
}

// Ice is stiff, so it moves at this fraction of a tool's pace.
const stiffness_of_ice: F32 = 0.45

// One step's use of a tool. `at` is a place on the plate, and `sweep` is how far the tool has just
// moved. Each stroke needs a `seed` of its own.
pub data Stroke { tool: Tool, at: Vec2, sweep: Vec2 = Vec2.zero(), seed: Int }

pub fn Stroke.apply(self, edit pile: Pile, meal: Meal) {
  claim pile.size == old pile.size

  for spot in plate.spots_near(@at, @tool.reach) {
    top = meal.morsels[pile.stacks[spot].last() else continue]
    if @dice(spot, 0) > @tool.pace * (if top.has_ice() { stiffness_of_ice } else { 1 }) { continue }
    match @tool {
      :spread => @spread(edit pile, spot)
      :dig => @dig(edit pile, spot)
      :stir => @stir(edit pile, spot)
      :heap => @heap(edit pile, spot)
    }
  }
}

// A number from 0 to 1, which is different for each stroke, spot and roll.
fn Stroke.dice(self, spot: Spot, roll: Int) -> F32 {
  random((@seed *% plate.spot_count +% spot) *% 4 +% roll)
}

fn Stroke.scatter(self, spot: Spot, distance: F32) -> Vec2 {
  direction(@dice(spot, 1) * tau) * (distance * @dice(spot, 2).sqrt())
}

// Food goes to lower ground, and mostly the way that the tool is moving.
fn Stroke.spread(self, edit pile: Pile, from: Spot) {
  push = @sweep / max(@sweep.length(), 0.1) * 2.5
  to = plate.spot_at(plate.place_of(from) + push + @scatter(from, 4)) else return
  if pile.height(to) < pile.height(from) - 1 { pile.shift_top(from, to) }
}

// Food is thrown clear of the hole, onto the first stack that has room.
fn Stroke.dig(self, edit pile: Pile, from: Spot) {
  outward = (plate.place_of(from) - @at + @scatter(from, 1)).normalize_or_zero()
  for further in 0..6 {
    distance = @tool.reach + 0.8 + @dice(from, 3) * 4 + F32(further)
    to = plate.spot_at(@at + outward * distance) else return
    if pile.has_room(to) {
      pile.shift_top(from, to)
      return
    }
  }
}

// The food is turned over as it's carried around, and the heap keeps its shape.
fn Stroke.stir(self, edit pile: Pile, from: Spot) {
  around = (plate.place_of(from) - @at).rotate(direction(0.9))
  to = plate.spot_at(@at + around + @scatter(from, 3)) else return
  pile.trade(from, to)
}

// Food is drawn toward the tool, and so follows it across the plate.
fn Stroke.heap(self, edit pile: Pile, from: Spot) {
  to = plate.spot_at(plate.place_of(from).mix(@at, 0.4) + @scatter(from, 1)) else return
  if pile.height(to) <= pile.height(from) + 3 { pile.shift_top(from, to) }
}
