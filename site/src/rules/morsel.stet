// A morsel is one cell of the meal. It stores only heat, and its temperature follows from that.
import ./food { Food }

// Temperatures are in tenths of a degree Celsius.
pub const freezer = -180
pub const melting_point = 0
pub const boiling_point = 1000

pub type Temperature = Int where freezer <= it <= boiling_point

// The millijoules that warm any frozen morsel by a tenth of a degree.
const ice_capacity = 40

// The heat that brings a morsel from the freezer to the melting point.
const heat_to_melting_point = (melting_point - freezer) * ice_capacity

// Ice soaks up microwaves this weakly, on the scale of a food's `thirst`.
const ice_thirst = 12

// `heat` is the millijoules that it holds beyond what it had in the freezer, and `steamed` is the
// millijoules of steam that it lacks the water of. `held` is the part of that which is still under
// the lid.
pub type Morsel {
  pub readonly food: Food,
  pub readonly heat: Int,
  pub readonly steamed: Int,
  pub readonly held: Int = 0,
}
  claim 0 <= @heat <= heat_when_boiling(@food)
  // It can't give off more steam than it had water.
  claim 0 <= @held <= @steamed <= @food.drying_heat()

pub fn Morsel.frozen(food: Food) -> Morsel { Morsel { food, heat: 0, steamed: 0 } }

fn heat_when_thawed(food: Food) -> Int { heat_to_melting_point + food.melting_heat() }

fn heat_when_boiling(food: Food) -> Int { heat_when_thawed(food) + boiling_point * food.capacity() }

pub fn Morsel.temperature(self) -> Temperature {
  // Ice takes its full melting heat before it warms any further. The figures are written out again
  // here, so that a slip in the constants can't change the claim too.
  spec into_melting = @heat - 7200
  spec full_melting_heat = @food.water * 668
  claim (result < 0) == (into_melting < 0)
  claim if 0 <= into_melting <= full_melting_heat { result == 0 }
  claim if result > 0 {
    into_melting >= full_melting_heat + result * @food.capacity()
  }

  claim if into_melting >= full_melting_heat {
    into_melting < full_melting_heat + (result + 1) * @food.capacity()
  }

  if @heat < heat_to_melting_point { return freezer + @heat / ice_capacity }
  max(@heat - heat_when_thawed(@food), 0) / @food.capacity()
}

// The percentage of its ice that has melted.
pub fn Morsel.thaw(self) -> Int {
  claim 0 <= result <= 100

  // Nothing is above the melting point while it still has ice in it.
  claim if @temperature() > melting_point { result == 100 }
  claim if @temperature() < melting_point { result == 0 }

  (@heat - heat_to_melting_point).clamp(0, @food.melting_heat()) * 100 / @food.melting_heat()
}

pub fn Morsel.has_ice(self) -> Bool {
  claim result == (@heat < 7200 + @food.water * 668)

  @heat < heat_when_thawed(@food)
}

// How strongly it soaks up microwaves. This grows as it thaws, which is why a thawed spot runs away
// from the ice around it.
pub fn Morsel.thirst(self) -> Int {
  claim ice_thirst <= result <= 110
  claim if @temperature() < melting_point { result == ice_thirst }
  claim if not @has_ice() { result >= 5 * ice_thirst }

  ice_thirst + (@food.thirst - ice_thirst) * @thaw() / 100
}

// The heat that a morsel was given and couldn't hold.
pub data Overflow { steam: Int, air: Int }

// Heat beyond the boiling point leaves as steam, or passes to the air once the morsel is dry.
pub fn Morsel.warm(edit self, amount: Int, is_covered: Bool = false) -> Overflow {
  require amount >= 0
  claim old @heat + amount == @heat + result.steam + result.air
  claim @food == old @food and @heat >= old @heat and @steamed == old @steamed + result.steam
  claim @held == old @held + (if is_covered { result.steam } else { 0 })
  claim result.steam >= 0 and result.air >= 0
  claim if result.steam + result.air > 0 { @temperature() == boiling_point }
  claim if result.air > 0 { @steamed == @food.water * 4520 }

  kept = min(amount, heat_when_boiling(@food) - @heat)
  steam = min(amount - kept, @food.drying_heat() - @steamed)
  @heat += kept
  @steamed += steam
  if is_covered { @held += steam }
  Overflow { steam, air: amount - kept - steam }
}

pub fn Morsel.cool(edit self, amount: Int) {
  require 0 <= amount <= @heat
  claim identical(self, Morsel { ..old self, heat: old @heat - amount })

  @heat -= amount
}

// A two-hundredth of its held steam turns back into its water. Returns that steam's heat.
pub fn Morsel.condense(edit self) -> Int {
  claim (result - 1) * 200 < old @held <= result * 200
  claim identical(self, Morsel {
    ..old self,
    steamed: old @steamed - result,
    held: old @held - result,
  })

  amount = @held.ceil_div(200)
  @held -= amount
  @steamed -= amount
  amount
}

// The most heat that it can take in one tick from the steam that condenses.
pub fn Morsel.room_for_steam(self, open_faces: Int) -> Size {
  require 0 <= open_faces <= 8

  // That's 5 mJ a face for each degree below 100 °C, and never enough to boil any water away.
  spec to_boil = 7200 + @food.water * 668 + 1000 * @food.capacity() - @heat
  claim result == min(5 * (1000 - @temperature()) * open_faces / 10, to_boil)

  min((boiling_point - @temperature()) * open_faces / 2, heat_when_boiling(@food) - @heat)
}

// Lets all but this much of its held steam escape. That water is gone for good.
pub fn Morsel.keep_held(edit self, amount: Int) {
  require 0 <= amount <= @held
  claim identical(self, Morsel { ..old self, held: amount })

  @held = amount
}
