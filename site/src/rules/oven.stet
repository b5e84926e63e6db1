// The oven, which turns the plate and pulses the power.
import math { tau }
import shading { Vec2, direction }
import ./creep
import ./dishes { Dish }
import ./lid
import ./meal { Meal }
import ./pile { Pile }
import ./tools { Stroke }
import ./waves

// The plate turns a little at every step, and heat moves once in each tick.
pub const steps_per_second = 10
const steps_per_tick = 5
const steps_per_turn = 72 * steps_per_second
const steps_per_pulse = 20 * steps_per_second

const watts = 800
const millijoules_per_tick = watts * 1000 * steps_per_tick / steps_per_second

// As in a real oven, the lower settings are full power for a part of each pulse.
pub table Power | label: Str | percent: Int {
  rest          | "Rest"     | 0
  defrost       | "Defrost"  | 30
  pulse         | "Pulse"    | 60
  full          | "Full"     | 100
}

// `supplied` is the millijoules that the oven has sent out, and `let_out` is those of steam that
// lifting the lid has let go. `is_venting` says whether any left by the vent in the last tick.
pub type Oven {
  pub readonly meal: Meal,
  pub readonly pile: Pile,
  pub power: Power = :rest,
  pub is_door_open: Bool = false,
  pub has_turntable: Bool = true,
  pub readonly steps: Int = 0,
  pub readonly supplied: Int = 0,
  pub readonly let_out: Int = 0,
  pub readonly is_venting: Bool = false,
  steps_turned: Int = 0,
}
  // The food never absorbs more than the oven has sent out.
  claim @meal.absorbed <= @supplied
  // The morsels on the plate are the same ones whose heat is counted.
  claim @pile.size == @meal.morsels.size
  claim @steps >= 0
  // The lid never holds more than 40 kJ from one step to the next.
  claim @meal.under_lid <= 40_000_000

pub fn Oven.new(dish: Dish) -> Oven {
  claim result.steps == 0 and result.supplied == 0 and result.meal.absorbed == 0

  (meal, pile) = dish.plate_up()
  Oven { meal, pile }
}

// The food may have been arranged, but it's at −18 °C with all its water, and the clock, the plate
// and the ledger haven't moved.
pub spec fn Oven.is_fresh(self) -> Bool {
  (@steps == 0 and @steps_turned == 0 and @supplied == 0)
    and (@meal.absorbed == 0 and @meal.lost_to_air == 0 and @meal.lost_to_steam == 0)
    and (@meal.under_lid == 0 and @let_out == 0 and not @is_venting)
    and every it in @meal.morsels {
      it.heat == 0 and it.temperature() == -180 and it.steamed == 0
    }
}

pub fn Oven.seconds(self) -> Int { @steps / steps_per_second }

pub fn Oven.is_running(self) -> Bool {
  claim result == (@power.percent > 0 and not @is_door_open)

  @power != :rest and not @is_door_open
}

pub fn Oven.is_heating(self) -> Bool {
  @is_running() and @steps % steps_per_pulse * 100 < @power.percent * steps_per_pulse
}

// How far the plate has turned, as a unit vector.
pub fn Oven.turn(self) -> Vec2 {
  direction(F32(@steps_turned % steps_per_turn) / F32(steps_per_turn) * tau)
}

pub fn Oven.set_covered(edit self, is_covered: Bool) {
  if not is_covered {
    @let_out += @meal.under_lid
    @is_venting = false
  }

  @meal.set_covered(is_covered)
}

pub fn Oven.work(edit self, stroke: Stroke) {
  proved require @is_door_open and not @meal.is_covered

  // Moving food about neither makes heat nor loses any.
  claim identical(@meal, old @meal)

  stroke.apply(edit @pile, @meal)
}

pub fn Oven.step(edit self) {
  // Nothing is absorbed during a rest, or while the door is open.
  claim if old @is_door_open or old @power == :rest { @meal.absorbed == old @meal.absorbed }

  // Every half second it sends out 400 joules, which is 800 watts, if the power is on for that part
  // of the 20-second pulse.
  spec is_tick = old @steps % 5 == 0
  spec is_on = not old @is_door_open and old @steps % 200 < 2 * old @power.percent
  claim @supplied == old @supplied + (if is_tick and is_on { 400_000 } else { 0 })

  // What the walls took earlier isn't owed to the food, so it absorbs nothing between pulses.
  claim @meal.absorbed - old @meal.absorbed <= @supplied - old @supplied

  // Whatever the door and the power are doing, the clock runs, heat creeps and thawed food slumps.
  claim @steps == old @steps + 1
  claim creep.spread_heat.calls.size == (if is_tick { 1 } else { 0 })
  claim creep.slump.calls.size == (if is_tick { 1 } else { 0 })

  // Held steam drips back and vents every half second, even in a rest, between the waves and the
  // creep.
  claim Meal.condense.calls.size <= (if is_tick and @meal.is_covered { 1 } else { 0 })
  claim if is_tick and old @meal.under_lid > 0 { Meal.condense called }
  claim Meal.vent.calls.size == Meal.condense.calls.size
  claim before absorb_all { Meal.condense never called }
  claim before Meal.condense { Meal.vent never called }
  claim before Meal.vent { creep.spread_heat never called }

  // The plate turns between pulses too, and stops for a rest, the door or its own switch.
  spec turns = old @has_turntable and old @power != :rest and not old @is_door_open
  claim @steps_turned == old @steps_turned + (if turns { 1 } else { 0 })

  // It never works its own controls.
  claim @power == old @power and @is_door_open == old @is_door_open
  claim @has_turntable == old @has_turntable and @meal.is_covered == old @meal.is_covered

  if @is_running() and @has_turntable { @steps_turned += 1 }
  if @steps % steps_per_tick == 0 { @tick() }
  @steps += 1
}

fn Oven.tick(edit self) {
  if @is_heating() {
    shares = waves.share_out(millijoules_per_tick, waves.appetites(@meal, @pile, @turn()))
    absorb_all(edit @meal, shares)
    @supplied += millijoules_per_tick
  }

  if @meal.under_lid > 0 {
    @meal.condense(creep.surface_of(@pile))
    @is_venting = @meal.under_lid > lid.capacity
    @meal.vent()
  }

  creep.spread_heat(edit @meal, @pile)
  creep.slump(edit @pile, @meal, @steps / steps_per_tick)
}

fn absorb_all(edit meal: Meal, shares: [Int]) {
  claim meal.absorbed == old meal.absorbed + shares.sum()
  claim meal.morsels.size == old meal.morsels.size and meal.under_lid >= old meal.under_lid

  for id, share in shares { meal.absorb(id, share) }
}
