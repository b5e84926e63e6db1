// The figures that the page shows. They're a small copy of the kitchen's, so that the views are
// only redrawn when one of them changes.
import ../rules/dishes { Dish }
import ../rules/kitchen { Kitchen }
import ../rules/morsel { Temperature }
import ../rules/oven { Power }
import ../rules/owner { Owner }
import ../rules/tools { Tool }
import ../rules/verdict { Verdict }
import ./books { Books }

pub table Status | label: Str {
  waiting        | "Choose a power"
  heating        | "Heating"
  pulsed_off     | "Between pulses"
  resting        | "Resting"
  door_open      | "Door open"
  ready          | "Ready"
  served         | "Served"
}

pub data Readout {
  dish: Dish,
  tool: Tool,
  power: Power,
  has_turntable: Bool,
  has_lid: Bool,
  status: Status,
  has_started: Bool,
  seconds: Int,
  coldest: Temperature,
  hottest: Temperature,
  dried_percent: Int,
  is_dried_for_good: Bool,
  books: Books,
  verdict: Verdict?,
  owner: Owner,
}

pub fn Readout.of(kitchen: Kitchen) -> Readout {
  spec meal = kitchen.oven.meal

  // Until it's served, the display says "Ready" exactly when every morsel has reached 70 °C.
  claim (result.status == :ready)
    == (kitchen.verdict is none and every it in meal.morsels { it.temperature() >= 700 })

  // Each figure is true of the meal.
  claim meal.has_lowest(result.coldest) and meal.has_highest(result.hottest)
  claim verdict.is_dried_percent(result.dried_percent, meal) and result.books.are_true_of(meal)
  claim result.seconds == kitchen.oven.steps / 10 and result.dish == kitchen.dish
  claim result.has_started == (kitchen.oven.steps > 0)
  claim result.owner == kitchen.owner

  // A rest is advised exactly when dinner is ready but too dry, the lid's gauge shows some steam,
  // and getting all of that back would be enough.
  claim result.needs_rest()
    == (result.status == :ready
      and verdict.dried_morsels(meal) * 10 > meal.morsels.size
      and kitchen.has_lid
      and meal.under_lid >= 500_000
      and verdict.morsels_dried_for_good(meal) * 10 <= meal.morsels.size)

  // The buttons show how the controls are set.
  claim result.tool == kitchen.tool and result.power == kitchen.oven.power
  claim result.has_turntable == kitchen.oven.has_turntable and result.has_lid == kitchen.has_lid

  // A served dinner's verdict is shown, and agrees with the clock and the par that are beside it.
  claim result.verdict == kitchen.verdict
    and (result.status == :served) == (result.verdict is not none)
  claim if result.verdict is some(served) {
    served.is_true_of(meal, result.seconds, result.dish.par_seconds)
  }

  oven = kitchen.oven
  Readout {
    dish: kitchen.dish,
    tool: kitchen.tool,
    power: oven.power,
    has_turntable: oven.has_turntable,
    has_lid: kitchen.has_lid,
    status: status_of(kitchen),
    has_started: kitchen.has_started(),
    seconds: oven.seconds(),
    coldest: oven.meal.lowest_temperature(),
    hottest: oven.meal.highest_temperature(),
    dried_percent: verdict.dried_percent(oven.meal),
    is_dried_for_good: verdict.is_dried_for_good(oven.meal),
    books: Books.of(oven.meal),
    verdict: kitchen.verdict,
    owner: kitchen.owner,
  }
}

pub fn Readout.needs_rest(self) -> Bool {
  @status == :ready
    and @dried_percent > verdict.most_dried_percent
    and @books.under_lid >= 1
    and not @is_dried_for_good
}

fn status_of(kitchen: Kitchen) -> Status {
  oven = kitchen.oven
  if kitchen.verdict is not none { return :served }
  if oven.meal.is_ready() { return :ready }
  if oven.is_door_open { return :door_open }
  if oven.is_heating() { return :heating }
  if oven.is_running() { return :pulsed_off }
  if kitchen.has_started() { :resting } else { :waiting }
}

pub fn clock(seconds: Int) -> Text { "{seconds / 60}:{(seconds % 60).zero_pad(2)}" }

// This rounds down, so that a morsel that's nearly hot enough doesn't seem to be.
pub fn degrees(temperature: Temperature) -> Text {
  whole = temperature.floor_div(10)
  if whole < 0 { "−{-whole}°" } else { "{whole}°" }
}
