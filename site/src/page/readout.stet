// The figures that the page shows. They're a small copy of the kitchen's, so that the views are
// only redrawn when one of them changes.
import ../rules/dishes { Dish }
import ../rules/kitchen { Kitchen }
import ../rules/morsel { Temperature }
import ../rules/oven { Power }
import ../rules/tools { Tool }
import ../rules/verdict { Verdict }
import ./books { Books }

pub table Status | label: Str {
  waiting        | "Choose a power"
  heating        | "Heating"
  pulsed_off     | "Between pulses"
  resting        | "Resting"
  door_open      | "Door open"
  ready          | "Ready"
  served         | "Served"
}

pub data Readout {
  dish: Dish,
  tool: Tool,
  power: Power,
  has_turntable: Bool,
  status: Status,
  seconds: Int,
  coldest: Temperature,
  hottest: Temperature,
  dried_percent: Int,
  books: Books,
  verdict: Verdict?,
}

pub fn Readout.of(kitchen: Kitchen) -> Readout {
  oven = kitchen.oven
  Readout {
    dish: kitchen.dish,
    tool: kitchen.tool,
    power: oven.power,
    has_turntable: oven.has_turntable,
    status: status_of(kitchen),
    seconds: oven.seconds(),
    coldest: oven.meal.lowest_temperature(),
    hottest: oven.meal.highest_temperature(),
    dried_percent: verdict.dried_percent(oven.meal),
    books: Books.of(oven.meal),
    verdict: kitchen.verdict,
  }
}

fn status_of(kitchen: Kitchen) -> Status {
  // The display never says "Ready" while any morsel is below 70 °C.
  claim if result == :ready {
    every it in kitchen.oven.meal.morsels { it.temperature() >= 700 }
  }

  oven = kitchen.oven
  if kitchen.verdict is not none { return :served }
  if oven.meal.is_ready() { return :ready }
  if oven.is_door_open { return :door_open }
  if oven.is_heating() { return :heating }
  if oven.is_running() { return :pulsed_off }
  if oven.steps == 0 { :waiting } else { :resting }
}

pub fn clock(seconds: Int) -> Text { "{seconds / 60}:{(seconds % 60).zero_pad(2)}" }

// This rounds down, so that a morsel that's nearly hot enough doesn't seem to be.
pub fn degrees(temperature: Temperature) -> Text {
  whole = temperature.floor_div(10)
  if whole < 0 { "−{-whole}°" } else { "{whole}°" }
}

expect [0, 59, 605].map(clock) == ["0:00", "0:59", "10:05"]
expect degrees(-1) == "−1°" and degrees(0) == "0°" and degrees(699) == "69°"
