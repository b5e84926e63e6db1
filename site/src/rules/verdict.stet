// What the diner makes of a meal.
import ./meal { Meal }
import ./morsel { Morsel, Temperature }

pub type Outcome = frozen | lukewarm | dried_out | slow | perfect

// A meal counts as dried out when more than this percentage of its morsels are.
pub const most_dried_percent = 10

pub data Verdict {
  outcome: Outcome,
  coldest: Temperature,
  hottest: Temperature,
  dried_percent: Int,
  seconds: Int,
}

pub table stars_for(outcome: Outcome) -> Int {
  :frozen or :lukewarm => 0
  :dried_out           => 1
  :slow                => 2
  :perfect             => 3
}

// A morsel is dried out once a tenth of its water has boiled away.
fn is_dried(morsel: Morsel) -> Bool { morsel.steamed * 10 >= morsel.food.drying_heat() }

// This is rounded up, so that a meal that's over the limit never seems to be within it.
pub fn dried_percent(meal: Meal) -> Int {
  (meal.morsels.count(is_dried) * 100).ceil_div(meal.morsels.size)
}

pub fn judge(meal: Meal, seconds: Int, par_seconds: Int) -> Verdict {
  // A dinner earns a star exactly when every morsel of it has reached 70 °C.
  claim (stars_for(result.outcome) > 0) == (every it in meal.morsels { it.temperature() >= 700 })
  claim (result.outcome == :frozen) == (any it in meal.morsels { it.has_ice() })

  dried = dried_percent(meal)
  outcome: Outcome = if meal.morsels.any(it => it.has_ice()) {
    :frozen
  } else if not meal.is_ready() {
    :lukewarm
  } else if dried > most_dried_percent {
    :dried_out
  } else if seconds > par_seconds {
    :slow
  } else {
    :perfect
  }

  Verdict {
    outcome,
    coldest: meal.lowest_temperature(),
    hottest: meal.highest_temperature(),
    dried_percent: dried,
    seconds,
  }
}
