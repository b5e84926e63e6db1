// What the diner makes of a meal.
import ./meal { Meal }
import ./morsel { Morsel, Temperature }

pub type Outcome = frozen | lukewarm | dried_out | slow | perfect

// A meal counts as dried out when more than this percentage of its morsels are.
pub const most_dried_percent = 10

pub data Verdict {
  outcome: Outcome,
  coldest: Temperature,
  hottest: Temperature,
  dried_percent: Int,
  seconds: Int,
}

pub table stars_for(outcome: Outcome) -> Int {
  :frozen or :lukewarm => 0
  :dried_out           => 1
  :slow                => 2
  :perfect             => 3
}

// The rules for the stars, with the figures written out again, so that a slip in the code can't
// change them too.
pub spec fn stars_earned(meal: Meal, seconds: Int, par_seconds: Int) -> Int {
  if any it in meal.morsels { it.temperature() < 700 } { return 0 }
  if dried_morsels(meal) * 10 > meal.morsels.size { return 1 }
  if seconds > par_seconds { 2 } else { 3 }
}

pub spec fn dried_morsels(meal: Meal) -> Int {
  meal.morsels.count(it => it.steamed >= it.food.water * 452)
}

// These would still be dried out with all their held water back.
pub spec fn morsels_dried_for_good(meal: Meal) -> Int {
  meal.morsels.count(it => it.steamed - it.held >= it.food.water * 452)
}

// The percentage is the true one, rounded up.
pub spec fn is_dried_percent(percent: Int, meal: Meal) -> Bool {
  (percent - 1) * meal.morsels.size < dried_morsels(meal) * 100 <= percent * meal.morsels.size
}

// Everything that the verdict says is so, of this meal after this time.
pub spec fn Verdict.is_true_of(self, meal: Meal, seconds: Int, par_seconds: Int) -> Bool {
  stars_for(@outcome) == stars_earned(meal, seconds, par_seconds)
    and (@outcome == :frozen) == (any it in meal.morsels { it.has_ice() })
    and meal.has_lowest(@coldest)
    and meal.has_highest(@hottest)
    and is_dried_percent(@dried_percent, meal)
    and @seconds == seconds
}

// A morsel is dried out once a tenth of its water has boiled away.
pub fn is_dried(morsel: Morsel) -> Bool { morsel.steamed * 10 >= morsel.food.drying_heat() }

// This is rounded up, so that a meal that's over the limit never seems to be within it.
pub fn dried_percent(meal: Meal) -> Int {
  claim is_dried_percent(result, meal)

  (meal.morsels.count(is_dried) * 100).ceil_div(meal.morsels.size)
}

// Whether more than the limit would still be dried out with all the held water back.
pub fn is_dried_for_good(meal: Meal) -> Bool {
  claim result == (morsels_dried_for_good(meal) * 10 > meal.morsels.size)

  dried = meal.morsels.count(it => (it.steamed - it.held) * 10 >= it.food.drying_heat())
  dried * 100 > most_dried_percent * meal.morsels.size
}

pub fn judge(meal: Meal, seconds: Int, par_seconds: Int) -> Verdict {
  // A dinner earns a star exactly when every morsel of it has reached 70 °C.
  claim (stars_for(result.outcome) > 0) == (every it in meal.morsels { it.temperature() >= 700 })
  claim (result.outcome == :frozen) == (any it in meal.morsels { it.has_ice() })
  claim result.is_true_of(meal, seconds, par_seconds)

  dried = dried_percent(meal)
  outcome: Outcome = if meal.morsels.any(it => it.has_ice()) {
    :frozen
  } else if not meal.is_ready() {
    :lukewarm
  } else if dried > most_dried_percent {
    :dried_out
  } else if seconds > par_seconds {
    :slow
  } else {
    :perfect
  }

  Verdict {
    outcome,
    coldest: meal.lowest_temperature(),
    hottest: meal.highest_temperature(),
    dried_percent: dried,
    seconds,
  }
}
