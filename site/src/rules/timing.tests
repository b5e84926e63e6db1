// Ways for tests to cook a whole dinner by the clock, and to check its figures to within 2 points
// or 5 seconds.
import shading { vec2 }
import ./dishes { Dish }
import ./kitchen { Hand, Kitchen }
import ./verdict

pub fn on_full(dish: Dish, has_lid: Bool = true, digging_steps: Int = 0) -> Kitchen {
  var kitchen = Kitchen(dish)
  for _ in 0..digging_steps { kitchen.step(Hand { at: vec2(0, 0), is_pressed: true }) }
  if has_lid { kitchen.obey(:flip_lid) }
  kitchen.obey(:set_power(:full))
  kitchen
}

pub fn run_until(edit kitchen: Kitchen, minutes: Int, seconds: Int) {
  while kitchen.oven.seconds() < minutes * 60 + seconds { kitchen.step(none) }
}

// Gives up after 20 minutes.
pub fn run_until_ready(edit kitchen: Kitchen) {
  while not kitchen.oven.meal.is_ready() and kitchen.oven.seconds() < 1200 { kitchen.step(none) }
}

pub fn rest_from(edit kitchen: Kitchen, minutes: Int, seconds: Int) {
  run_until(edit kitchen, minutes, seconds)
  kitchen.obey(:set_power(:rest))
  run_until_ready(edit kitchen)
}

pub fn is_about(kitchen: Kitchen, minutes: Int, seconds: Int) -> Bool {
  (kitchen.oven.seconds() - minutes * 60 - seconds).abs() <= 5
}

pub fn is_dried_by(kitchen: Kitchen, percent: Int) -> Bool {
  (verdict.dried_percent(kitchen.oven.meal) - percent).abs() <= 2
}
