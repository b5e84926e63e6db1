// Ways for tests to cook a dinner, and to check its figures to within 2 points or 5 seconds.
import shading { vec2 }
import ./dishes { Dish }
import ./kitchen { Hand, Kitchen }
import ./verdict

// `has_hole` digs at the center before the clock starts.
pub fn on_full(dish: Dish, has_lid: Bool = false, has_hole: Bool = false) -> Kitchen {
  var kitchen = Kitchen(dish)
  if has_hole { hold(edit kitchen, 0, 0) }
  if has_lid { kitchen.obey(:flip_lid) }
  kitchen.obey(:set_power(:full))
  kitchen
}

// Holds the tool down at a place in the oven. For the player, 300 steps take five seconds.
pub fn hold(edit kitchen: Kitchen, x: F32, y: F32, steps: Int = 300) {
  for _ in 0..steps { kitchen.step(Hand { at: vec2(x, y), is_pressed: true }) }
}

// Leaves the dinner alone for a number of steps.
pub fn run(edit kitchen: Kitchen, steps: Int) {
  for _ in 0..steps { kitchen.step(none) }
}

pub fn run_until(edit kitchen: Kitchen, minutes: Int, seconds: Int) {
  while kitchen.oven.seconds() < minutes * 60 + seconds { kitchen.step(none) }
}

// Gives up after 20 minutes.
pub fn run_until_ready(edit kitchen: Kitchen) {
  while not kitchen.oven.meal.is_ready() and kitchen.oven.seconds() < 1200 { kitchen.step(none) }
}

pub fn rest_from(edit kitchen: Kitchen, minutes: Int, seconds: Int) {
  run_until(edit kitchen, minutes, seconds)
  kitchen.obey(:set_power(:rest))
  run_until_ready(edit kitchen)
}

pub fn is_about(kitchen: Kitchen, minutes: Int, seconds: Int) -> Bool {
  (kitchen.oven.seconds() - minutes * 60 - seconds).abs() <= 5
}

pub fn is_dried_by(kitchen: Kitchen, percent: Int) -> Bool {
  (verdict.dried_percent(kitchen.oven.meal) - percent).abs() <= 2
}
