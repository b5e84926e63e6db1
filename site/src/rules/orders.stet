// What the player or the cook can tell the kitchen to do.
import ./dishes { Dish }
import ./oven { Power }
import ./tools { Tool }

pub type Order =
  | choose(Dish)
  | same_again
  | set_power(Power)
  | set_turntable(Bool)
  | flip_lid
  | pick(Tool)
  | serve
  | put_back

// Whether the order throws dinner away and begins another. Same again has nothing to go back to
// until the clock has started.
pub fn Order.begins_dinner(self, has_started: Bool) -> Bool {
  self is :choose(_) or (self == :same_again and has_started)
}
