// A cook who plays by itself, with the same hand and the same orders as a person has.
import shading { Vec2, direction, vec2 }
import ./kitchen { Hand, Kitchen }
import ./meal { Meal }
import ./oven { Oven, Power }
import ./plate

// A hasty cook uses full power and trusts the bubbles. A careful one does all that helps.
pub type Style = hasty | careful

pub type Job = digging | spreading | heating | stirring | admiring

// `steps` counts from the start of the job. `goal` is the place in the oven that it's working on.
pub type Cook {
  pub readonly style: Style,
  pub readonly job: Job,
  steps: Int = 0,
  hand: Vec2 = off_stage,
  goal: Vec2 = Vec2.zero(),
}

// This is where the hand comes from and goes back to.
const off_stage = vec2(26, 32)

// The hand takes this many steps to reach the food.
const reaching_steps = 45

// A careful cook arranges the food first, unless it takes over a dinner that has begun.
pub fn Cook.new(style: Style, has_begun: Bool = false) -> Cook {
  is_arranging = style == :careful and not has_begun
  Cook { style, job: if is_arranging { :digging } else { :heating } }
}

pub fn Cook.step(edit self, edit kitchen: Kitchen) {
  // A dinner becomes the cook's exactly when the cook finds it in the oven, or puts it there.
  claim (kitchen.owner != :player)
    == (old kitchen.owner != :player or old kitchen.verdict is none or kitchen.verdict is none)

  // The cook has no part in a dinner that's still the player's.
  claim if kitchen.owner == :player {
    identical(kitchen.oven, old kitchen.oven) and kitchen.verdict == old kitchen.verdict
  }

  // The layout becomes the cook's exactly when the cook uses a tool before the clock starts.
  claim if old kitchen.owner != :cook_and_layout {
    (kitchen.owner == :cook_and_layout) == (Oven.work called and kitchen.oven.steps == 0)
  }

  // Same again never passes the cook's work off as the player's. A layout that isn't the cook's is
  // as the cook found it, or as a dish comes.
  claim kitchen.owner == :cook_and_layout
    or identical(kitchen.layout(), old kitchen.layout())
    or identical(kitchen.layout(), kitchen.dish.plate_up().1)

  // The cook never presses Lid.
  claim Kitchen.obey(_, :flip_lid) never called

  if kitchen.verdict is none {
    kitchen.give_to_cook()
  } else if @job != :admiring {
    @begin(:admiring)
  }

  match @job {
    :digging => @dig(edit kitchen)
    :spreading => @spread(edit kitchen)
    :heating => @heat(edit kitchen)
    :stirring => @stir(edit kitchen)
    :admiring => @admire(edit kitchen)
  }

  @steps += 1
}

fn Cook.begin(edit self, job: Job) { (@job, @steps) = (job, 0) }

fn Cook.move_hand(edit self, edit kitchen: Kitchen, toward: Vec2, is_pressed: Bool) {
  @hand = @hand.mix(toward, 0.09)
  is_away = (@hand - off_stage).length() < 1
  kitchen.step(if is_away { none } else { Hand { at: @hand, is_pressed } }, is_cooks_hand: true)
}

fn Cook.dig(edit self, edit kitchen: Kitchen) {
  kitchen.obey(:pick(:dig))
  @move_hand(edit kitchen, direction(F32(@steps) * 0.1) * 1.2, @steps > reaching_steps)
  if @steps >= 170 { @begin(:spreading) }
}

fn Cook.spread(edit self, edit kitchen: Kitchen) {
  kitchen.obey(:pick(:spread))
  around = direction(F32(@steps) * 0.045) * (9 + F32(@steps) * 0.008)
  @move_hand(edit kitchen, around, @steps > 25)
  if @steps >= 310 { @begin(:heating) }
}

fn Cook.heat(edit self, edit kitchen: Kitchen) {
  if @steps % 10 == 1 {
    if @is_satisfied(kitchen.oven.meal) {
      kitchen.obey(:serve)
    } else {
      kitchen.obey(:set_power(@power_for(kitchen.oven.meal)))
    }
  }

  @move_hand(edit kitchen, off_stage, false)
  if @style == :careful and @steps >= 450 and boiling_percent(kitchen.oven.meal) >= 2 {
    @begin(:stirring)
  }
}

fn Cook.is_satisfied(self, meal: Meal) -> Bool {
  meal.is_ready() or (@style == :hasty and boiling_percent(meal) >= 9)
}

fn Cook.power_for(self, meal: Meal) -> Power {
  if @style == :hasty { return :full }
  match boiling_percent(meal) {
    0..=3 => :full
    4..=7 => :pulse
    else => :defrost
  }
}

fn boiling_percent(meal: Meal) -> Int {
  meal.morsels.count(it => it.temperature() >= 970) * 100 / meal.morsels.size
}

// It works back and forth between the coldest food and the hottest.
fn Cook.stir(edit self, edit kitchen: Kitchen) {
  kitchen.obey(:pick(:stir))
  if @steps % 30 == 1 {
    @goal = place_of_extreme(kitchen.oven, is_hottest: @steps % 60 == 1)
  }

  @move_hand(edit kitchen, @goal, @steps > 30)
  if @steps >= 180 { @begin(:heating) }
}

fn place_of_extreme(oven: Oven, is_hottest: Bool) -> Vec2 {
  sign = if is_hottest { -1 } else { 1 }
  spot = plate.spots.filter(it => oven.pile.height(it) > 0).min_by(it => {
    sign * oven.pile.stacks[it].sum(id => oven.meal.morsels[id].temperature())
      / oven.pile.height(it)
  }) else panic("a meal is never empty")

  plate.place_of(spot).rotate(oven.turn())
}

// After a failure it tries the same dish with more care, and otherwise it goes on to the next.
fn Cook.admire(edit self, edit kitchen: Kitchen) {
  kitchen.step(none)
  if @steps < 540 { return }
  kitchen.obey(:choose(if @style == :hasty { kitchen.dish } else { kitchen.dish.next() }))
  kitchen.give_to_cook()
  self = Cook(if @style == :hasty { :careful } else { :hasty })
}
