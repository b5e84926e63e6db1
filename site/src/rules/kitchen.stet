// One dinner, from the freezer to the table.
import shading { Vec2, vec2 }
import ./dishes { Dish }
import ./meal { Meal }
import ./orders { Order }
import ./oven { Oven }
import ./owner { Owner }
import ./pile { Pile }
import ./plate
import ./tools { Stroke, Tool }
import ./verdict { Verdict }

// `at` is a place in the oven, and doesn't turn with the plate.
pub data Hand { at: Vec2, is_pressed: Bool }

// The dinner is on the table while it has a `verdict`, and in the oven otherwise. `has_lid` is the
// switch, which stays on while the lid is lifted. `at_start` is the oven as it was when the clock
// started, but with its controls as for a fresh dish.
pub type Kitchen {
  pub readonly dish: Dish,
  pub readonly oven: Oven,
  pub readonly tool: Tool = :dig,
  pub readonly has_lid: Bool = false,
  pub readonly hand: Hand? = none,
  pub readonly verdict: Verdict? = none,
  pub readonly owner: Owner = :player,
  at_start: Oven? = none,
  strokes: Int = 0,
}
  // The verdict is true of the meal that's on the table, by the oven's clock and this dish's par.
  claim if @verdict is some(served) {
    served.is_true_of(@oven.meal, @oven.steps / 10, @dish.par_seconds) and @oven.power == :rest
  }
  // The lid is over the dinner exactly while its switch is on and dinner is shut in the oven.
  claim @oven.meal.is_covered == (@has_lid and @verdict is none and not @oven.is_door_open)
  // It holds nothing while it's off or lifted.
  claim if not @has_lid or @verdict is not none or @oven.is_door_open { @oven.meal.under_lid == 0 }
  // Until the clock starts, food can only be moved, so that's all that Same again brings back.
  claim (@at_start is none) == (@oven.steps == 0) and (@at_start else @oven).is_fresh()
  claim if @at_start is some(start) {
    start.power == :rest and start.has_turntable and not start.meal.is_covered
  }

pub fn Kitchen.new(dish: Dish) -> Kitchen { Kitchen { dish, oven: Oven(dish) } }

// Where the food lay when the clock started, or where it lies if the clock is still waiting.
pub spec fn Kitchen.layout(self) -> Pile { (@at_start else @oven).pile }

pub fn Kitchen.has_started(self) -> Bool { @oven.steps > 0 }

pub fn Kitchen.obey(edit self, order: Order) {
  spec is_repeat = order == :same_again and old @oven.steps > 0
  spec is_new = order is :choose(_) or is_repeat

  // A new dinner starts from the freezer, and no other order touches the food or the clock.
  claim if is_new {
    @dish == (if order is :choose(dish) { dish } else { old @dish }) and @oven.is_fresh()
  } else {
    @dish == old @dish
      and @oven.steps == old @oven.steps
      and @oven.meal.is_same_food_as(old @oven.meal)
      and identical(@oven.pile, old @oven.pile)
  }

  // A dish that's chosen is laid out as it comes, and no other order changes the layout.
  claim identical(@layout(), if order is :choose(dish) { dish.plate_up().1 } else { old @layout() })

  // Same again puts the very same morsels back where they lay. Until the clock has started it does
  // nothing.
  claim if order == :same_again and old @at_start is some(start) {
    identical(@oven.pile, start.pile) and @oven.meal.is_same_food_as(start.meal)
  }

  claim if not is_new { identical(@at_start, old @at_start) }
  claim if order == :same_again and not is_repeat { identical(self, old self) }

  // Only an order that moves the lid does anything to the steam.
  claim if not is_new and @oven.meal.is_covered == old @oven.meal.is_covered {
    identical(@oven.meal, old @oven.meal)
  }

  // Dinner is on the table from when it's served until it's put back or another is begun.
  claim (@verdict is not none) == match order {
    :serve => true
    :put_back => false
    else => old @verdict is not none and not is_new
  }

  // Each control does what it's told, and no other changes.
  claim @oven.power == match order {
    :set_power(power) if @verdict is none => power
    :serve => :rest
    else => if is_new { :rest } else { old @oven.power }
  }

  claim @oven.has_turntable == match order {
    :set_turntable(is_on) => is_on
    else => old @oven.has_turntable or is_new
  }

  claim @has_lid == match order {
    :flip_lid if @verdict is none => not old @has_lid
    else => old @has_lid and not is_new
  }

  claim @tool == (if order is :pick(tool) { tool } else { old @tool })

  // No order gives a dinner to the cook or takes it back. A new one is the player's, unless it
  // repeats the cook's layout.
  claim @owner == match order {
    :choose(_) => :player
    :same_again if is_repeat and old @owner == :cook => :player
    else => old @owner
  }

  @owner = @owner.after_order(order, @has_started())
  match order {
    :choose(_) | :same_again => if order.begins_dinner(@has_started()) { @begin_dinner(order) }
    :set_power(power) => if @verdict is none { @oven.power = power }
    :set_turntable(is_on) => @oven.has_turntable = is_on
    :flip_lid => if @verdict is none { @has_lid = not @has_lid }
    :pick(tool) => @tool = tool
    :serve => {
      @oven.power = :rest
      @verdict = verdict.judge(@oven.meal, @oven.seconds(), @dish.par_seconds)
    }
    :put_back => @verdict = none
  }

  @oven.set_covered(@has_lid and @verdict is none and not @oven.is_door_open)
}

// Only the tool and the owner carry over from the dinner that's thrown away.
fn Kitchen.begin_dinner(edit self, order: Order) {
  fresh = if order is :choose(dish) {
    Kitchen(dish)
  } else {
    Kitchen { dish: @dish, oven: @at_start.take() else panic("the clock has started") }
  }

  self = Kitchen { ..fresh, tool: @tool, owner: @owner }
}

pub fn Kitchen.give_to_cook(edit self) {
  spec was_players = old @owner == :player
  claim identical(self, Kitchen { ..old self, owner: if was_players { :cook } else { old @owner } })

  @owner = @owner.after_cook_tends()
}

// Returns the stars that the order wins. Only the player's own dinner wins any, as it leaves the
// oven.
pub fn Kitchen.obey_player(edit self, order: Order) -> Int {
  claim if order == :serve and old @verdict is none and old @owner == :player {
    result == verdict.stars_earned(@oven.meal, @oven.steps / 10, @dish.par_seconds)
  } else {
    result == 0
  }

  claim Kitchen.obey.calls.size == 1 and Kitchen.obey(_, order) called
  claim @owner == match order {
    :choose(_) => :player
    :same_again if old @oven.steps > 0 and old @owner == :cook => :player
    else => old @owner
  }

  can_win = @verdict is none and @owner == :player
  @obey(order)
  if can_win and @verdict is some(served) { verdict.stars_for(served.outcome) } else { 0 }
}

// Moves everything on by one of the oven's steps. `hand` is none if there's none near the oven.
pub fn Kitchen.step(edit self, hand: Hand?, is_cooks_hand: Bool = false) {
  // Nothing happens to a dinner while it's on the table.
  claim @verdict == old @verdict and @dish == old @dish
  claim if @verdict is not none { identical(@oven, old @oven) }

  // The clock starts with the power, and then nothing in the oven stops it, not even the door.
  claim if @verdict is none and (old @oven.steps > 0 or @oven.is_running()) {
    @oven.steps == old @oven.steps + 1
  } else {
    @oven.steps == old @oven.steps
  }

  // What's kept for Same again is the food as it lay when the clock started, and no later stroke.
  claim if old @oven.steps > 0 { identical(@at_start, old @at_start) }
  claim if old @oven.steps == 0 and @at_start is some(start) {
    identical(start.pile, old @oven.pile) and start.meal.is_same_food_as(old @oven.meal)
  }

  // Only a stroke before the clock starts changes the layout.
  claim identical(@layout(), old @layout()) or (Oven.work called and @oven.steps == 0)

  // No hand is ever in the oven while the waves are on, and only a press opens the door.
  claim if Oven.work called {
    @oven.is_door_open and @oven.meal.absorbed == old @oven.meal.absorbed
  }

  claim (Oven.work called) == (@verdict is none and @oven.is_door_open)
  claim if @verdict is none and @oven.is_door_open { hand?.is_pressed == true }

  // With the switch off, no steam is ever held or drips back.
  claim if not @has_lid { Meal.condense never called and @oven.meal.under_lid == 0 }

  // Only an order changes a control.
  claim @tool == old @tool and @oven.power == old @oven.power
  claim @oven.has_turntable == old @oven.has_turntable and @has_lid == old @has_lid

  // Neither time nor the player's hand changes whose dinner it is.
  claim if not (is_cooks_hand and Oven.work called) { @owner == old @owner }

  // The cook's stroke makes the dinner the cook's, and the layout too if the clock is waiting.
  claim if is_cooks_hand and Oven.work called {
    @owner != :player
      and (@owner == :cook_and_layout) == (@oven.steps == 0 or old @owner == :cook_and_layout)
  }

  // The hand is followed even on the table, where it moves the slice.
  claim identical(@hand, hand)

  last = replace(edit @hand, hand)
  if @verdict is not none { return }

  // Reaching for the food opens the door, which lifts the lid and stops the waves but not the
  // clock.
  @oven.is_door_open =
    hand is some(now) and now.is_pressed and now.at.length() < plate.radius + @tool.reach
  @oven.set_covered(@has_lid and not @oven.is_door_open)
  if @oven.is_door_open and hand is some(now) {
    @use_tool(now.at, from: last?.at else now.at)
    if is_cooks_hand { @owner = @owner.after_cooks_stroke(@has_started()) }
  }

  // The clock waits until the oven first runs, so arranging the frozen food costs no time.
  if not @has_started() {
    if not @oven.is_running() { return }
    @at_start = with_controls_reset(@oven)
  }

  @oven.step()
}

fn with_controls_reset(take oven: Oven) -> Oven {
  oven.power = :rest
  oven.has_turntable = true
  oven.set_covered(false)
  oven
}

fn Kitchen.use_tool(edit self, at: Vec2, from: Vec2) {
  proved require @oven.is_door_open

  back = @oven.turn() * vec2(1, -1)
  stroke = Stroke {
    tool: @tool,
    at: at.rotate(back),
    sweep: (at - from).rotate(back),
    seed: @strokes,
  }

  @oven.work(stroke)
  @strokes += 1
}
