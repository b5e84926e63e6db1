// The picture's own state, which follows the kitchen smoothly.
import math { tau }
import shading { Vec2, Vec3, exp, mix, vec2 }
import ../rules/dishes { Dish }
import ../rules/kitchen { Hand, Kitchen }
import ../rules/lid
import ../rules/meal { MorselId }
import ../rules/oven { Oven }
import ../rules/plate
import ../rules/survey
import ./crumbs { Crumb }
import ./stage { Stage }
import ./steam { Puff, Wisp }
import ./utensil { Utensil }

const puff_seconds: F32 = 1.8

// `lamp`, `waves`, `heat_map` and `venting` fade between 0 and 1. `tip` does too, and is none until
// dinner is served. `mist` is how full the lid is, and is none while no lid shows. `let_out` is the
// oven's figure as it was in the last frame.
pub data Scene {
  dish: Dish,
  crumbs: List<Crumb>,
  coldest: MorselId,
  time: F64 = 0.0,
  turn: Vec2 = vec2(1, 0),
  lamp: F32 = 0,
  waves: F32 = 0,
  ripple: F32 = 0,
  heat_map: F32 = 0,
  slice_y: F32 = 0,
  tip: F32? = none,
  utensil: Utensil? = none,
  mist: F32? = none,
  venting: F32 = 0,
  puff: Puff? = none,
  let_out: Int = 0,
}

pub fn Scene.new(kitchen: Kitchen) -> Scene {
  oven = kitchen.oven
  coldest = survey.coldest_bite(oven.meal, oven.pile).id
  Scene { dish: kitchen.dish, crumbs: crumbs.crumbs_of(oven), coldest }
}

pub fn Scene.follow(edit self, kitchen: Kitchen, shows_heat: Bool, seconds: F32) {
  oven = kitchen.oven
  if kitchen.dish != @dish { (@dish, @crumbs) = (kitchen.dish, crumbs.crumbs_of(oven)) }

  ease = 1 - exp(seconds * -10)
  @time += seconds
  crumbs.follow(edit @crumbs, oven, ease)

  // This goes by the morsels, since crumbs that are still catching up with them don't tie.
  @coldest = survey.coldest_bite(oven.meal, oven.pile).id
  @lamp = fade(@lamp, oven.is_running(), ease)
  @waves = fade(@waves, oven.is_heating(), ease)
  @ripple = shading.modulo(@ripple + @waves * seconds * 4, tau)
  @heat_map = fade(@heat_map, shows_heat, ease)
  pressed = fade(@utensil?.pressed else 0, oven.is_door_open, ease)
  @utensil = kitchen.hand.map(hand => Utensil { tool: kitchen.tool, at: hand.at, pressed })
  @follow_lid(oven, seconds, ease)

  (last_turn, was_served) = (@turn, @tip is not none)
  @turn = oven.turn()
  @tip = if kitchen.verdict is none { none } else { fade(@tip else 0, true, 1 - exp(seconds * -3)) }
  @move_slice(kitchen.hand, last_turn, was_served, seconds)
}

// The lid may have been lifted and put back since the last frame, so the puff goes by the steam.
fn Scene.follow_lid(edit self, oven: Oven, seconds: F32, ease: F32) {
  @mist = if oven.meal.is_covered { F32(oven.meal.under_lid) / F32(lid.capacity) } else { none }
  @venting = if oven.meal.is_covered { fade(@venting, oven.is_venting, ease) } else { 0 }
  if edit @puff is some(puff) { puff.age += seconds / puff_seconds }

  // The figure only falls for a new dinner.
  let_out = oven.let_out - replace(edit @let_out, oven.let_out)
  if let_out < 0 or (@puff?.age else 0) >= 1 { @puff = none }
  if let_out > 0 { @puff = Puff { size: F32(let_out) / F32(lid.capacity) } }
}

// The steam that's rising, where these are the crumbs that are in view.
pub fn Scene.wisps(self, in_view: [Crumb], stage: Stage) -> List<Wisp> {
  steady = if @mist is none { steam.wisps(in_view, stage) } else { steam.plume(@venting, stage) }
  if @puff is some(puff) { steady + puff.wisps() } else { steady }
}

fn fade(level: F32, is_on: Bool, ease: F32) -> F32 {
  mix(level, if is_on { 1 } else { 0 }, ease)
}

// `last_turn` and `was_served` are from the last frame.
fn Scene.move_slice(edit self, hand: Hand?, last_turn: Vec2, was_served: Bool, seconds: F32) {
  goal = @y_to_slice(hand, @turn)
  if @tip is not none and not was_served {
    // A served plate arrives whole, and the slice then works back from its front edge.
    @slice_y = plate.radius + 2
  } else {
    // A slice on the coldest bite rides round with it, since easing alone would always trail it.
    @slice_y += goal - @y_to_slice(hand, last_turn)
  }

  haste: F32 = if (@tip else 1) < 0.99 { 1.2 } else { 6 }
  @slice_y = mix(@slice_y, goal, 1 - exp(seconds * -haste))
}

// The slice goes through the hand if it's over the plate, and otherwise through the coldest crumb.
fn Scene.y_to_slice(self, hand: Hand?, turn: Vec2) -> F32 {
  if hand is some(near) and near.at.length() < plate.radius { return near.at.y }
  @crumbs[@coldest].at.rotate(turn).y
}

// The place in the oven of the coldest crumb, and its height.
pub fn Scene.coldest_place(self) -> Vec3 {
  coldest = @crumbs[@coldest]
  Vec3.of(coldest.at.rotate(@turn), coldest.level)
}

pub fn Scene.stage(self, blur: F32) -> Stage {
  // The time starts again each hour, so that it keeps its precision on the GPU.
  Stage {
    time: F32(@time % 3600.0),
    turn: @turn,
    blur,
    lamp: @lamp,
    waves: @waves,
    ripple: @ripple,
  }
}
