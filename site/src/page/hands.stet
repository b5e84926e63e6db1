// There's one tool, which a mouse, any number of fingers and the keyboard share. This decides where
// it is.
import shading { Vec2 }
import ../rules/kitchen { Hand }
import ../rules/plate

// The keyboard can take the tool this far from the center, which is clear of the plate but in view.
const keyboard_reach: F32 = 23

// The browser gives each pointer a number.
pub type Source = pointer(Int) | keyboard

// `number` is how many presses came before it.
data Press { number: Int, source: Source, at: Vec2 }

// `presses` are in the order that they began. `hover` is where a pointer waits without pressing.
pub type Hands {
  presses: List<Press> = [],
  hover: Vec2? = none,
  pub readonly presses_made: Int = 0,
}
  claim every press in @presses { press.number < @presses_made }

pub fn Hands.new() -> Hands { Hands {} }

pub fn Hands.press(edit self, source: Source, at: Vec2) {
  claim @presses_made == old @presses_made + 1 and @presses.last()?.number == old @presses_made

  @release(source, hover: none)
  @presses.push(Press { number: @presses_made, source, at })
  @presses_made += 1
}

pub fn Hands.move(edit self, source: Source, at: Vec2) {
  if @presses.find_where(it => it.source == source) is some(k) {
    @presses[k].at = at
  } else {
    @hover = at
  }
}

// `hover` is where the pointer stays, or none if it has gone.
pub fn Hands.release(edit self, source: Source, hover: Vec2?) {
  // Each lets go of its own press, and of no other.
  claim identical(@presses, (old @presses).filter(it => it.source != source))

  @presses.retain(it => it.source != source)
  @hover = hover
}

// Ends the first `count` presses that were ever made. Whatever is still down then only hovers.
pub fn Hands.end_first(edit self, count: Int) {
  claim identical(@presses, (old @presses).filter(it => it.number >= count))

  @hover = @on_tool()?.at
  @presses.retain(it => it.number >= count)
}

pub spec fn Hands.holds_any_of_first(self, count: Int) -> Bool {
  any press in @presses { press.number < count }
}

// The keyboard carries on from wherever the tool is, or else starts at the center.
pub fn Hands.keyboard_place(self, step: Vec2 = Vec2.zero()) -> Vec2 {
  ((@on_tool()?.at else Vec2.zero()) + step).map(it => it.clamp(-keyboard_reach, keyboard_reach))
}

// The earliest press on the plate has the tool, so a thumb that rests beside it doesn't matter.
pub fn Hands.on_tool(self) -> Hand? {
  claim (result?.is_pressed == true) == (@presses.size > 0)

  holder = @presses.first_where(it => it.at.length() < plate.radius) else @presses.first()
  if holder is some(press) { return Hand { at: press.at, is_pressed: true } }
  @hover.map(at => Hand { at, is_pressed: false })
}
