// There's one tool, and any number of fingers may be pressing. This decides where the tool is.
import shading { Vec2 }
import ../rules/kitchen { Hand }
import ../rules/plate

// `id` is the browser's number for the pointer.
data Press { id: Int, at: Vec2 }

// `presses` are in the order that they began. `hover` is where a pointer waits without pressing.
pub type Hands { presses: List<Press> = [], hover: Vec2? = none }

pub fn Hands.new() -> Hands { Hands {} }

pub fn Hands.press(edit self, id: Int, at: Vec2) {
  @release(id, hover: none)
  @presses.push(Press { id, at })
}

pub fn Hands.move(edit self, id: Int, at: Vec2) {
  if @presses.find_where(it => it.id == id) is some(k) { @presses[k].at = at } else { @hover = at }
}

// `hover` is where the pointer stays, or none if it has gone.
pub fn Hands.release(edit self, id: Int, hover: Vec2?) {
  // A pointer lets go of its own press, and of no other.
  claim identical(@presses, (old @presses).filter(it => it.id != id))

  @presses.retain(it => it.id != id)
  @hover = hover
}

// The earliest press on the plate has the tool, so a thumb that rests beside it doesn't matter.
pub fn Hands.on_tool(self) -> Hand? {
  claim (result?.is_pressed == true) == (@presses.size > 0)

  holder = @presses.first_where(it => it.at.length() < plate.radius) else @presses.first()
  if holder is some(press) { return Hand { at: press.at, is_pressed: true } }
  @hover.map(at => Hand { at, is_pressed: false })
}
