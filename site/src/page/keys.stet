// The keyboard's shortcuts, and the keys that work the tool.
import shading { Vec2, vec2 }
import widgets/shortcuts { Command }
import ../rules/orders { Order }
import ./game
import ./player

pub type Action = order(Order) | toggle_heat | toggle_hurry | toggle_cook

pub live commands: List<Command<Action>> = [
  Command { id: :order(:set_power(:rest)), label: "Rest", keys: "1" },
  Command { id: :order(:set_power(:defrost)), label: "Defrost", keys: "2" },
  Command { id: :order(:set_power(:pulse)), label: "Pulse", keys: "3" },
  Command { id: :order(:set_power(:full)), label: "Full power", keys: "4" },
  Command { id: :order(:pick(:spread)), label: "Spread", keys: "q" },
  Command { id: :order(:pick(:dig)), label: "Dig", keys: "w" },
  Command { id: :order(:pick(:stir)), label: "Stir", keys: "e" },
  Command { id: :order(:pick(:heap)), label: "Heap", keys: "r" },
  Command { id: :order(:flip_lid), label: "Lid", keys: "l" },
  Command { id: :order(:serve), label: "Serve", keys: "s" },
  Command { id: :order(:same_again), label: "Same again", keys: "g" },
  Command { id: :toggle_heat, label: "Heat map", keys: "m" },
  Command { id: :toggle_hurry, label: "Hurry", keys: "h" },
  Command { id: :toggle_cook, label: "Auto cook", keys: "a" },
]

var listener = shortcuts.Listener()

pub fn hear(event: KeyEvent) {
  // The guide covers the buttons, but keys that are pressed in it still come here.
  if game.is_guide_open { return }
  chosen = @listener.press(event, @commands) else return
  if event.repeat { return }
  match chosen {
    :order(order) => game.order(order)
    :toggle_heat => game.toggle_heat()
    :toggle_hurry => game.toggle_hurry()
    :toggle_cook => game.toggle_cook()
  }
}

// The arrows and Space have other uses elsewhere, so only the picture of the oven hears them.
pub fn hear_in_oven(event: KeyEvent) {
  if event.ctrl or event.alt or event.meta { return }
  match event.key {
    "ArrowLeft" => steer(vec2(-1, 0))
    "ArrowRight" => steer(vec2(1, 0))
    "ArrowUp" => steer(vec2(0, -1))
    "ArrowDown" => steer(vec2(0, 1))
    // A repeat isn't a new press, and may be from before this dinner.
    " " => if not event.repeat { game.hear(:press(:keyboard, player.hands.keyboard_place())) }
    else => return
  }

  event.prevent_default()
}

fn steer(step: Vec2) { game.hear(:steer(player.hands.keyboard_place(step: step))) }

pub fn hear_release_in_oven(event: KeyEvent) {
  if event.key == " " {
    game.hear(:release(:keyboard, player.hands.keyboard_place()))
  }
}

// A key that's let go somewhere else would never be heard, so losing the focus lets go too.
pub fn leave_oven() { game.hear(:release(:keyboard, none)) }
