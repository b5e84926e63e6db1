// The mouse and fingers, on the picture of the oven.
import browser
import shading { Vec2, vec2 }
import ../picture/views
import ./game

pub fn press(event: PointerEvent) {
  game.hear(
    if event.button == 0 { :press(:pointer(event.id), place_of(event)) } else { :other_press }
  )
}

pub fn move(event: PointerEvent) { game.hear(:move(:pointer(event.id), place_of(event))) }

// A mouse is still there after it lets go, but a finger isn't.
pub fn release(event: PointerEvent) {
  game.hear(:release(:pointer(event.id), if event.touch { none } else { place_of(event) }))
}

pub fn leave(event: PointerEvent) { game.hear(:release(:pointer(event.id), none)) }

fn place_of(event: PointerEvent) -> Vec2 {
  pixels = vec2(F32(max(event.width, 1.0)), F32(max(event.height, 1.0)))
  views.place_under(vec2(F32(event.x), F32(event.y)), pixels, game.shown.verdict is not none)
}
