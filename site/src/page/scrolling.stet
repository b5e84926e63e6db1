// On a phone, Serve is far below the picture. This brings the served dinner back into view.
import page
import shading { vec2 }
import ../picture/dining

// Each of the player's orders comes here, with where dinner was before it and where it is now.
pub fn follow_order(was_served: Bool, is_served: Bool) {
  if not is_served { show_result.stop() } else if not was_served { show_result() }
}

// The page keeps still for as long as a double tap can take. Otherwise its second half would land
// on whatever had scrolled under the finger.
action show_result() {
  restart if running

  await sleep(500ms)
  if not is_in_view() { Window.scroll_into_view("oven") }
}

// The verdict is at the top of the picture, and the plate is below it.
fn is_in_view() -> Bool {
  (some(verdict), some(picture)) = (page.rect(".headline"), page.rect("#oven")) else return false
  plate_bottom = dining.plate_bottom(vec2(F32(picture.width), F32(picture.height)))
  verdict.y >= 0.0 and picture.y + F64(plate_bottom) <= F64(Window.size().1)
}
