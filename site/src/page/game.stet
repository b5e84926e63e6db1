// The page's state, and the loop that steps the kitchen and draws it.
import browser
import gpu
import graphics
import shading { Vec2, vec2 }
import ../picture/scene { Scene }
import ../picture/views
import ../rules/cook { Cook }
import ../rules/kitchen { Kitchen }
import ../rules/orders { Order }
import ../rules/owner { Owner }
import ./bell { Bell }
import ./hands { Hands }
import ./history { History, Sample }
import ./readout { Readout }
import ./scrolling
import ./scores

// The oven takes 60 steps in a second, so its clock runs six times as fast as a real one.
const step_seconds = 1.0 / 60.0

// An order that's waiting for the next frame, and how many presses had been made when it was given.
data Request { order: Order, presses_before: Int }

pub var has_gpu: Bool? = none
pub var shown = Readout.of(Kitchen(:lasagne))
pub var history = History()
pub var is_hurrying = false
pub var shows_heat = false
pub var is_guide_open = false

// The cook plays until someone takes over.
pub var cook: Cook? = Cook(:hasty)

var oven_canvas: HTMLCanvasElement? = none
var cutaway_canvas: HTMLCanvasElement? = none
var requests: List<Request> = []
var hands = Hands()

// Starting a dinner sends the cook away at once, though its own is shown until the next frame.
pub live is_cooks_dinner = owner_once_obeyed(@shown) != :player

fn owner_once_obeyed(readout: Readout) -> Owner {
  var owner = readout.owner
  for request in @requests {
    owner = owner.after_order(request.order, readout.has_started)
  }

  owner
}

pub fn draw_oven_on(canvas: HTMLCanvasElement) { @oven_canvas = canvas }

pub fn draw_cutaway_on(canvas: HTMLCanvasElement) { @cutaway_canvas = canvas }

pub fn order(order: Order) {
  @cook = none
  @requests.push(Request { order, presses_before: @hands.presses_made })
}

pub fn toggle_cook() {
  @cook = if @cook is none { Cook(:careful, has_begun: @shown.seconds > 0) } else { none }
}

pub fn toggle_hurry() { @is_hurrying = not @is_hurrying }

pub fn toggle_heat() { @shows_heat = not @shows_heat }

pub fn open_guide() { @is_guide_open = true }

pub fn close_guide() { @is_guide_open = false }

pub fn press(event: PointerEvent) {
  @cook = none
  if event.button == 0 { @hands.press(:pointer(event.id), place_of(event)) }
}

pub fn move(event: PointerEvent) { @hands.move(:pointer(event.id), place_of(event)) }

// A mouse is still there after it lets go, but a finger isn't.
pub fn release(event: PointerEvent) {
  @hands.release(:pointer(event.id), hover: if event.touch { none } else { place_of(event) })
}

pub fn leave(event: PointerEvent) { @hands.release(:pointer(event.id), hover: none) }

pub fn steer(step: Vec2) {
  @cook = none
  @hands.move(:keyboard, @hands.keyboard_place(step: step))
}

pub fn press_by_key() {
  @cook = none
  @hands.press(:keyboard, @hands.keyboard_place())
}

pub fn release_by_key() { @hands.release(:keyboard, hover: @hands.keyboard_place()) }

pub fn leave_by_key() { @hands.release(:keyboard, hover: none) }

fn place_of(event: PointerEvent) -> Vec2 {
  pixels = vec2(F32(max(event.width, 1.0)), F32(max(event.height, 1.0)))
  views.place_under(vec2(F32(event.x), F32(event.y)), pixels, @shown.verdict is not none)
}

// A browser may take its GPU away, as after a long sleep, and then have none for a while.
task find_gpu {
  loop {
    @has_gpu = await gpu.start()
    if @has_gpu == true {
      await gpu.lost()
      @has_gpu = none
    }

    await sleep(2s)
  }
}

// The page opens partway through a dinner, when the first thawed spots are running away.
fn opening_kitchen() -> Kitchen {
  claim result.owner != :player

  var kitchen = Kitchen(:lasagne)
  kitchen.give_to_cook()
  kitchen.obey(:set_power(:full))
  for _ in 0..20 {
    show(Readout.of(kitchen))
    for _ in 0..40 { kitchen.step(none) }
  }

  kitchen
}

// Nothing is kept on the GPU between frames, so losing it only stops the clock. The controls still
// work.
task play {
  var kitchen = opening_kitchen()
  var picture = Scene(kitchen)
  var last_frame = await Window.next_frame(), unspent = step_seconds / 4.0
  loop {
    now = await Window.next_frame()

    // No time passes while the guide is open. A hidden tab gets no frames, so the gap is limited.
    seconds = if @is_guide_open { 0.0 } else { min((now - last_frame) / 1000.0, 0.1) }
    last_frame = now

    for request in replace(edit @requests, []) {
      obey(edit kitchen, edit @hands, request)
      follow_serving(kitchen)
      show(Readout.of(kitchen))
    }

    if @has_gpu != true { continue }

    // Hurrying waits while a tool is in use, so that the tool is still easy to control.
    unspent += seconds * (if @is_hurrying and not kitchen.oven.is_door_open { 3.0 } else { 1.0 })
    while unspent >= step_seconds {
      if edit @cook is some(cook) {
        cook.step(edit kitchen)
      } else {
        kitchen.step(@hands.on_tool())
      }

      unspent -= step_seconds
    }

    show(Readout.of(kitchen))
    picture.follow(kitchen, @shows_heat, F32(seconds))
    draw(picture)
  }
}

// Only the player's orders come this way, and not the cook's.
fn obey(edit kitchen: Kitchen, edit held: Hands, request: Request) {
  // The stars that the order wins are saved for its own dish, and no others are.
  claim Kitchen.obey_player.calls.size == 1 and scores.record.calls.size == 1
  claim before scores.record(_, stars) { last Kitchen.obey_player(_, request.order) returned stars }
  claim scores.record(kitchen.dish, _) called

  // No stars are ever saved for the cook's dinner.
  claim if old kitchen.owner != :player { scores.record(_, 0) called }

  // No press from before a dinner was begun is still held in it. Other orders end no press.
  claim if request.order is :choose(_)
      or (request.order == :same_again and old kitchen.oven.steps > 0) {
    not held.holds_any_of_first(request.presses_before)
  } else {
    identical(held, old held)
  }

  if request.order.begins_dinner(kitchen.has_started()) { held.end_first(request.presses_before) }
  stars = kitchen.obey_player(request.order)
  scores.record(kitchen.dish, stars)
}

// The player has just given an order, and `shown` is from before it. The cook moves no page.
fn follow_serving(kitchen: Kitchen) {
  if kitchen.verdict is none {
    scrolling.show_result.stop()
  } else if @shown.verdict is none {
    scrolling.show_result()
  }
}

fn show(readout: Readout) {
  if readout.status == :ready and @shown.status != :ready and @cook is none { Bell.ring() }
  @shown = readout
  @history.record(Sample {
    seconds: readout.seconds,
    coldest: readout.coldest,
    hottest: readout.hottest,
  })
}

fn draw(picture: Scene) {
  if @oven_canvas is some(canvas) {
    graphics.resize_to_display(canvas, most_pixels: 2_500_000)
    views.draw_window(picture, canvas)
  }

  if @cutaway_canvas is some(canvas) {
    graphics.resize_to_display(canvas)
    views.draw_cutaway(picture, canvas)
  }
}
