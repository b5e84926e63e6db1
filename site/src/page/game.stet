// The page's state, and the loop that steps the kitchen and draws it. What the player asks for
// waits in player.stet until the next frame.
import browser
import gpu
import graphics
import ../picture/scene { Scene }
import ../picture/views
import ../rules/cook { Cook }
import ../rules/kitchen { Kitchen }
import ../rules/orders { Order }
import ./bell
import ./history { History, Sample }
import ./player { Input }
import ./readout { Readout }

// The oven takes 60 steps in a second, so its clock runs six times as fast as a real one.
const step_seconds = 1.0 / 60.0

// A frame usually lasts a whole number of steps, or half of one. Without a head start, frames would
// end just where steps do, and the least jitter would give one no step and the next one two.
const head_start = step_seconds / 4.0

pub var has_gpu: Bool? = none
pub var shown = Readout.of(Kitchen(:lasagne))
pub var history = History()
pub var is_hurrying = false
pub var shows_heat = false
pub var is_guide_open = false

// The cook plays until someone takes over.
pub var cook: Cook? = Cook(:hasty)

var oven_canvas: HTMLCanvasElement? = none
var cutaway_canvas: HTMLCanvasElement? = none

// Starting a dinner sends the cook away at once, though its own is shown until the next frame.
pub live is_cooks_dinner = player.next_owner(@shown.owner, @shown.has_started) != :player

pub fn draw_oven_on(canvas: HTMLCanvasElement) { @oven_canvas = canvas }

pub fn draw_cutaway_on(canvas: HTMLCanvasElement) { @cutaway_canvas = canvas }

pub fn hear(input: Input) {
  if input.takes_over() { @cook = none }
  player.record(input)
}

pub fn order(order: Order) { hear(:order(order)) }

pub fn toggle_cook() {
  @cook = if @cook is none { Cook(:careful, has_begun: @shown.seconds > 0) } else { none }
}

pub fn toggle_hurry() { @is_hurrying = not @is_hurrying }

pub fn toggle_heat() { @shows_heat = not @shows_heat }

pub fn open_guide() { @is_guide_open = true }

pub fn close_guide() { @is_guide_open = false }

// A browser may take its GPU away, as after a long sleep, and then have none for a while.
task find_gpu {
  loop {
    @has_gpu = await gpu.start()
    if @has_gpu == true {
      await gpu.lost()
      @has_gpu = none
    }

    await sleep(2s)
  }
}

// The page opens partway through a dinner, when the first thawed spots are running away.
fn opening_kitchen() -> Kitchen {
  claim result.owner != :player

  var kitchen = Kitchen(:lasagne)
  kitchen.give_to_cook()
  kitchen.obey(:set_power(:full))
  for _ in 0..20 {
    show(Readout.of(kitchen))
    for _ in 0..40 { kitchen.step(none) }
  }

  kitchen
}

// Nothing is kept on the GPU between frames, so losing it only stops the clock. The controls still
// work.
task play {
  var kitchen = opening_kitchen()
  var picture = Scene(kitchen)
  var last_frame = await Window.next_frame(), unspent = head_start
  loop {
    now = await Window.next_frame()

    // No time passes while the guide is open. A hidden tab gets no frames, so the gap is limited.
    seconds = if @is_guide_open { 0.0 } else { min((now - last_frame) / 1000.0, 0.1) }
    last_frame = now

    for request in player.take_requests() {
      player.carry_out(edit kitchen, request)
      show(Readout.of(kitchen))
    }

    if @has_gpu != true { continue }

    // Hurrying waits while a tool is in use, so that the tool is still easy to control.
    unspent += seconds * (if @is_hurrying and not kitchen.oven.is_door_open { 3.0 } else { 1.0 })
    while unspent >= step_seconds {
      if edit @cook is some(cook) {
        cook.step(edit kitchen)
      } else {
        kitchen.step(player.hands.on_tool())
      }

      unspent -= step_seconds
    }

    show(Readout.of(kitchen))
    picture.follow(kitchen, @shows_heat, F32(seconds))
    draw(picture)
  }
}

fn show(readout: Readout) {
  bell.follow(@shown.status, readout.status, @cook is not none)
  @shown = readout
  @history.record(Sample {
    seconds: readout.seconds,
    coldest: readout.coldest,
    hottest: readout.hottest,
  })
}

fn draw(picture: Scene) {
  if @oven_canvas is some(canvas) {
    graphics.resize_to_display(canvas, most_pixels: 2_500_000)
    views.draw_window(picture, canvas)
  }

  if @cutaway_canvas is some(canvas) {
    graphics.resize_to_display(canvas)
    views.draw_cutaway(picture, canvas)
  }
}
