// The page: it steps the oven 60 times a second, and draws it on each frame.
import browser
import gpu
import graphics
import ./picture/scene { Scene }
import ./rules/oven { Oven }

const step_seconds = 1.0 / 60.0

var screen: HTMLCanvasElement? = none
var has_gpu: Bool? = none

// A browser may take its GPU away, as after a long sleep, and then have none for a while.
task find_gpu {
  loop {
    @has_gpu = await gpu.start()
    if @has_gpu == true {
      await gpu.lost()
      @has_gpu = none
    }

    await sleep(2s)
  }
}

// Nothing is kept on the GPU between frames, so losing it only pauses the game.
task play {
  var oven = Oven(:lasagne)
  var scene = Scene(oven)
  var last_frame = await Window.next_frame(), unspent = step_seconds / 4.0
  loop {
    now = await Window.next_frame()

    // A hidden tab gets no frames, so the gap is limited.
    seconds = min((now - last_frame) / 1000.0, 0.1)
    last_frame = now
    canvas = @screen else continue
    if @has_gpu != true { continue }

    unspent += seconds
    while unspent >= step_seconds {
      oven.step()
      unspent -= step_seconds
    }

    scene.follow(oven, F32(seconds))
    graphics.resize_to_display(canvas)
    scene.draw(canvas)
  }
}

view Page() {
  <main>
    <canvas
      id="oven"
      role="img"
      aria-label="A plate of food in a microwave oven, seen from above."
      on.mount={@screen = element}
    ></canvas>
    if @has_gpu == false { <p>"This page needs WebGPU."</p> }
  </main>
}
