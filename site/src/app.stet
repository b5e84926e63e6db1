// The page's layout. Its parts are in page/, the drawing is in picture/, and the rules are in
// rules/.
import browser
import ./page/bell { Bell, Speaker }
import ./page/caption { Caption }
import ./page/game
import ./page/gauges { Chart, Cutaway, Ledger }
import ./page/help { Help }
import ./page/keys
import ./page/menu { Menu }
import ./page/panel { Display, PowerButtons, Switches, ToolButtons }
import ./page/player
import ./page/pointer
import ./page/review { Headline, ServingButtons }
import ./page/scores

with Bell = Speaker {}

// Stars are only saved as the player's orders are obeyed. package.stet keeps every other module
// away from the browser's storage.
claim never uses scores.record except [player.obey]

view Page() {
  <main class="dark" on.keydown={keys.hear(event)}>
    <header>
      <h1>"Frozen in the Middle"</h1>
      <Help/>
      <Menu/>
    </header>
    <OvenWindow/>
    <Cutaway/>
    <aside>
      <Display/>
      <PowerButtons/>
      <ToolButtons/>
      <Switches/>
      <ServingButtons/>
      <Chart/>
      <Ledger/>
    </aside>
  </main>
}

view OvenWindow() {
  <div class="window">
    <canvas
      id="oven"
      role="application"
      tabindex="0"
      aria-label="A plate of food in a microwave oven. Press on the food to use a tool."
      aria-describedby="steering"
      on.mount={game.draw_oven_on(element)}
      on.pointerdown={pointer.press(event)}
      on.pointermove={pointer.move(event)}
      on.pointerup={pointer.release(event)}
      on.pointercancel={pointer.leave(event)}
      on.pointerleave={pointer.leave(event)}
      on.keydown={keys.hear_in_oven(event)}
      on.keyup={keys.hear_release_in_oven(event)}
      on.blur={keys.leave_oven()}
    ></canvas>
    <p id="steering" class="steering">"The arrow keys move the tool. Hold Space to use it."</p>
    if game.shown.verdict is some(served) { <Headline served={served}/> }
    if game.has_gpu == true { <Caption/> }
    if game.has_gpu == false { <p class="notice">"This page needs WebGPU."</p> }
  </div>
}
