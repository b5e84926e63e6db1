// The page's layout. Its parts are in page/, the drawing is in picture/, and the rules are in
// rules/.
import browser
import ./page/bell { Bell, Speaker }
import ./page/caption { Caption }
import ./page/game
import ./page/gauges { Chart, Cutaway, Ledger }
import ./page/help { Help }
import ./page/keys
import ./page/menu { Menu }
import ./page/panel { Display, PowerButtons, Switches, ToolButtons }
import ./page/review { Headline, ServingButtons }
import ./page/scores

with Bell = Speaker {}

// Stars are only saved as the player's orders are obeyed. package.stet keeps every other module
// away from the browser's storage.
claim never uses scores.record except [game.obey]

view Page() {
  <main class="dark" on.keydown={keys.hear(event)}>
    <header>
      <h1>"Frozen in the Middle"</h1>
      <Help/>
      <Menu/>
    </header>
    <OvenWindow/>
    <Cutaway/>
    <aside>
      <Display/>
      <PowerButtons/>
      <ToolButtons/>
      <Switches/>
      <ServingButtons/>
      <Chart/>
      <Ledger/>
    </aside>
  </main>
}

view OvenWindow() {
  <div class="window">
    <canvas
      id="oven"
      role="application"
      tabindex="0"
      aria-label="A plate of food in a microwave oven. Press on the food to use a tool."
      aria-describedby="steering"
      on.mount={game.draw_oven_on(element)}
      on.pointerdown={game.press(event)}
      on.pointermove={game.move(event)}
      on.pointerup={game.release(event)}
      on.pointercancel={game.leave(event)}
      on.pointerleave={game.leave(event)}
      on.keydown={keys.hear_in_oven(event)}
      on.keyup={if event.key == " " { game.release_by_key() }}
      on.blur={game.leave_by_key()}
    ></canvas>
    <p id="steering" class="steering">"The arrow keys move the tool. Hold Space to use it."</p>
    if game.shown.verdict is some(served) { <Headline served={served}/> }
    if game.has_gpu == true { <Caption/> }
    if game.has_gpu == false { <p class="notice">"This page needs WebGPU."</p> }
  </div>
}
