// The gauges, which show what's going on inside the food.
import browser
import ./game

pub view Cutaway() {
  <figure class="cutaway">
    <canvas
      id="cutaway"
      role="img"
      aria-label="A slice through the meal, colored by its heat."
      on.mount={game.draw_cutaway_on(element)}
    ></canvas>
    <figcaption>"Cutaway"</figcaption>
    <p class="key">
      <span class="key-ice">"Ice"</span>
      <span class="key-warming">"0° to 70°"</span>
      <span class="key-ready">"Ready"</span>
      <span class="key-dried">"Dried"</span>
    </p>
  </figure>
}
