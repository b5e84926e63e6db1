// The gauges, which show what's going on inside the food.
import browser
import ../rules/meal
import ./books { lid_capacity }
import ./game
import ./history { Sample }

pub view Cutaway() {
  <figure class="cutaway">
    <canvas
      id="cutaway"
      role="img"
      aria-label="A slice through the meal, colored by its heat."
      on.mount={game.draw_cutaway_on(element)}
    ></canvas>
    <figcaption>"Cutaway"</figcaption>
    <p class="legend">
      <span class="legend-ice">"Ice"</span>
      <span class="legend-warming">"0° to 70°"</span>
      <span class="legend-ready">"Ready"</span>
      <span class="legend-dried">"Dried"</span>
    </p>
  </figure>
}

const chart_width = 250.0

fn chart_y(temperature: Int) -> F64 { 6.0 + F64(1000 - temperature) / 11.8 }

// The time axis runs to the dish's par, and stretches if dinner takes longer.
fn chart_points(samples: [Sample], temperature_of: fn(Sample) -> Int) -> List<Text> {
  span = max(game.shown.dish.par_seconds, samples.last()?.seconds else 0)
  samples.map(sample => {
    x = F64(sample.seconds) / F64(span) * chart_width
    "{x.to_fixed(1)},{chart_y(temperature_of(sample)).to_fixed(1)}"
  })
}

pub view Chart() {
  live hottest = chart_points(game.history.samples, it => it.hottest)
  live coldest = chart_points(game.history.samples, it => it.coldest)

  <figure class="chart">
    <figcaption>"Hottest and coldest bites"</figcaption>
    <svg viewBox="0 0 280 110" role="img" aria-label="The hottest and coldest temperatures so far">
      <polygon points={(@hottest + @coldest.reversed()).join(" ")}/>
      for mark in [0, meal.hot_enough, 1000] {
        <g class.goal={mark == meal.hot_enough}>
          <line x1="0" x2={chart_width} y1={chart_y(mark)} y2={chart_y(mark)}/>
          <text x="280" y={chart_y(mark) + 3.5}>"{mark / 10}°"</text>
        </g>
      }
      <polyline class="hottest" points={@hottest.join(" ")}/>
      <polyline class="coldest" points={@coldest.join(" ")}/>
    </svg>
  </figure>
}

pub view LidGauge() {
  live held = game.shown.books.under_lid

  <div class="lid-gauge">
    <p>"Under the lid: {@held} of {lid_capacity} kJ"</p>
    <div class="shares" aria-hidden="true">
      <i class="in-steam" style.width="{@held * 100 / lid_capacity}%"></i>
    </div>
  </div>
}

pub view Ledger() {
  live books = game.shown.books

  <figure class="ledger">
    <figcaption>"Heat absorbed: " <b>"{@books.absorbed} kJ"</b></figcaption>
    <div class="shares" aria-hidden="true">
      <i class="in-food" style.flex-grow={@books.in_food}></i>
      <i class="in-air" style.flex-grow={@books.air}></i>
      <i class="in-steam" style.flex-grow={@books.steam}></i>
    </div>
    <p>
      "= " <span class="in-food">"{@books.in_food} in food"</span>
      " + " <span class="in-air">"{@books.air} to air"</span>
      " + " <span class="in-steam">"{@books.steam} to steam"</span>
    </p>
  </figure>
}
