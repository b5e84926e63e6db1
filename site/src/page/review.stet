// Serving dinner, and what the diner has to say about it.
import icons { Icon }
import ../rules/dishes { Dish }
import ../rules/verdict { Outcome, Verdict }
import ./game
import ./readout { clock, degrees }

table headline_for(outcome: Outcome) -> Str {
  :frozen    => "Frozen in the middle"
  :lukewarm  => "Not hot enough"
  :dried_out => "Hot, but leathery"
  :slow      => "Lovely, but late"
  :perfect   => "Piping hot all through"
}

fn remarks_on(served: Verdict, dish: Dish) -> Text {
  (coldest, hottest) = (degrees(served.coldest), degrees(served.hottest))
  (time, par) = (clock(served.seconds), clock(dish.par_seconds))
  match served.outcome {
    :frozen => "The hottest bite is {hottest}, and there's still ice. Dig a hole, or stir it in."
    :lukewarm => "The coldest bite is {coldest}, and needs to be 70°. Stir it, or give it longer."
    :dried_out => "{served.dried_percent}% of it dried out. Pulse the power, or stir sooner."
    :slow => "It took {time}, and par is {par}. Arrange it before you start the clock."
    :perfect => "The coldest bite is {coldest}, and it took {time}, against a par of {par}."
  }
}

pub view Stars(count: Int) {
  <span class="stars" role="img" aria-label={count.with_noun("star", "stars")}>
    for k in 0..3 {
      if k < count { <span class="won">"★"</span> } else { <span>"☆"</span> }
    }
  </span>
}

pub view Headline(served: Verdict) {
  <div class="headline" role="status">
    <Stars count={verdict.stars_for(served.outcome)}/>
    <h2>{headline_for(served.outcome)}</h2>
    <p>{remarks_on(served, game.shown.dish)}</p>
  </div>
}

// Each button keeps its place, so that the second half of a double click can't land on another.
pub view ServingButtons() {
  live is_served = game.shown.verdict is not none

  <div class="serving">
    <button disabled={not @is_served} on.click={game.order(:put_back)}>"Put it back"</button>
    <button
      class="serve"
      class.is-ready={game.shown.status == :ready}
      disabled={@is_served}
      on.click={game.order(:serve)}
    >
      <Icon name={icons.utensils}/>
      "Serve"
    </button>
    <button
      class.is-ready={@is_served}
      disabled={not @is_served}
      on.click={game.order(:choose(game.shown.dish.next()))}
    >
      "Next dish"
    </button>
    <button disabled={not game.shown.has_started} on.click={game.order(:same_again)}>
      "Same again"
    </button>
  </div>
}
