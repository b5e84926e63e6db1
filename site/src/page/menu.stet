// The dishes to choose from, with the stars that each has earned.
import ../rules/dishes { Dish }
import ./game
import ./review { Stars }
import ./scores

pub view Menu() {
  <nav class="menu" aria-label="Leftovers">
    for dish in Dish.all {
      <button aria-pressed={game.shown.dish == dish} on.click={game.order(:choose(dish))}>
        <span class="dish">{dish.title}</span>
        if scores.best_for(dish) > 0 { <Stars count={scores.best_for(dish)}/> }
      </button>
    }
  </nav>
}
