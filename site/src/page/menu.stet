// The dishes to choose from.
import ../rules/dishes { Dish }
import ./game

pub view Menu() {
  <nav class="menu" aria-label="Leftovers">
    for dish in Dish.all {
      <button aria-pressed={game.shown.dish == dish} on.click={game.order(:choose(dish))}>
        {dish.title}
      </button>
    }
  </nav>
}
