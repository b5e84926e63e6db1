// The player's scores, which the browser keeps.
import storage
import ../rules/dishes { Dish }
import ../rules/scoreboard { Scores }

live saved = storage.slot("scores", Scores())

pub fn best_for(dish: Dish) -> Int { @saved.value.best_for(dish) }

// The stars are compared with the newest scores, since another tab may have just saved better ones.
pub fn record(dish: Dish, stars: Int) {
  if stars > 0 { @saved.change(it => it.record(dish, stars)) }
}
