// The most stars that the player has earned for each dish, which the browser keeps.
import json { Json }
import storage
import ../rules/dishes { Dish }

// The keys are the dishes' names.
data Scores { stars: Map<Text, Int> = Map() }
Scores is Json

live saved = storage.slot("scores", Scores {})

pub fn best_for(dish: Dish) -> Int { @saved.value.stars.get(dish.name) else 0 }

pub fn record(dish: Dish, stars: Int) {
  if stars > best_for(dish) { @saved.change(it => it.stars[dish.name] = stars) }
}
