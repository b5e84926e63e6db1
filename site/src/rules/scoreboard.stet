// The most stars that the player has earned for each dish.
import json { Json }
import ./dishes { Dish }

// The keys are the dishes' names.
pub type Scores { stars: Map<Text, Int> = Map() }
  // Nothing ever takes a star away.
  claim every method {
    every dish: Dish { @best_for(dish) >= old @best_for(dish) }
  }

pub Scores is Json

pub fn Scores.new() -> Scores { Scores {} }

pub fn Scores.best_for(self, dish: Dish) -> Int { @stars.get(dish.name) else 0 }

pub fn Scores.record(edit self, dish: Dish, stars: Int) {
  claim @best_for(dish) == max(old @best_for(dish), stars)
  claim every other: Dish { other == dish or @best_for(other) == old @best_for(other) }

  if stars > @best_for(dish) { @stars[dish.name] = stars }
}

test "saved scores are read as they were written, and keep each dish's best" {
  var scores = json.decode<Scores>(`{"stars":{"stew":2}}`)
  for (dish, stars) in [(Dish.stew, 1), (:curry, 1), (:curry, 3), (:curry, 2), (:lasagne, 0)] {
    scores.record(dish, stars)
  }

  expect json.encode(scores) == `{"stars":{"stew":2,"curry":3}}`
}

// A dish that was renamed would lose its saved stars.
expect Dish.all.map(it => it.name) == ["lasagne", "curry", "stew", "macaroni", "sausages"]
