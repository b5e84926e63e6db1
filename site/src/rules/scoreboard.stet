// The most stars that the player has earned for each dish.
import json { Json }
import ./dishes { Dish }

// The keys are the dishes' names.
pub type Scores { stars: Map<Text, Int> = Map() }
  // Nothing ever takes a star away.
  claim every method {
    every dish: Dish { @best_for(dish) >= old @best_for(dish) }
  }

pub Scores is Json

pub fn Scores.new() -> Scores { Scores {} }

pub fn Scores.best_for(self, dish: Dish) -> Int { @stars.get(dish.name) else 0 }

pub fn Scores.record(edit self, dish: Dish, stars: Int) {
  claim @best_for(dish) == max(old @best_for(dish), stars)
  claim every other: Dish { other == dish or @best_for(other) == old @best_for(other) }

  if stars > @best_for(dish) { @stars[dish.name] = stars }
}

// The stars that one dinner won.
pub data Win { dish: Dish, stars: Int }

pub Win is Json

// The name that it's saved under.
pub fn Win.key(self) -> Text { "{@dish.name}-{@stars}" }

// Saving a win can only replace the same win, so tabs may save in any order.
pub proof fn keys_differ(one: Win, other: Win) {
  claim (one.key() == other.key()) == (one == other)
}

pub fn Scores.with_wins(self, wins: [Win]) -> Scores {
  // Each dish has the most stars that it had before or has won since, and no more.
  claim every win in wins { result.best_for(win.dish) >= win.stars }
  claim every dish: Dish {
    result.best_for(dish) >= @best_for(dish)
      and (result.best_for(dish) == @best_for(dish)
        or any win in wins { win.dish == dish and win.stars == result.best_for(dish) })
  }

  var scores = copy self
  for win in wins { scores.record(win.dish, win.stars) }
  scores
}

test "saved scores are read as they were written, and keep each dish's best" {
  var scores = json.decode<Scores>(`{"stars":{"stew":2}}`)
  for (dish, stars) in [(Dish.stew, 1), (:curry, 1), (:curry, 3), (:curry, 2), (:lasagne, 0)] {
    scores.record(dish, stars)
  }

  expect json.encode(scores) == `{"stars":{"stew":2,"curry":3}}`
}

test "wins are saved in a form that lasts, and the best of them counts" {
  win = Win { dish: :stew, stars: 2 }
  expect win.key() == "stew-2" and json.encode(win) == `{"dish":"stew","stars":2}`

  scores = json.decode<Scores>(`{"stars":{"stew":1,"curry":3}}`)
    .with_wins([win, Win { dish: :stew, stars: 1 }, Win { dish: :curry, stars: 2 }])
  expect Dish.all.map(it => scores.best_for(it)) == [0, 3, 2, 0, 0]
}

// A dish that was renamed would lose its saved stars.
expect Dish.all.map(it => it.name) == ["lasagne", "curry", "stew", "macaroni", "sausages"]
