// The player's scores, which the browser keeps.
import storage
import ../rules/dishes { Dish }
import ../rules/scoreboard { Scores, Win }

// A browser has no lock on its storage, so each win has its own record, which no other can replace.
live wins = storage.records<Win>("wins")

// Earlier versions of the page kept all the stars here. They still count, but none are added.
live earlier = storage.slot("scores", Scores())

live best = @earlier.value.with_wins(@wins.all.values())

pub fn best_for(dish: Dish) -> Int { @best.best_for(dish) }

pub fn record(dish: Dish, stars: Int) {
  win = Win { dish, stars }
  if stars > 0 { @wins.set(win.key(), win) }
}
