// Whose dinner it is. Only the player's wins stars.
import ./orders { Order }

// With `cook_and_layout`, the cook also helped to lay the food out before the clock started.
pub type Owner = player | cook | cook_and_layout

// A new dinner is the player's, unless it brings back the cook's layout.
pub fn Owner.after_order(self, order: Order, has_started: Bool) -> Owner {
  is_cooks_layout_kept = order == :same_again and self == :cook_and_layout
  if order.begins_dinner(has_started) and not is_cooks_layout_kept { :player } else { self }
}

// Any dinner that the cook finds in the oven, or puts there, is the cook's.
pub fn Owner.after_cook_tends(self) -> Owner {
  if self == :player { :cook } else { self }
}

// Same again brings back only the strokes that were made before the clock started.
pub fn Owner.after_cooks_stroke(self, has_started: Bool) -> Owner {
  if has_started { @after_cook_tends() } else { :cook_and_layout }
}
