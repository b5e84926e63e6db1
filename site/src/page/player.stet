// What the player has asked for: the orders that wait for the next frame, and the presses that hold
// the tool.
import shading { Vec2 }
import ../rules/kitchen { Kitchen }
import ../rules/orders { Order }
import ../rules/owner { Owner }
import ./hands { Hands, Source }
import ./scores
import ./scrolling

// `other_press` is by a mouse button that doesn't work the tool, and `steer` is by an arrow key.
// `hover` is where the tool stays, or none if it has gone.
pub type Input =
  | order(Order)
  | press(source: Source, at: Vec2)
  | other_press
  | steer(to: Vec2)
  | move(source: Source, at: Vec2)
  | release(source: Source, hover: Vec2?)

// Whether it sends the cook away.
pub fn Input.takes_over(self) -> Bool {
  match self {
    :order(_) | :press(_, _) | :other_press | :steer(_) => true
    :move(_, _) | :release(_, _) => false
  }
}

// An order that's waiting for the next frame, and how many presses had been made when it was given.
pub type Request { order: Order, presses_before: Int }

pub var hands = Hands()
var requests: List<Request> = []

pub fn record(input: Input) {
  match input {
    :order(order) => @requests.push(Request { order, presses_before: @hands.presses_made })
    :press(source, at) => @hands.press(source, at)
    :other_press => {}
    :steer(to) => @hands.move(:keyboard, to)
    :move(source, at) => @hands.move(source, at)
    :release(source, hover) => @hands.release(source, hover)
  }
}

// Who will own the dinner once the waiting orders have been obeyed.
pub fn next_owner(owner: Owner, has_started: Bool) -> Owner {
  var next = owner
  for request in @requests { next = next.after_order(request.order, has_started) }
  next
}

pub fn take_requests() -> List<Request> { replace(edit @requests, []) }

// Only the player's orders come this way, so the cook's never save a star or scroll the page.
pub fn carry_out(edit kitchen: Kitchen, request: Request) {
  was_served = kitchen.verdict is not none
  obey(edit kitchen, edit @hands, request)
  scrolling.follow_order(was_served, kitchen.verdict is not none)
}

fn obey(edit kitchen: Kitchen, edit presses: Hands, request: Request) {
  // The stars that the order wins are saved for its own dish, and no others are.
  claim Kitchen.obey_player.calls.size == 1 and scores.record.calls.size == 1
  claim before scores.record(_, stars) { last Kitchen.obey_player(_, request.order) returned stars }
  claim scores.record(kitchen.dish, _) called

  // No stars are ever saved for the cook's dinner.
  claim if old kitchen.owner != :player { scores.record(_, 0) called }

  // No press from before a dinner was begun is still down in it. Other orders end no press.
  claim if request.order is :choose(_)
      or (request.order == :same_again and old kitchen.oven.steps > 0) {
    not presses.holds_any_of_first(request.presses_before)
  } else {
    identical(presses, old presses)
  }

  if request.order.begins_dinner(kitchen.has_started()) {
    presses.end_first(request.presses_before)
  }

  stars = kitchen.obey_player(request.order)
  scores.record(kitchen.dish, stars)
}
