// A line in the corner of the window, which says what the cook is doing or what to do next.
import ../rules/cook { Job, Style }
import ./game
import ./readout { Status }

table story_of(style: Style, job: Job) -> Str {
  :hasty   | :admiring  => "The hasty cook will try again, with more care."
  :hasty   | _          => "The hasty cook uses full power, and will serve as soon as it bubbles."
  :careful | :digging   => "The careful cook digs a hole, so that there's no middle."
  :careful | :spreading => "The careful cook spreads the food into a ring."
  :careful | :heating   => "The careful cook eases off the power as the food nears boiling."
  :careful | :stirring  => "The careful cook stirs the hottest food into the coldest."
  :careful | :admiring  => "The careful cook has served."
}

table hint_for(status: Status, needs_rest: Bool) -> Str {
  :waiting | _     => "Arrange the food, and then choose a power. The clock waits until you do."
  :ready   | true  => "Hot enough, but dry. Rest it under the lid, and the steam will drip back."
  :ready   | false => "Every bite has reached 70°. Serve it now!"
  :served  | _     => "Move over the plate to cut somewhere else."
  _        | _     => "Get the coldest bite to 70°, with no more than 10% dried out."
}

pub view Caption() {
  <p class="caption">
    if game.cook is some(cook) {
      {story_of(cook.style, cook.job)}
      <small>"Press the food to take over."</small>
    } else {
      {hint_for(game.shown.status, game.shown.needs_rest())}
      if game.is_cooks_dinner {
        <small>
          "The cook helped, so this dinner's stars won't be kept. Choose a dish to start your own."
        </small>
      }
    }
  </p>
}
