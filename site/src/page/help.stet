// A short guide to the game, in a dialog.
import icons { Icon }
import widgets/dialog
import widgets/shortcuts
import ./game
import ./keys

pub view Help() {
  <button class="icon" aria-label="How it works" on.click={game.open_guide()}>
    <Icon name={icons.circle_question_mark}/>
  </button>
  if game.is_guide_open {
    <dialog.Dialog class="help" aria-label="How it works" on.close={game.close_guide()}>
      // A dialog scrolls to whatever has the focus, which would otherwise be Close, at its end.
      <h2 tabindex="-1" autofocus>"Why is it frozen in the middle?"</h2>
      <ul>
        <li>"The waves stand still, in strong and weak spots. The plate turns through them."</li>
        <li>"Thawed food soaks up five to nine times as much as ice, so it runs away."</li>
        <li>"Outer food shields inner food, and shields it more once it has thawed."</li>
        <li>"Ice waits at 0° until it has taken all of its melting heat."</li>
        <li>"Heat creeps between neighbors, so a rest or a stir evens things out."</li>
      </ul>
      <p>
        "You earn a star if the coldest bite is at 70°, a second if no more than 10% has dried out, "
        "and a third if you're also within par. Using a tool opens the door, which stops the waves "
        "but not the clock."
      </p>
      <p>
        "The lid holds up to 40 kJ of steam, and the rest escapes by its vent. Held steam drips "
        "back, which moistens dried food and warms its surface, so cover it and let it stand. "
        "Switching Lid off, using a tool or serving lets all the steam out for good."
      </p>
      <p>"Same again, or G, starts the dish over, laid out as it was when the clock started."</p>
      <p>
        "Without a mouse, Tab to the oven. The arrow keys move the tool, and Space holds it down."
      </p>
      <shortcuts.Sheet commands={keys.commands}/>
      <button on.click={game.close_guide()}>"Close"</button>
    </dialog.Dialog>
  }
}
