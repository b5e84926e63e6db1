# Frozen in the Middle

This is a game about reheating leftovers in a microwave oven. It shows why a dinner can be boiling
at the edge and frozen inside. A dinner is about 2,000 morsels, stacked on a plate that turns
through a fixed pattern of strong and weak heating. Thawed spots soak up the power and run away from
the ice. There are five dishes, and your job is to get every bite of one hot, in good time and
without drying it out.

## Cook a dinner

Run `stet run`, and open http://127.0.0.1:8080 in a browser that has WebGPU. The page opens with a
cook at work, who rushes each dish and then tries it again with care. The second try is better, but
it doesn't always earn three stars. Choosing a dish takes over from the cook, so try this one:

1. Press **Sausage and mash,** then **Lid,** and then **Full.** Leave the food alone.
2. Press **Rest** when the clock reads 7:30, which takes 75 real seconds. Anywhere from 7:00 to 7:50
   will do. The food is dry by now, but the steam under the lid drips back into it.
3. Press **Serve** when the display says Ready. That's at about 10:40, with 1% dried out.

You win three stars and "Piping hot all through", with the words "The coldest bite is 70°, and it
took 10:40, against a par of 13:00." **Next dish** gives you Lasagne. Try holding the pointer on its
middle to dig a hole before you choose a power. "How it works" has more advice, and lists the
keyboard's shortcuts.

## What's proved, and what's only tested

`stet prove` proves the claims in the code, for every input. `stet test` runs the tests, some of
them in Chromium. The numbers and the names in bold refer to [the rules](#the-rules).

- Rules 1 to 5 are proved, and so is the first sentence of rule 7.
- For **the food,** it's proved that moving it loses no morsel and no heat, that it boils and trades
  heat as the rules say, and that a frozen dinner never slumps. Which morsels trade heat or slump,
  and how fast, is only tested, against plain models.
- For **the waves,** the thirst, the weakening of a beam and the sharing by appetite are proved.
  Working out each appetite is compared with a plain model. So it's only tested that thawed spots
  run away, that outer food shields inner food, and that the food absorbs any power at all.
- For **the oven,** the power is proved, and so is when the clock starts and that the door and rests
  don't stop it. Its speed, the page's pauses and each setting's part of the pulse are only tested.
- For **the lid,** the switch and the three steps are proved. So is when a rest is advised, and that
  the cook never presses Lid. Counting a morsel's open faces is only tested.
- The **stars** and the verdict are proved true of the dinner on the table.
- It's proved which orders **begin a dinner,** and how its food, clock, ledger, power, Turntable and
  Lid start.
- It's proved **whose dinner it is,** so the player's never has a layout that the cook made. So is
  rule 8, as far as what's sent to be saved, and that a dish's score is its best. Only the code that
  saves stars can reach the browser's storage, and no win can replace a different one there. Storing
  them and reading them back is only tested.
- The **display's** figures are proved to be the true ones, or as near as its rules say.
- It's proved that **the tool** is down exactly while the page has a record of some press, and that
  lifting one press ends no other. Beginning a dinner is proved to end the earlier presses, and
  other orders to end none. Hearing each press is only tested, so rule 9 rests on tests too.
- For **the maps,** it's proved which color each morsel and stack is due, and which bite is the
  coldest. Measuring the thaw and the distance that break a tie is only tested.

Everything else is only tested. That includes rules 6, 10, 11 and 12, what each tool does, how each
dish turns out, when the cook is sent away, and all that the page hears, prints, lays out and draws.
The tests read pixels back from Chromium's software GPU. Nothing has been tried on a real GPU, and
no test listens to the bell. It isn't proved that the game never panics, so tests play both the
kitchen and the page at random.

## The rules

### These must always hold

1. Heat absorbed equals heat in the food, with any steam under the lid, plus heat lost to air and
   steam. Neither loss is ever negative or falls. Heat is kept in whole millijoules, so this is
   exact.
2. Ice takes its full melting heat before warming further, and stays at 0 °C while it does.
3. Dinner is ready exactly when every morsel has reached 70 °C.
4. The water that the morsels lack is exactly the steam under the lid plus the steam that has
   escaped. A morsel never lacks more than it had, and only ever gets back its own held water.
5. The lid holds at most 40 kJ after each half second, and nothing while it's off or lifted.
6. The lid has no effect on a dinner that's never covered.
7. After Same again, every morsel lies exactly where it lay when the clock started, at −18 °C and
   with all its water. Cooked the same way with no more strokes, it turns out exactly as before.
8. No stars are saved for the cook's dinner, and the player's saves exactly those that it earns.
9. A finger, button or key that was already down when the player began a dinner never moves its food
   or opens its door, until it's let go and pressed again.
10. If dinner isn't ready, the maps show its coldest bite as cold. If it's ready, they show nothing
    cold.
11. Reading the guide never changes how a dinner turns out.
12. Saved stars never move or resize the picture or the panel.

### The food

- It starts at −18 °C, in stacks up to ten high. Every morsel is always in exactly one place on the
  plate, and moving it changes no heat.
- The melting and boiling heats are water's real ones. Heat that a boiling morsel absorbs turns to
  steam for as long as it has water, and it's dried out once a tenth of that has gone.
- Every half second, heat creeps between morsels that touch. One gains what the other loses, and it
  never runs from the colder to the hotter. Some always crosses a gap of 0.3 °C or more, but never
  so much that they change places. It's a few times faster than in real food, so that a rest helps.
- The air only takes heat, so dinner doesn't thaw by itself.
- Thawed food slumps if it's piled too steeply, and ice holds its shape.

### The waves and the oven

- Power is shared out in proportion to each morsel's appetite, which comes from its thirst, its
  shielding and the pattern. A thawed morsel has at least five times the thirst of one below
  freezing. Shielding is a simple model of seven straight beams, which any morsel weakens.
- The oven sends out 800 watts for its setting's part of every 20 seconds, and none while the door
  is open. At no moment does the food absorb more than that.
- The clock starts with the power, and runs six times as fast as a real one, or eighteen with Hurry
  while the door is shut. It runs through rests and with the door open. It stops while dinner is on
  the table, the tab is hidden or the GPU is away.
- With Turntable off, the plate stands still and the pattern burns into the food.

### The tools

- Hold the pointer on the food to spread, dig, stir or heap it. That opens the door. Ice is stiffer
  to move, and any two stacks can be stirred together, however full they are.
- Without a pointer, Tab to the oven and use the arrow keys and Space. Space only presses the tool
  as it goes down on the oven, and its repeats do nothing.
- If several fingers press, the earliest that's on the plate has the tool.

### The lid

Dinner is covered while Lid is on, the door is shut and it isn't served. Lid can't be switched while
dinner is on the table. It doesn't alter the waves, the creep or the air's cooling. A morsel that
boils under it dries out as usual, but its steam is held. Every half second, even during a rest,
three steps come after the waves and before the creep:

1. A two-hundredth of each morsel's held steam condenses, rounded up, and that morsel gets the water
   back.
2. That steam's heat warms the food's surface. A morsel can take 5 mJ for each degree that it's
   below 100 °C, counted in tenths, times its open faces, but no more than brings it to the boil. If
   there's too little for all, each gets the same fraction, rounded down. The rest is lost to air.
3. Anything held over 40 kJ escapes by the vent, from every morsel's steam in proportion. What each
   keeps is rounded down, so a venting lid holds a joule or two less.

Switching it off, opening the door or serving lets all its steam escape for good, and leaves each
morsel as hot and as dry as it was. The puff is thicker the fuller the lid was, and a dinner that's
thrown away gives none. Tools and serving leave the switch on, and the lid goes back empty. While
the switch is on, a gauge beside it shows what it holds, to the nearest kilojoule.

The caption advises a rest if dinner is ready but more than 10% dried out, the gauge shows 1 kJ or
more, and no more than 10% would be dried out with all the held water back. That's no promise, since
dinner may fall below 70 °C first.

### Serving and stars

- A served dinner is cut open on the table, and nothing happens to it until it's put back.
- It earns a star if it's ready, a second if no more than 10% of its morsels have dried out as well,
  and a third if it's also within its dish's par. It's judged frozen if any morsel has ice in it.
- The browser keeps each dish's best stars, including those that an earlier version saved. They're
  shown in its button, under its name.
- The player's serving scrolls the picture into view if the stars, the verdict or the plate is
  partly off the screen. It waits half a second first, so that a double tap does no more than a
  single one. The cook's serving never moves the page.

### Beginning a dinner

- A dish's button or Next dish gives a dish as it comes. Same again, or G, gives the same dish as it
  was laid out when the clock started, so later strokes are lost. Each of them, like a reload,
  throws the last dinner away without asking.
- Until the clock has started, Same again is disabled and G begins no dinner.
- A new dinner has its clock, its chart, the plate's turn and the ledger at zero. The power is Rest,
  Turntable is on and Lid is off. The tool, Heat map and Hurry stay as they were.

### The cook, and whose dinner it is

- The cook works while Auto cook is on, and never switches Lid or Turntable.
- Any control but Heat map, Hurry and "How it works" switches Auto cook off. A shortcut does the
  same as its button, and does this much even while that button is disabled. So does a press on the
  picture with a finger or any mouse button, and an arrow key or Space on the oven, unless Ctrl, Alt
  or Meta is down. Other keys leave the cook at work.
- A dinner is the cook's once the cook has been at work on it in the oven, however briefly. So are
  the lasagne that the page opens with, and any dish that the cook moves on to. It stays the cook's
  if the player takes over, or puts it back and serves it again. It's judged as any other, and while
  the cook is off the caption says that its stars won't be kept.
- A dinner that the player begins is the player's, and the cook leaves it alone while it's on the
  table. The exception is Same again, if the cook has used a tool while the clock was waiting, at
  any time since the dish was chosen. That brings the cook's work back, so the dinner is the cook's.

### The maps

- From above, in the heat map and on the served plate, the middle of a stack has the color for Dried
  when all its morsels are at 70 °C or more and at least half have dried out. Any other has its
  coldest morsel's color, since the cold matters more.
- A cut goes through a morsel if it's within half a morsel's width of its middle. In the cutaway and
  on the table, one that's under 70 °C has its own color there, even if it's dried. That's Ice while
  it has any ice, and otherwise "0° to 70°".
- The ring goes to the coldest bite, and so does the cut unless the pointer is over the plate. A tie
  goes to the least thawed, then to the tallest stack, and then to the nearest to the center.
- Colors blend between morsels, and take a moment to catch up. Only the ring and the tool are drawn
  over them. In high contrast the maps keep their colors, but the cutaway's legend loses its own.

### The display and the page

- The display shows the time, the coldest and hottest bites and the share that has dried out. The
  ledger's four figures add up, and each is within a kilojoule of the truth. It rounds its running
  totals, so "to air" can show one more or less as steam escapes.
- The chart's time axis runs to the dish's par, and stretches if dinner takes longer.
- The bell rings each time dinner becomes ready while Auto cook is off. So it can ring again after a
  dinner has slipped under 70 °C between pulses.
- The guide, "How it works", always opens at its heading. While it's open the shortcuts do nothing,
  and the kitchen waits, and then goes on without catching up.
- No button moves when the lid's gauge appears or the clock starts. Same again shares Serve's row.
- On a phone the caption is clear of the plate, and the display's labels are apart. In a window
  that's over 760 pixels wide and at most 520 high, the caption is beside the picture. In one that's
  at most 380 wide, the display's three figures are under the clock.

## The code

It's all in site/src. A module's own tests are beside it.

- **rules/** has no drawing or page in it. Start with morsel.stet and meal.stet, which hold the
  heat. pile.stet says where the morsels are, oven.stet brings the two together, and kitchen.stet
  takes a dinner from the freezer to the table. orders.stet says which orders begin a dinner, and
  owner.stet whose it is. The tests share samples.tests, heaps.tests and cooking.tests.
- **picture/** has the shaders. Start with views.stet. There are no images or meshes, and the served
  plate only looks solid because it's drawn as a stack of flat sheets.
- **page/** has the loop, in game.stet, and the controls. pointer.stet and keys.stet hear the
  player, and player.stet carries out what's asked.
- **tests/** has the page's tests, in a file for each subject. They share helpers.tests. Add any
  check that draws to the one test in drawing.tests, since two that draw at once are many times
  slower.

The page uses Stet's look, icons, dialog and shortcuts. It leaves out tabs, since the dishes are
buttons that start a dinner again and have no panels. It leaves out tooltips and toasts, since the
advice has to stay in view, and on a touch screen too.
