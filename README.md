# Frozen in the Middle

Leftovers in a microwave oven, drawn in the browser by WebGPU. A dinner is about 2,000 morsels,
stacked on a plate that turns through a fixed pattern of strong and weak heating. Thawed spots soak
up the power and run away from the ice, so it's easy to serve something that's boiling at the edge
and frozen inside.

The page opens with a cook at work, who gets each dish wrong in haste and then right with care.
Press the food, or any key but Heat map and Hurry, to take over.

- Choose one of five dishes, and **spread, dig, stir or heap** it with the pointer, or Tab to the
  oven and use the arrow keys and Space. That opens the door, which stops the waves but not the
  clock. The clock starts with the power, and runs six times as fast as a real one.
- Use **full power, pulse it, or rest,** and stop the turntable to burn the pattern into the food.
- Put the **lid** on to keep the steam in, and then let it stand, so that the water drips back.
- Watch the live **cutaway,** which follows the pointer or the coldest bite, or turn on the heat map.
- **Serve** it, and it's cut open on the table. It earns a star if it's ready, a second if no more
  than 10% has dried out, and a third if it's also within par. The browser keeps the stars
  of each dinner that's all your own work.
- Press **Same again,** or G, to try another timing with the food laid out as before.

To run it:

    stet run      # serves it at http://127.0.0.1:8080
    stet prove    # proves the claims
    stet test     # runs the tests, some of them in Chromium

## The rules

Besides the brief's rules, these must always hold:

- No stars are ever saved for a dinner that the cook has worked on, and a dinner that's all the
  player's saves exactly those it earns.
- Reading the guide never changes how a dinner turns out.
- The water that the morsels lack is always exactly the steam under the lid plus the steam that has
  escaped. A morsel only ever gets back its own held water.
- The lid holds at most 40 kJ after each half second, and nothing while it's off or lifted.
- The lid has no effect on a dinner that's never covered.
- After Same again, every morsel lies exactly where it lay when the clock started, at −18 °C and
  with all its water. Cooked the same way with no more strokes, it turns out exactly as it did the
  first time.
- If dinner isn't ready, the maps show its coldest bite as cold. If it's ready, they show nothing
  cold.
- A press from before the player began a dinner never moves its food.
- Saved stars never move or resize the picture or the panel.

Heat is kept in whole millijoules, so the ledger is exact.

**The lid** starts off for each new dinner, and can't be switched while dinner is on the table. The
cook never switches it. It doesn't alter the waves, the creep or the air's cooling. A morsel that
boils under it dries out as usual, but its steam is held, and counts as "in food". Every half
second, just after the waves and even during a rest:

1. A two-hundredth of each morsel's held steam condenses, rounded up, and that morsel gets the water
   back.
2. That steam's heat warms the food's surface. A morsel can take 5 mJ for each degree that it's
   below 100 °C, times its open faces, but no more than brings it to the boil. If there's too little
   for all, each gets the same fraction, rounded down. The rest is lost to air.
3. Anything held over 40 kJ escapes by the vent, from every morsel's steam in proportion.

Switching it off, opening the door or serving lets all its steam escape for good. Tools and serving
leave the switch on, and the lid goes back empty. A gauge shows what it holds while the switch is
on. The caption advises a rest if dinner is Ready but more than 10% dried out, the gauge shows 1 kJ
or more, and no more than 10% would be dried out with all the held water back.

**Same again** throws dinner away, from the oven or the table, and gives the same dish from the
freezer, laid out as it was when the clock started. Later strokes aren't kept, but any that are made
before the clock starts again are. The rest is as for any fresh dish. The button and G switch Auto
cook off. Until the clock has started the button is disabled, and G does nothing else.

**A held tool** stops when the player begins a dinner, by Same again, a dish's button or Next dish.
Any finger, button or key that's already down neither moves the food nor opens the door, until it's
let go and pressed again. While the clock is waiting, G begins no dinner, so a held tool goes on.

**The maps.** From above, in the heat map and on the served plate, the middle of a stack has the
color for Dried when all its morsels are at 70 °C or more and at least half have dried out. Any
other has its coldest morsel's color, since the cold matters more. In both cuts, a morsel under
70 °C that's cut through has its own color at its middle, even if it's dried. That's Ice while it
has any ice, and otherwise "0° to 70°". Colors blend between morsels, and take a moment to catch up.

**Serving,** by the button or S, scrolls the picture into view if the stars, the verdict or the plate
is partly off the screen. It waits half a second first, so that a double tap does no more than a
single one. The cook's serving never moves the page.

**These are proved.** The proofs are about the game's rules and figures. How the page hears a press,
rounds and prints a figure, draws the food and stores the stars is only tested.

- **The ledger.** Heat absorbed always equals heat in the food, with any steam under the lid, plus
  heat lost to air and steam. Neither loss is ever negative or falls, and no morsel lacks more water
  than it had. Heat that a boiling morsel absorbs turns to steam for as long as it has water.
- **The lid's water.** What the morsels lack is always exactly the steam under the lid plus the steam
  that has escaped, and a morsel only gets back its own held water. The lid holds at most 40 kJ
  after each half second, and nothing while it's off or lifted. Lifting it leaves each morsel as hot
  and as dry as it was.
- **The lid's three steps** are taken in order every half second that it holds steam, after the waves
  and before the creep. Each gives every morsel exactly what the rules above say. Counting a
  morsel's open faces is only tested.
- **The lid's switch.** Dinner is covered exactly while the switch is on, the door is shut and it
  isn't served. A new dinner starts with it off. Otherwise only a press changes it, and not on the
  table. The cook never presses it.
- **Same again** brings back the same morsels, each exactly where it lay when the clock started, at
  −18 °C and with all its water. The clock, the plate's turn and the ledger are at zero. The power
  is Rest, Turntable is on, Lid is off and the tool is unchanged. Until the clock has started, Same
  again leaves the dinner as it is. Choosing a dish always gives it as it comes.
- **Ice** takes its full melting heat before warming further, and stays at 0 °C while it does.
- **The stars.** Dinner is ready, and earns a star, exactly when every morsel has reached 70 °C. It
  earns a second exactly when, as well, no more than 10% have dried out, and a third exactly when
  it's also within par. It's judged frozen exactly when some morsel has ice in it.
- **The verdict** is always true of the meal that's on the table, by the oven's clock and that
  dish's par. Nothing happens to a dinner while it's there.
- **The display's figures.** Until dinner is served, its status is Ready exactly when every morsel
  has reached 70 °C. The time, the coldest and hottest bites and the share that has dried out are
  the true ones. The ledger's four figures add up, and each is within a kilojoule of the truth.
  The lid's gauge is right to the nearest kilojoule.
- **The advice to rest** is chosen exactly when the rule above says. That's no promise that the rest
  will work, since dinner may fall below 70 °C before enough water has dripped back.
- **Whose dinner it is.** The page's first dinner is the cook's, and so is any that the cook finds
  in the oven or puts there. It then stays the cook's, and the cook changes no other dinner. A dish
  that the player chooses is the player's. So is one that Same again gives, unless the cook has used
  a tool on it while the clock was waiting, at any time since the dish was chosen. So the player's
  dinner never has a layout that the cook made.
- **The scores.** The player wins stars only by serving their own dinner, and wins just those that it
  has earned. Only those are sent to be saved, for that dish, so the cook's dinner saves none.
  Only the code that saves them can reach the browser's storage. Different wins have different keys
  there, so one can't replace another. A dish's score is the best of its wins and of what an earlier
  version had saved.
- **The power.** The oven sends out 800 watts for its setting's part of every 20 seconds, and none
  while the door is open. At no moment does the food absorb more than that, so it absorbs nothing
  during a rest, between pulses or while the door is open. A tool is only used with the door open.
- **The clock** starts with the power. After that it runs through rests and with the door open, and
  stops while dinner is on the table. The food gets its turn to creep, cool and slump every half
  second. (The page also pauses everything while its tab is hidden, its GPU is away or the guide
  is open.)
- **The food.** Every morsel is always in exactly one place on the plate, and moving food changes no
  heat. A dinner that's frozen all through never slumps. Any two stacks can swap a morsel, as Stir
  needs, however full they are.
- **The tool** is held down exactly while the page has a record of some press on the picture, and
  lifting one finger, button or key never ends another's press. When the player begins a dinner, no
  record is left of a press from before it, and no other order ends a press. Recording each press,
  and which came before an order, is only tested.
- **Creep.** When two morsels trade heat, one gains what the other loses, and it never runs from the
  colder to the hotter. If they're 0.3 °C or more apart some does cross, but never so much that the
  colder becomes the hotter.
- **The waves.** A thawed morsel has at least five times the thirst for power of one below freezing,
  and any morsel weakens a beam that passes through it. Power is shared out in proportion to each
  morsel's appetite. Working that out from its thirst, its shielding and the pattern is only tested,
  and so it's only tested that thawed spots run away and that outer food shields inner food.
- **What the maps point out.** A morsel or a stack counts as Ice exactly when it has any ice, and as
  ready exactly when all of it is at 70 °C or more. A stack counts as dried exactly when, as well,
  at least half its morsels have dried out. The bite that's picked for the ring is a coldest one. A
  tie goes to the least thawed, then to the tallest stack, and then to the nearest to the center.
  Measuring the thaw and that distance is only tested, and so is drawing each in its color.

**The proofs stop here, and these are only tested:**

- Which morsels trade heat, how fast, and which ones slump, and each morsel's appetite for power.
  These are compared with plain models, on generated heaps.
- That the food absorbs any power at all, and that each morsel gets its own share, for the place
  that the plate has turned it to.
- That a dinner that's never covered turns out as it did before there was a lid, to the millijoule,
  for six recorded dinners. That arranging, covering and standing can earn three stars.
- That a dinner that's cooked the same way after Same again turns out the same to the millijoule, for
  each dish. That the button waits for the clock, that it and G send the cook away, and that the
  chart starts over while Heat map and Hurry stay.
- The heat that warms each thawed food by a degree, and each setting's part of the pulse.
- Where a press opens the door, what each tool does, which way it pushes, and that ice is stiffer.
  Which of several fingers has the tool, and where the arrow keys take it.
- That each dish is frozen in the middle when it's rushed, dries out on full power alone, and can
  earn three stars, and that its par is within a fifth of the careful cook's time.
- The page's own part: that its keys give the right orders, that it prints the proved figures in the
  right places, that the bell rings when dinner is ready, and that each win is saved under its key
  and read back, even if two tabs serve at once.
- That the cook only works while Auto cook is on, and that the caption says when the cook has helped,
  gives the advice to rest, and is clear of the plate on a phone that's held either way. That no
  button moves when the lid's gauge appears or the clock starts, and that the display's labels are
  apart and each on one line on a phone.
- That serving brings the result into view, and moves the page only when it has to. That saved stars
  move nothing.
- That the guide opens at its heading, that it stops the clock, the plate, the cook, a held tool and
  the shortcuts, and that the cook serves the very same dinner however often it's read.
- What's drawn. The tests read pixels of the plate, waves, frost, crust, peas, steam, spoon, cutaway,
  heat map, dried food, ring, lid, mist, served dinner and the holes that Same again keeps. Others
  check on the CPU that the picture follows each morsel, what the heat map's colors mean, each tool's
  shape, where there are bubbles, sparkles and drops, and when the lid vents and puffs.
- That the maps show the cold. Pixels are read at the middles of stacks and of cut morsels, for four
  dinners, and any cut through a generated heap is worked out on the CPU.

It isn't proved that the game never panics. Some indexes and sums are checked as it runs, and tests
play both the kitchen and the page at random. No test listens to the bell's sound. The pictures were
checked on Chromium's software GPU, and not on a real one.

## What was decided

The brief leaves these open.

- "Hot enough" is 70 °C. Food starts at −18 °C, and a morsel is dried out once a tenth of its water
  has boiled away.
- The air only takes heat, and never gives any, so dinner doesn't thaw by itself.
- Morsels are stacked up to ten high, so that a meal has an inside to cut into. All the drawing is
  flat quads and fills. The served plate only looks solid because it's drawn as a stack of sheets.
- The melting and boiling heats are water's real ones. Conduction is a few times faster than in real
  food, so that a rest is worth taking, and shielding is a simple model of seven straight beams.
- Thawed food slumps if it's piled too steeply, and ice is stiffer to move.
- A dinner is the cook's once the cook has been at work on it in the oven, however briefly. So are
  the lasagne that the page opens with, and any dish that the cook moves on to. It stays the cook's
  if the player takes over, or puts it back and serves it again. It's judged as any other, but its
  stars aren't saved, and the caption says so while the cook is off. Stars that were saved earlier
  stay.
- A dinner that the player starts, by a dish's button or by Next dish, is the player's. Switching
  the cook on while it's on the table doesn't change that.
- If the cook used a tool before the clock started, Same again brings that work back. So that dinner
  is the cook's, however often it's repeated or arranged further. Any other that it gives is the
  player's, even if the cook had worked on the one that was thrown away.
- A reload, Same again or a press on a dish throws the dinner away without asking, since a dinner is
  short and trying again should be quick.
- Space only presses the tool as it goes down on the oven, and its repeats do nothing.
- "How it works" always opens at its heading. The kitchen waits while it's open, and then goes on
  without catching up. Opening it doesn't take over from the cook. The shortcuts do nothing
  meanwhile, so the settings can't change.
- A cut goes through a morsel if it's within half a morsel's width of its middle. The waves, the
  cut's dashes and steam pass behind the maps' colors. Only the ring and the tool are drawn over
  them.
- The ring goes to the coldest bite, and so does the cut unless the pointer is over the plate. Of
  two that are melting, the one with more of its ice left is the colder. A tie goes to the tallest
  stack, and then to the one nearest the plate's center.
- The cook leaves Turntable alone, even if the player has switched it off. Each new dinner has it on.
- The bell rings each time the player's dinner becomes Ready, so it can ring again after a dinner has
  slipped under 70 °C between pulses. It's silent while Auto cook is on.
- In high contrast, the colors in the cutaway's key are lost. The maps keep theirs.
- The steam's heat goes by tenths of a degree. What each morsel keeps at the vent is rounded down, so
  a venting lid holds a joule or two less than 40 kJ.
- The lid's gauge is beside its switch. On the table it stays, at 0, if the switch is on. L takes
  over from the cook there too, as the power keys do, though it changes nothing else.
- A puff is thicker the fuller the lid was. A dinner that's thrown away gives none.
- The ledger rounds its running totals, so that the four figures add up. So "to air" can show one
  more or less as steam escapes, though the loss itself never falls.
- In a window that's over 760 pixels wide and at most 520 high, the caption is beside the picture.
- A dish's stars are under its name, inside a button that's the same size without them.
- Same again shares Serve's row, so that the panel is no taller. In a window that's at most 380 pixels
  wide, the display's three figures are under the clock.
- Tests are enough for panics, and for whether creep, slump, tools and waves do anything.
- If several fingers press, the earliest that's on the plate has the tool.

## The code

It's all in site/src.

- **rules/** has no drawing or page in it. Start with morsel.stet and meal.stet, which hold the heat.
  pile.stet says where the morsels are, and oven.stet brings the two together. lid.tests cooks whole
  dinners under the lid, and again.tests cooks them twice.
- **picture/** has the shaders. Start with views.stet. There are no images or meshes.
- **page/** has the loop, in game.stet, and the controls.
- The page's tests are in app.tests, screens.tests and held.tests. maps.tests has the checks that
  compare the drawn maps with a kitchen of their own.

The page uses Stet's look, icons, dialog and shortcuts. It leaves out tabs, since the dishes are
buttons that start a dinner again and have no panels. It leaves out tooltips and toasts, since the
advice has to stay in view, and on a touch screen too.
