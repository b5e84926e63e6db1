# Frozen in the Middle

Leftovers in a microwave oven, drawn in the browser by WebGPU. A dinner is about 2,000 morsels,
stacked on a plate that turns through a fixed pattern of strong and weak heating. Thawed spots soak
up the power and run away from the ice, so it's easy to serve something that's boiling at the edge
and frozen inside.

The page opens with a cook at work, who gets each dish wrong in haste and then right with care.
Press the food or any of the oven's keys to take over.

- Choose one of five dishes, and **spread, dig, stir or heap** it with the pointer, or Tab to the
  oven and use the arrow keys and Space. That opens the door, which stops the waves but not the
  clock. The clock starts with the power, and runs six times as fast as a real one.
- Use **full power, pulse it, or rest,** and stop the turntable to burn the pattern into the food.
- Watch the live **cutaway,** which follows the pointer or the coldest bite, or turn on the heat map.
- **Serve** it, and it's cut open on the table. It earns a star if it's ready, a second if no more
  than 10% has dried out, and a third if it's also within par. The browser keeps your stars.

To run it:

    stet run      # serves it at http://127.0.0.1:8080
    stet prove    # proves the claims
    stet test     # runs the tests, some of them in Chromium

## The rules

Heat is kept in whole millijoules, so the first rule is exact.

**These are proved:**

- **The ledger.** Heat absorbed always equals heat in the food plus heat lost to air and steam.
  Neither loss is ever negative or falls, and no morsel gives off more steam than it had water.
- **Ice** takes its full melting heat before warming further, and stays at 0 °C while it does.
- **The stars.** Dinner is ready, and earns a star, exactly when every morsel has reached 70 °C. It
  earns a second exactly when, as well, no more than 10% have dried out, and a third exactly when
  it's also within par. It's judged frozen exactly when some morsel has ice in it.
- **The verdict** is always true of the meal that's on the table, by the oven's clock and that
  dish's par. Nothing happens to a dinner while it's there.
- **The display's figures.** Until dinner is served, its status is Ready exactly when every morsel
  has reached 70 °C. The time, the coldest and hottest bites and the share that has dried out are
  the true ones. The ledger's four figures add up, and each is within a kilojoule of the truth.
- **The scores.** Of the player's orders, only taking a dinner out of the oven wins stars, and it
  wins those that the dinner has earned. Recording them leaves that dish with the better of its old
  and new stars, and the other dishes as they were. Nothing else on the page writes the scores.
- **The power.** The oven sends out 800 watts for its setting's part of every 20 seconds, and none
  while the door is open. The food never absorbs more than that, and absorbs nothing during a rest
  or while the door is open. A tool is only ever used with the door open.
- **The clock** starts with the power. After that it only stops while dinner is on the table, and
  not for the door or a rest. The food gets its turn to creep, cool and slump every half second.
- **The food.** Every morsel is always in exactly one place on the plate, and moving food changes no
  heat. A dinner that's frozen all through never slumps.
- **Creep.** When two morsels trade heat, one gains what the other loses, and it never runs from the
  colder to the hotter. It does cross any gap of 0.3 °C or more, and never overshoots that gap.
- **The waves.** A thawed morsel's thirst for power is at least five times that of one below
  freezing, each morsel weakens a beam that passes through it, and the power is divided in
  proportion to the morsels' appetites.

**The proofs stop here, and these are only tested:**

- Which morsels trade heat, how fast, and which ones slump. That each appetite is made of thirst,
  shielding and the pattern. These are compared with plain models, on generated heaps.
- That each morsel gets its own share, for the place that the plate has turned it to.
- The heat that warms each thawed food by a degree, and each setting's part of the pulse.
- Where a press opens the door, what each tool does, which way it pushes, and that ice is stiffer.
- That each dish is frozen in the middle when it's rushed, dries out on full power alone, and can
  earn three stars, and that its par is within a fifth of the careful cook's time.
- The page's own part: that its keys give the right orders, that it prints the proved figures in the
  right places, and that it saves the stars that were won, even if another tab has just saved more.
  Two tabs that save within a few milliseconds can still lose one dinner's stars.
- What's drawn. The tests read pixels of the plate, waves, frost, crust, peas, steam, spoon, cutaway,
  heat map and served dinner. Others check on the CPU that the picture follows each morsel, what the
  heat map's colors mean, and where there are bubbles and sparkles.

It isn't proved that the game never panics. Some indexes and sums are checked as it runs, and a test
plays it at random. No test checks the bell, or the look of the other three tools. The pictures were
checked on Chromium's software GPU, and not on a real one.

## What was decided

The brief leaves these open.

- "Hot enough" is 70 °C. Food starts at −18 °C, and a morsel is dried out once a tenth of its water
  has boiled away.
- The air only takes heat, and never gives any, so dinner doesn't thaw by itself.
- Morsels are stacked up to ten high, so that a meal has an inside to cut into. All the drawing is
  flat quads and fills. The served plate only looks solid because it's drawn as a stack of sheets.
- The melting and boiling heats are water's real ones. Conduction is a few times faster than in real
  food, so that a rest is worth taking, and shielding is a simple model of seven straight beams.
- Thawed food slumps if it's piled too steeply, and ice is stiffer to move.
- A dinner that the cook serves wins the player no stars. One that the player takes over, or puts
  back and serves again, is the player's.

## The code

It's all in site/src.

- **rules/** has no drawing or page in it. Start with morsel.stet and meal.stet, which hold the heat.
  pile.stet says where the morsels are, and oven.stet brings the two together.
- **picture/** has the shaders. Start with views.stet. There are no images or meshes.
- **page/** has the loop, in game.stet, and the controls.

The page uses Stet's look, icons, dialog and shortcuts. It leaves out tabs, since the dishes are
buttons that start a dinner again and have no panels. It leaves out tooltips and toasts, since the
advice has to stay in view, and on a touch screen too.
