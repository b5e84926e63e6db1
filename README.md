# Frozen in the Middle

Leftovers in a microwave oven, drawn in the browser by WebGPU. A dinner is about 2,000 morsels,
stacked on a plate that turns through a fixed pattern of strong and weak heating. Thawed spots soak
up the power and run away from the ice, so it's easy to serve something that's boiling at the edge
and frozen inside.

The page opens with a cook at work, who gets each dish wrong in haste and then right with care.
Press the food or any of the oven's keys to take over.

- Choose one of five dishes, and **spread, dig, stir or heap** it with the pointer. That opens the
  door, which stops the waves but not the clock. The clock starts with the power, and runs six times
  as fast as a real one.
- Use **full power, pulse it, or rest,** and stop the turntable to burn the pattern into the food.
- Watch the live **cutaway,** which follows the pointer or the coldest bite, or turn on the heat map.
- **Serve** it, and it's cut open on the table. It earns a star if it's ready, a second if no more
  than 10% has dried out, and a third if it's also within par. The browser keeps your stars.

To run it:

    stet run      # serves it at http://127.0.0.1:8080
    stet prove    # proves the claims
    stet test     # runs the tests, some of them in Chromium

## The rules

Heat is kept in whole millijoules, so the first rule is exact.

**These are proved:**

- Heat absorbed always equals heat in the food plus heat lost to air and steam. Neither loss is ever
  negative, and no morsel gives off more steam than it had water. The four figures that are worked
  out for the page's ledger add up too, and each is within a kilojoule of the truth.
- Ice takes its full melting heat before warming further, and stays at 0 °C while it does.
- Dinner is ready, and earns a star, exactly when every morsel has reached 70 °C. It's judged frozen
  exactly when some morsel has ice in it.
- The food never absorbs more than the oven counts as sent out, and absorbs nothing during a rest or
  while the door is open.
- Every morsel is always in exactly one place on the plate, and moving food changes no heat.
- When two morsels trade heat, it never runs from the colder to the hotter.
- A thawed morsel's thirst for power is at least five times that of one below freezing, and each
  morsel weakens a beam that passes through it.

**These are only tested:**

- That the power is shared by thirst, shielding and the pattern, and that full power is 800 watts.
- That heat does creep, and to the right neighbors, and what each tool does.
- That each dish is frozen in the middle when it's rushed, dries out on full power alone, and can
  earn three stars.
- What's drawn, and what the page says. The tests read pixels of the plate, waves, frost, crust,
  peas, steam, spoon, cutaway, heat map and served dinner.

No test checks the bell's sound, or the look of the bubbles, the sparkles or the other three tools.
The pictures were checked on Chromium's software GPU, and not on a real one.

## What was decided

The brief leaves these open.

- "Hot enough" is 70 °C. Food starts at −18 °C, and a morsel is dried out once a tenth of its water
  has boiled away.
- The air only takes heat, and never gives any, so dinner doesn't thaw by itself.
- Morsels are stacked up to ten high, so that a meal has an inside to cut into. All the drawing is
  flat quads and fills. The served plate only looks solid because it's drawn as a stack of sheets.
- The melting and boiling heats are water's real ones. Conduction is a few times faster than in real
  food, so that a rest is worth taking, and shielding is a simple model of seven straight beams.
- Thawed food slumps if it's piled too steeply, and ice is stiffer to move.

## The code

It's all in site/src.

- **rules/** has no drawing or page in it. Start with morsel.stet and meal.stet, which hold the heat.
  pile.stet says where the morsels are, and oven.stet brings the two together.
- **picture/** has the shaders. Start with views.stet. There are no images or meshes.
- **page/** has the loop, in game.stet, and the controls.

The page uses Stet's look, icons, dialog and shortcuts. It leaves out tabs, since the dishes are
buttons that start a dinner again and have no panels. It leaves out tooltips and toasts, since the
advice has to stay in view, and on a touch screen too.
