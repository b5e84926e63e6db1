# Reviews

## 2027-01-09, at 253b2b0

One small bug was found. None was found in the heat, the stars or the saved scores.

**Tried in Chromium,** on its software GPU: Same again from the oven and the table, twice over, by a
double click, in the guide, with a tool held and with the GPU away. The cook's help before and after
the clock starts. A hidden tab, and saved stars that are cut short. Full storage, where the page says
that it couldn't save, and plays on. The guide in eleven window sizes, and pictures of a covered, a
served and a repeated dinner.

**Tried on the rules alone:** each dish with five ways of arranging it or setting the turntable, and
a rest from every tenth second at which one is advised. Also 200 random sessions of orders, strokes
and the cook's help, with 645 uses of Same again. None panicked, upset the ledger, brought back a
wrong layout or won stars for a layout of the cook's.

Nothing was tried on a real GPU, a real phone or Safari, and the bell wasn't listened to.

### Bugs

1. **On a phone, the guide opens at its end.**
   - Input: open the page at 320 by 800, and press "How it works".
   - Right answer: it opens at its heading, "Why is it frozen in the middle?", as it does at 960 by
     600. It's where a newcomer learns the game, and it's read from the top.
   - What it did: it opened scrolled down to Close, with the heading 585 pixels above the screen. It
     began partway through the lid's paragraph, and most of it was the list of keyboard shortcuts.
     Why food stays frozen and how stars are earned were out of sight until it was scrolled back.
     The heading was also off the screen at 320 by 568, 390 by 844 (by a click or a tap), 667 by 375
     and 844 by 390.

### For the owner to decide

1. **Should a held tool go on after G?** README.md says that it does, but it spoils the layout that
   Same again is there to keep. Press Lasagne, and hold Dig on the center for five seconds. On Full
   it's Ready at 7:48 with 39% dried. Now hold Dig halfway to the side, press G, and let go 0.3
   seconds later. The frozen lasagne has been dug there too, and on Full it's Ready at 8:11 with 44%
   dried. Every later Same again keeps that stroke, so the first layout is gone for good. With each
   tool, such a slip changed from 63 to 97 stacks.
2. **Should the advice to rest stop sooner?** It follows the ticket's rule, but in its last 10 or 20
   seconds the rest still can't help. With that same hole, press Lid and Full, and then Rest at 9:16,
   as the caption advises. By 13:35 the lasagne has fallen to 69° and is still 12% dried. Served
   then it would earn no star, where it would have earned one at 9:16. Curry, stew and macaroni
   cheese with a hole do the same. The ticket's case 7 asks for the advice until 9:23.
3. **Should the cook switch Turntable back on?** Press Lasagne, switch Turntable off, and switch Auto
   cook on. At 60:07 on the clock the careful cook was still stirring, with the coldest bite at 56°
   and 47% dried. Macaroni cheese wasn't served within the hour either, and the curry took 37:23.
   The player can take over at any time.

## 2027-01-09, a second review, at e468d23

One bug was found, in the maps. None was found in the figures, the stars or the controls.

**Tried on the built page,** with Chromium's own mouse, touch and key events, its software GPU and
frames stepped by hand: the maps against the display after a stir. Shortcuts after the focused button
is disabled, with capitals, Shift and the number pad. Dragging off the picture, two mouse buttons,
two fingers, a canceled touch and turning the screen mid-stroke. Serving on phones and a tablet, and
windows from 200 by 100 to 5120 by 1440. Blocked storage, a reload just after a win, and high
contrast. The cook also played for 1,000 seconds on Hurry, with no error and almost level memory.

**Tried on the rules alone:** the cook taking over each dish early, late, heaped or covered, which it
always served. How often each dish becomes Ready on Pulse and Defrost.

Nothing was tried on a real GPU, a real phone, Safari or Firefox. The bell's rings were counted, but
not listened to.

### Bugs

1. **After a stir, the maps show a dinner as ready while it has a bite at 50°.**
   - Input: press Lasagne, Stir, Heat map and Full. At 8:00, hold the tool on the plate's center for
     two seconds, and move the pointer off the plate. Look at the heat map, and Serve at once.
   - Right answer: the cold bite has the key's color for "0° to 70°". README.md says that in the heat
     map and on the served plate, a stack that isn't dried "has its coldest morsel's color, since the
     cold matters more". The cutaway goes through that bite, and should show why there's no star.
   - What it did: at 8:13, with Coldest at 51°, the heat map had only the colors for Ready and Dried,
     even inside the ring. The verdict was "Not hot enough", over a plate and a cutaway in just those
     colors too. Served at 8:12 and 50°, none of 33 cuts across it had a pixel of "0° to 70°" in the
     cutaway. In the oven this passes within a second or two, but on the table it stays.
   - Ice is hidden in the same way. Stew, stirred like that at 7:00 and served, is "Frozen in the
     middle", and "there's still ice". The ringed bite was purple, and none of 41 cuts showed any Ice.

### For the owner to decide

1. **Should Serve bring the verdict into view on a phone?** At 390 by 844 with touch, scroll just far
   enough to reach Serve, and tap it. The stars and the verdict are wholly above the screen, by 103
   pixels, and nothing in view gives them. Next dish lights up under the thumb, and throws the dinner
   away. They're also out of sight at 320 by 800, 390 by 664, 412 by 780 and 667 by 375.
2. **May winning a star move the buttons?** At 844 by 390 with touch and no stars saved, press Stew
   and Full, and Serve when it's Ready. The dishes drop to a second row, so the whole panel moves
   down 49 pixels, and Serve's row leaves the screen. The picture shrinks from 212 pixels high to 163
   and stays so, and the verdict's words lie over the food. With a mouse, the first star moves the
   panel in windows from 820 to 860 wide. The second half of a double click did no harm.
3. **Should the bell ring only once for a dinner?** Press Curry and rice, hold Dig on the center for
   five seconds, and leave it on Defrost. It's Ready at 23:05, but slips under 70° between pulses, so
   the bell rings five times by 25:01. A player who answers an early ring late can win no star.
4. **Should the cutaway's key work in high contrast?** With forced colors on, the swatches for Ice,
   "0° to 70°" and Ready vanish, and Dried's is white. The maps keep their colors.
