# Reviews

## 2027-01-09, at 253b2b0

One small bug was found. None was found in the heat, the stars or the saved scores.

**Tried in Chromium,** on its software GPU: Same again from the oven and the table, twice over, by a
double click, in the guide, with a tool held and with the GPU away. The cook's help before and after
the clock starts. A hidden tab, and saved stars that are cut short. Full storage, where the page says
that it couldn't save, and plays on. The guide in eleven window sizes, and pictures of a covered, a
served and a repeated dinner.

**Tried on the rules alone:** each dish with five ways of arranging it or setting the turntable, and
a rest from every tenth second at which one is advised. Also 200 random sessions of orders, strokes
and the cook's help, with 645 uses of Same again. None panicked, upset the ledger, brought back a
wrong layout or won stars for a layout of the cook's.

Nothing was tried on a real GPU, a real phone or Safari, and the bell wasn't listened to.

### Bugs

1. **On a phone, the guide opens at its end.**
   - Input: open the page at 320 by 800, and press "How it works".
   - Right answer: it opens at its heading, "Why is it frozen in the middle?", as it does at 960 by
     600. It's where a newcomer learns the game, and it's read from the top.
   - What it did: it opened scrolled down to Close, with the heading 585 pixels above the screen. It
     began partway through the lid's paragraph, and most of it was the list of keyboard shortcuts.
     Why food stays frozen and how stars are earned were out of sight until it was scrolled back.
     The heading was also off the screen at 320 by 568, 390 by 844 (by a click or a tap), 667 by 375
     and 844 by 390.

### For the owner to decide

1. **Should a held tool go on after G?** README.md says that it does, but it spoils the layout that
   Same again is there to keep. Press Lasagne, and hold Dig on the center for five seconds. On Full
   it's Ready at 7:48 with 39% dried. Now hold Dig halfway to the side, press G, and let go 0.3
   seconds later. The frozen lasagne has been dug there too, and on Full it's Ready at 8:11 with 44%
   dried. Every later Same again keeps that stroke, so the first layout is gone for good. With each
   tool, such a slip changed from 63 to 97 stacks.
2. **Should the advice to rest stop sooner?** It follows the ticket's rule, but in its last 10 or 20
   seconds the rest still can't help. With that same hole, press Lid and Full, and then Rest at 9:16,
   as the caption advises. By 13:35 the lasagne has fallen to 69° and is still 12% dried. Served
   then it would earn no star, where it would have earned one at 9:16. Curry, stew and macaroni
   cheese with a hole do the same. The ticket's case 7 asks for the advice until 9:23.
3. **Should the cook switch Turntable back on?** Press Lasagne, switch Turntable off, and switch Auto
   cook on. At 60:07 on the clock the careful cook was still stirring, with the coldest bite at 56°
   and 47% dried. Macaroni cheese wasn't served within the hour either, and the curry took 37:23.
   The player can take over at any time.
