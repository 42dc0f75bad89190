# Dumpling Pot Dice

A dice game that keeps boiling. Dumplings bob up showing a number, sink, and come back rerolled and
with one more star, until their seams split and they burst. Scoop them in clusters, and fill three
guests' bowls with matches, runs and totals.

It's a web page on a 2D canvas, written in Stet. Stet's pages are experimental, and this one has
been tried only in Chromium.

    stet run --watch                  # serves it at http://127.0.0.1:8080 (Node 22.15 or later)
    stet prove --thorough
    stet test --thorough --scripts    # needs Chromium, and takes about ten minutes

## Open questions for the owner

The spec doesn't settle these. Each says what the page does today.

- Should a tap that's over within one frame scoop? It takes nothing, since nothing has glowed yet.
  It could wait a frame, but would then take dumplings that weren't highlighted at the release.
- Should a press that's held through a pause still scoop? It's forgotten, so letting go takes nothing
  even though dumplings glow. A finger takes hold again as soon as it moves.
- Should an unfinished meal outlast a reload? It's lost, and giving one up has no tally or record.
- Should a ladleful that fills two bowls serve them in turn? Both score, but only the second is seen
  being eaten, and one receipt lists the combinations of both.
- Should Escape pause while a tooltip shows? The first press only closes the tooltip.

## How to play

| To | Mouse or finger | Keys |
|-|-|-|
| Aim | Move or drag over the pot | The arrows |
| Scoop all that glows | Press, and let go | Let go of Space |
| Tip the ladle | Press a bowl, or drag to it | 1, 2 or 3 |
| Pause | The pause button, or leave the window | Escape |

- A bowl is served when it has six dumplings. What doesn't fit starts that guest's next bowl.
- Each combination pays so much for every star in it. The page's help lists the prices. Panda pays
  double for matches, Fox for runs, and Frog for totals of 10 or 21.
- A meal is 96 dumplings, and ends with a tally of points and burst skins. A burst costs nothing but
  the dumpling, and a bowl that isn't full scores nothing.
- The browser keeps your best score at each of three heats, from the moment that the meal is over.
- An address that ends in `?pot=42`, or any other number or word, always gives the same dumplings,
  so a friend can try your pot. Where they drift depends on the screen's frame rate too.

## The rules that it keeps

No proof says what the canvas shows. The tests read that back from its pixels, in Chromium.

**The ladle takes exactly the dumplings that are highlighted when you release it.**
- Proved: each frame ends with marks on just the dumplings that are up and within reach of an empty
  ladle, and one that's under the broth is never marked. A scoop moves the marked ones into the
  ladle, and leaves the rest as they were.
- Checked by the compiler, for every handler: only the frame loop cooks or marks a meal that's being
  played, and only the two functions for letting go scoop. That those are called for the release of
  the pointer or of Space, and for nothing else, is only tested.
- Only tested: measuring the reach, and that the rim is drawn there; that the marked dumplings glow,
  split ones too, from the frame in which they're marked; and that a release does scoop, even if the
  pointer has moved since the last frame, or a second finger has taken over.

**Each full bowl is scored by its best division, using each dumpling at most once.**
- Proved: tipping gives the chosen guest the ladle's own numbers and stars, in order, and changes
  neither the other guests' bowls nor any that has been served. No full bowl is left unserved.
- Proved: a served bowl's combinations are real matches, runs or totals, and share no dumpling. Each
  pays its price for every star, or double for the guest's favorite, and no other division is worth
  more. The meal's points are the sum of its served bowls'.
- Only tested: the prices themselves, which guest favors what, and that a press or a key chooses the
  right guest. The scores are also compared with a separate model that tries every partition.

**A dumpling never bursts without first showing a split seam.**
- Proved: one can burst only from being split, and only after two seconds of that on the game's
  clock. A step of the game moves a seam's clock on by just that step, which is at most 50
  milliseconds, and takes no dumpling out of the pot that hasn't given this warning.
- Only tested: that a frame takes one step, of no longer than the time that has passed, and paints
  it; and that the canvas shows the seam in every frame until the burst. That's tried under the
  ladle's rim, with reduced motion, and at 1, 20 and 100 frames a second.
- Seams are painted last. Crowded ones are read from the canvas in the opening of four meals, and
  generated meals test that each is clear of the other seams for two seconds before it bursts.

It's also proved that the dumplings waiting, cooking, scooped, in bowls and burst always add up to
96, and that a meal is over just when all 96 are in bowls or burst. A dumpling keeps its number while
it's up, gains one star with each dive, is scooped with all of its stars, and doesn't split with
fewer than three. A pot is chosen at random only if the address names none.

The numbers and stars on the canvas, the rerolls, the controls, the pause, the figures on the page,
the saved scores, that dumplings do surface and that a meal does come to an end are only tested.
Nothing checks the sounds.

## The code

It's all in site/src.

| Part | Files |
|-|-|
| The rules, with no vars or views | combinations, division, dumpling, currents, pot, bowls, meal |
| State and input | game, hand, keyboard, records, sound |
| The picture | layout, effects, paint/ |
| Views | app, stage, seats, welcome, pause, help, tally, chips |

The page tests play through player.tests, which runs a twin of the page's meal to know where to aim.
In a crowded pot, the twin drifts a few pixels from the page within a minute.

The page uses Stet's look, dialog, tooltips, shortcuts, icons and data_table. The arrows and Space
are handled without widgets/shortcuts, which hears a key's press but not its release.
