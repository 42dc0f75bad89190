# Dumpling Pot Dice

A dice game that keeps boiling. Dumplings bob up showing a number, sink, and come back rerolled and
with one more star, until their seams split and they burst. Scoop them in clusters, and fill three
guests' bowls with matches, runs and totals.

It's a web page on a 2D canvas, written in Stet. Stet's pages are experimental, and this one has
been tried only in Chromium.

    stet run --watch                  # serves it at http://127.0.0.1:8080 (Node 22.15 or later)
    stet prove --thorough
    stet test --thorough --scripts    # needs Chromium, and takes a few minutes

## How to play

| To | Mouse or finger | Keys |
|-|-|-|
| Aim | Move or drag over the pot | The arrows |
| Scoop all that glows | Press, and let go | Let go of Space |
| Tip the ladle | Press a bowl, or drag to it | 1, 2 or 3 |
| Pause | The pause button, or leave the window | Escape |

- A bowl is served when it has six dumplings. What doesn't fit starts that guest's next bowl.
- Each combination pays so much for every star in it. The page's help lists the prices. Panda pays
  double for matches, Fox for runs, and Frog for totals of 10 or 21.
- A meal is 96 dumplings, and ends with a tally of points and burst skins. A burst costs nothing but
  the dumpling, and a bowl that isn't full scores nothing.
- The browser keeps your best score at each of three heats. An address that ends in `?pot=42`, or
  any other number, always gives the same dumplings, so a friend can try your pot.

## The rules that it keeps

**The ladle takes exactly the dumplings that are highlighted when you release it.**
It's proved that a scoop moves those that are marked as highlighted into the ladle and leaves the
rest as they were, and that the marking never picks one that's under the broth. It's only tested
that the marks go on those inside the rim, that the canvas shows them, and that a release scoops.

**Each full bowl is scored by its best division, using each dumpling at most once.**
It's proved that no full bowl is left unserved, that a served bowl's combinations share no
dumpling, and that no other division of it is worth more. Which dumplings make a combination, and
what one pays, is only tested, by examples and against a separate model that tries every partition.

**A dumpling never bursts without first showing a split seam.**
It's proved that one can burst only from being split, and only after two seconds of that on the
game's clock. That the canvas shows the seam for all that time is only tested.

It's also proved that the dumplings waiting, cooking, scooped, in bowls and burst always add up to
96, and that tipping into one bowl leaves the other two alone. The controls, the pause, the figures
on the page, the saved scores and that a meal comes to an end are only tested. Nothing checks how
the sounds sound.

## The code

It's all in site/src.

| Part | Files |
|-|-|
| The rules, with no vars or views | combinations, division, dumpling, currents, pot, bowls, meal |
| State and input | game, hand, keyboard, records, sound |
| The picture | layout, effects, paint/ |
| Views | app, stage, seats, welcome, pause, help, tally, chips |

The page tests play through player.tests, which runs a twin of the page's meal to know where to aim.

The page uses Stet's look, dialog, tooltips, shortcuts, icons and data_table. The arrows and Space
are handled without widgets/shortcuts, which hears a key's press but not its release.
