# Dumpling Pot Dice

Dumpling Pot Dice is a real-time dice game for one player who finds dice games too slow. The dice are
dumplings in a boiling pot. Each bobs up showing a number, sinks, and comes back rerolled and with
one more star, until its seam splits and it bursts. You scoop them in clusters, and fill three
guests' bowls with matches, runs and totals. Stars are worth points, so it pays to wait, but not for
too long.

It's a web page on a 2D canvas, written in Stet, and you can play it with a mouse, fingers or keys.
Stet's pages are experimental, and this one has been tried only in Chromium.

## Play a first bowl

You need Stet, and Node 22.15 or later. Start the game from this folder.

    stet run --watch

Then open <http://127.0.0.1:8080/?pot=gyoza>. A pot with a name always has the same dumplings, so
your meal will go as this one does. Read it through first, because both scoops have to be made in
the first eight seconds. If you're too late, reload the page.

1. Leave the heat on Simmer, and press "Start cooking". Fox's placemat shows an order for 3, 4, 5.
2. Point at the middle of the pot. After about four seconds, three dumplings glow there, and the hint
   says "Press and let go to scoop 4, 5, 6". Do that, and then press Fox's bowl.
3. Scoop the 3, 4, 6 at the lower left of the pot in the same way. Fox's placemat now says "Scores 66"
   and "Fills the order".
4. Press Fox's bowl again. It's full, so it's served, and you get this receipt.

        +66
        Run of four   32
        Total of 10    4
        Order         30

The run is 3, 4, 5, 6. It has four stars at 4 points each, and Fox pays double for runs. The other 4
and 6 total 10, and have two stars at 2 points each. The bowl also holds Fox's order, which earns
the bonus of 30.

## What is proved, and what is only tested

Stet's prover checks a claim for every input, while a test tries only some. These commands run both.
The tests need Chromium and Python, and take about 17 minutes.

    stet prove --thorough
    stet test --thorough --scripts

These things are proved, with times on the game's own clock.

- **The ladle takes exactly what's marked.** Each frame marks just the dumplings that are up and within
  reach of an empty ladle. The compiler checks that only a frame cooks, stirs or marks a meal's
  dumplings, and that only the code for letting go can scoop.
- **No dumpling bursts without warning.** Unless it's scooped, it leaves the pot only after it has
  been split for two seconds, even if it's stirred.
- **No dumpling is lost.** All 96 are always accounted for, and a meal is over just when they're all in
  bowls or burst. Each keeps its number while it's up, gains one star with each dive, doesn't split
  with fewer than three, and takes its number and stars to the chosen guest's bowl, in order.
- **Each full bowl is served, and scored by its best division.** Its combinations are real, share no
  dumpling and pay their prices. A served bowl never changes, and a meal's points are exactly those
  divisions plus their bonuses. A tip serves exactly the bowls that were forecast for it.
- **A bonus is paid just when a served bowl holds its guest's open order.** No order pays twice, and
  the bonus starts, rises and falls as the rules say. An order suits its guest, differs from the last,
  follows the pot's own series, and is missed just when its time is up.
- **A guest eats one bowl at a time.** A bowl that joins the line keeps its place and its whole time.
- **A stir is an early dive, and never an extra one.** It changes nothing outside the pot, and never
  happens in a pause or on the welcome card. Taken one at a time, a dumpling keeps its rolls, and an
  overcooked one bursts within 2.5 seconds, and no later than it would have.
- **No tone goes to the speaker while the sound is off.** The compiler checks that only speaker.stet
  can use the browser's audio.
- **A pot is random only if the address names none.**

Everything else is only tested, mostly by playing the page in Chromium and reading it back.

- **No proof says what the page shows.** The tests check that the marked dumplings glow, that the
  ladle's reach is its rim, that a seam can be seen until its burst, and that the placemats, receipts
  and tally are right. They also restart the browser's graphics, and try both high-contrast themes.
- **No proof says what a press, a key or a swipe does,** or how the game's clock follows real time.
- **The game's own figures are only tested.** Those are the prices, who favors what, the times at each
  heat, the count of filled orders, and that the rolls are fair and the orders vary.
- **So is how the parts work together.** The tests check that a name always gives the same pot, that
  each served bowl joins its guest's line, that every overcooked dumpling in a meal bursts in time,
  that no stir is saved up or made once the meal is over, that a meal ends, and that best scores are
  saved.

The tests' touch screen, graphics processor and themes are emulated. Nothing checks speaker.stet
itself, how the tones sound, or zooming with two fingers.

## The rules

### The meal

- A meal is 96 dumplings, at one of three heats. It ends with a tally of points, burst skins, and
  orders filled and missed, which waits until the last bowl has been eaten.
- The ranks are Kitchen helper from 1 point, Home cook from 800, Night market favorite from 1,500,
  Head chef from 2,200 and Dumpling legend from 3,000. Points always include bonuses.
- The browser keeps your best score at each heat, from the moment that a meal is over. One that's
  reloaded or given up before then is lost, with no tally or record.
- An address that ends in `?pot=` and any number or word always gives the same dumplings and the
  same series of orders. However you stir, each dumpling shows the same number for the same stars.
  Where they drift depends on the screen's frame rate too.
- A pause stops the cooking, the eating and the orders' clocks.
- A frame moves the game's clock on by 50 milliseconds at most. So it never runs faster than a real
  one, and below 20 frames a second it runs slower.
- With the sound off, no tone starts. One that has started plays out, for half a second at most.

### The controls

| To | Mouse or finger | Keys |
|-|-|-|
| Aim | Move or drag over the pot | The arrows |
| Scoop all that glows | Press, and let go | Let go of Space |
| Tip the ladle | Press a bowl, or drag to it | 1, 2 or 3 |
| Stir the pot | Press Stir | S |
| Pause | Press the pause button, or leave the window | Escape |

- Letting go takes just what glowed in the last frame, even if you've moved or stirred since. So a
  tap that's over before anything has glowed takes nothing. Nor does a touch that the browser cancels.
- One press of Escape pauses, whatever the pointer or the focus is on.
- A press can be held through a pause. One that's let go during the pause takes nothing, and nor does
  the click or key that ends the pause.
- The page can't hear a release in another window. So if you leave with the ladle dipped, it stays
  dipped until the page learns otherwise, but it follows the mouse, and any new press takes it over,
  except a finger's on the cloth.
- The ladle goes to the first finger that lands or moves in the pot while it's free, and stays with
  that one until it lifts.
- A finger that has only been on the cloth keeps the ladle from nobody, and neither moves it nor lets
  go of it. It can drag a loaded ladle to a bowl, unless another finger has held it all that time.
- A tap presses one button, once, as the finger lifts, whether or not another finger is down. Only
  Stir acts as it goes down.
- A finger that slides off a button presses nothing, even if it slides back. Nor does it press a
  button that has come beneath it, or been covered, since it landed.
- From the start of a meal until you're back at the welcome card, no swipe on the page leaves it or
  reloads it. One finger scrolls only the dialogs, and two can zoom from outside the stage.

### The pot, and stirring it

- A dumpling's seam splits after its last dive, when it has three, four or five stars. The seam shows
  for at least two seconds before it bursts, and a red ring shows the time that's really left.
- A stir sends the dumplings that are up on their next dive at once, in the next frame that's played.
  Each gains its star, and comes back after the usual time, for its usual time at the surface. Those
  that are already under are left alone, and so is everything outside the pot.
- A dumpling that has had its last dive is overcooked instead. It stays up, its seam splits if it
  hasn't yet, and you can still scoop it. Otherwise it bursts like any other, within two and a half
  seconds, and never later than it would have.
- You can stir as often as you like, whatever the ladle is doing. Holding the key or the button stirs
  once, as it goes down. Nothing stirs during a pause, on the welcome card, or once the meal is over.
- The broth swirls for a second after each stir. With reduced motion, the swirl fades without turning.

### The bowls

- A bowl is served when it has six dumplings, and one that isn't full scores nothing. What doesn't fit
  starts that guest's next bowl.
- A served bowl scores at once, by its best division into combinations, using each dumpling at most
  once. A combination pays so much for every star in it, and the page's help lists the prices. Panda
  pays double for matches, Fox for runs, and Frog for totals of 10 or 21.
- Play goes on while a bowl is eaten. Each guest eats one bowl at a time, in the order in which they
  filled, and doesn't wait for the other guests.
- Before you tip, a placemat says what that would score, with any bonus, and says "Fills the order" if
  it would.
- A bowl's receipt comes when its turn does, and stays until the next scoop or that guest's next
  bowl. If one ladleful filled several, it says which this is, as in "Bowl 1 of 2".
- A bowl's receipt and its row in the tally show the division that it was paid for, and a line,
  "Order", with any bonus that it earned. The tally shows all six dumplings, and sets apart those
  that scored nothing.

### Orders and the bonus

- Each guest always has one order of three numbers. Panda orders three alike, Fox a run of three, and
  Frog three that total 10. A guest never orders the same numbers twice running.
- An order lasts 45 seconds on Simmer, 30 on Boil and 20 on Furious. Once it's filled or has run out,
  the next begins at once, with its full time.
- An order that runs out is missed, even in the frame in which the last dumpling bursts. That costs
  nothing, and the bowl keeps its dumplings. Orders that are still open when the meal is over are
  neither filled nor missed.
- Each bowl that's served is judged in turn, against the order that's open by then. It fills the
  order if it holds all three numbers on separate dumplings, whenever they were poured and however
  it's divided. Any other bowl leaves the order open, with its clock running.
- The table has one bonus, which starts each meal at 30. A bowl that fills an order earns it on top of
  its best division, and never doubled. The bonus then rises by 30, to 150 at most.
- Each burst lowers the bonus by 10, to 30 at least. Points that have been earned are never lost.
- A placemat shows its order as three dumplings, with a tick on each that the bowl already has, and
  the seconds left. For the last five it turns red and says "Hurry!". A screen reader gets all of that
  in the placemat's name.
- The scoreboard shows the bonus, with its latest rise or fall for two seconds, or until the next. A
  burst that lowers it leaves "−10 bonus" where it burst, beneath any dumpling that drifts there.

### Limits

- A phone's own gestures from the screen's edge are beyond the page, and can still leave a meal.
- The second click of a double click on "Keep cooking" is an ordinary press, and can scoop.
- S, 1, 2 and 3 go by what a key types, and not by where it is.
- Very large text, or a screen as small as 320 pixels either way, can cut off or crowd parts of the
  page.
- On a very short screen, a broad touch on the broth beside Stir can stir.
- Several bursts at once can add up to more than full volume.
- If the browser's storage is blocked or full, the notice that says so can cover the placemats'
  forecasts.

## The code

The code is in site/src, where each module has its tests and its styles beside it. The scripts in
test/ try what a page test can't, such as swipes and high-contrast themes.

| Part | Files |
|-|-|
| The rules, with no vars or views | combinations, division, dumpling, currents, pot, orders, bowls, meal, grip |
| A proof that the game never runs | overcooking_proof |
| State | game, welcome_pot, records, sound, speaker |
| Input | hand, aim, keyboard, taps |
| The picture | layout, effects, drawn_ladle, paint/ |
| Views | app, stage, seats, slip, stir, welcome, pause, help, tally, chips |

Start with `run` in stage.stet, which is the frame loop. The stage has three layouts: upright,
landscape, and a panorama for a window that's under 520 pixels high and at least 1¾ times as wide.

The page tests play through player.tests, which runs a twin of the page's meal to know where to aim.
In a crowded pot, the twin drifts a few pixels from the page within a minute. The scores, the orders
and who has the ladle are also compared with separate models. Those models and the spec functions
repeat the code on purpose, so keep them apart from it.

The page uses Stet's look, dialog, tooltips, shortcuts, icons and data_table. The arrows and Space
are handled without widgets/shortcuts, which hears a key's press but not its release. Keys are heard
at the window, since a tooltip would keep Escape from the page.
