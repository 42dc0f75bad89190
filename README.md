# Dumpling Pot Dice

A dice game that keeps boiling. Dumplings bob up showing a number, sink, and come back rerolled and
with one more star, until their seams split and they burst. Scoop them in clusters, and fill three
guests' bowls with matches, runs and totals. Fill their orders in time for a bonus, which bursts eat
into.

It's a web page on a 2D canvas, written in Stet. Stet's pages are experimental, and this one has
been tried only in Chromium.

    stet run --watch                  # serves it at http://127.0.0.1:8080 (Node 22.15 or later)
    stet prove --thorough
    stet test --thorough --scripts    # needs Chromium and Python, and takes about 17 minutes

## How to play

| To | Mouse or finger | Keys |
|-|-|-|
| Aim | Move or drag over the pot | The arrows |
| Scoop all that glows | Press, and let go | Let go of Space |
| Tip the ladle | Press a bowl, or drag to it | 1, 2 or 3 |
| Stir the pot | Press Stir | S |
| Pause | The pause button, or leave the window | Escape |

- A tap that's over before anything has glowed takes nothing, and nor does a touch that the browser
  cancels.
- A press that's held through a pause goes on as before. One that's let go during the pause takes
  nothing, and nor does the click or key that ends it.
- The page can't hear a release in another window. So if you leave with the ladle dipped, it stays
  dipped until the page learns otherwise, but it follows the mouse, and any new press takes it over,
  except a finger's on the cloth.
- One press of Escape pauses, whatever the pointer or the focus is on.
- A bowl is served when it has six dumplings. What doesn't fit starts that guest's next bowl.
- A full bowl scores at once, and play goes on while it's eaten. Each guest eats one bowl at a time,
  in the order in which they filled, and doesn't wait for the other guests. A pause stops the eating.
- A bowl's receipt comes when its turn does, and stays until the next scoop or that guest's next
  bowl. If one ladleful filled several, it says which this is, as in "Bowl 1 of 2".
- Each combination pays so much for every star in it. The page's help lists the prices. Panda pays
  double for matches, Fox for runs, and Frog for totals of 10 or 21.
- A meal is 96 dumplings, and ends with a tally of points, burst skins, and orders filled and missed.
  A bowl that isn't full scores nothing. The tally waits until the last bowl has been eaten.
- Points and best scores include bonuses. The ranks are Kitchen helper from 1, Home cook from 800,
  Night market favorite from 1,500, Head chef from 2,200 and Dumpling legend from 3,000.
- A reload loses an unfinished meal, and a meal that's given up before it's over has no tally or
  record.
- The browser keeps your best score at each of three heats, from the moment that the meal is over.
- An address that ends in `?pot=42`, or any other number or word, always gives the same dumplings,
  and each guest the same series of orders, so a friend can try your pot. Where the dumplings drift
  depends on the screen's frame rate too.

### Fingers

- Every button answers a tap once, as the finger lifts, whether or not another finger is down. Only
  Stir acts as it goes down.
- A finger that slides off a button presses nothing, even if it slides back. Nor does it press a
  button that has come beneath it, or been covered, since it landed.
- The ladle goes to the first finger that lands or moves in the pot while it's free, and stays with
  that one until it lifts.
- A finger that has only been on the cloth keeps the ladle from nobody, and neither moves it nor lets
  go of it. It can drag a loaded ladle to a bowl, unless another finger has held it all that time.
- From the start of a meal until you're back at the welcome card, no swipe on the page leaves it or
  reloads it. One finger scrolls only the dialogs, and two can still zoom from outside the stage.

### Stirring

- A stir sends the dumplings that are up under the broth. It's an ordinary dive, only early: each
  gains a star, and comes back after the usual time, with the number that it would have shown next,
  for its usual time at the surface. Those that are already under are left alone.
- A stir gives no dumpling an extra dive. One that has had its last is overcooked: it stays up, its
  seam splits if it hasn't yet, and you can still scoop it. Otherwise it bursts within two and a half
  seconds, and never later than it would have. That's a burst like any other, so the seam shows for
  two seconds first, and the red ring shows the time that's really left.
- You can stir as often as you like, whatever the ladle is doing. Holding the key or the button stirs
  once, as it goes down. Nothing stirs during a pause, on the welcome card, or once the meal is over.
- A stir itself changes nothing in the ladle or the bowls, and no points, order or order's clock.
  However you stir, each dumpling of a named pot shows the same number for the same stars.
- A stir takes effect in the next frame that's played. So if you let go of the ladle before that
  frame, it takes the dumplings that you still see glowing.
- The broth swirls for a second after each stir. With reduced motion, the swirl fades without turning.

### Orders and the bonus

- Each guest always has one order of three numbers. Panda orders three alike, Fox a run of three, and
  Frog three that total 10. A guest never orders the same numbers twice running.
- An order lasts 45 seconds of play on Simmer, 30 on Boil and 20 on Furious, and a pause stops its
  clock. Once it's filled or has run out, the next begins at once, with its full time.
- One that runs out is missed, which costs nothing, and the bowl keeps its dumplings. Orders that are
  still open when the meal is over are neither filled nor missed.
- A bowl fills its guest's order if, when it's served, it holds all three numbers on separate
  dumplings. It doesn't matter when they were poured, or how the bowl is divided. Any other bowl
  leaves the order open, with its clock running.
- If a ladleful fills several bowls, each is judged in turn, against the order that's open by then.
- The table has one bonus, which starts each meal at 30. A bowl that fills an order earns it on top of
  its best division, and never doubled. The bonus then rises by 30, to 150 at most.
- Each burst lowers the bonus by 10, to 30 at least. Points that have been earned are never lost.
- A placemat shows its order as three dumplings, with a tick on each that the bowl already has, and
  the seconds left. For the last five it turns red and says "Hurry!". A screen reader gets all of that
  in the placemat's name.
- Before you tip, a placemat says "Fills the order" if it would, and its "Scores" includes the bonus.
  A bowl's receipt and its row in the tally have a line, "Order", with what it earned when it was
  served. The tally shows all six dumplings, and sets apart those that scored nothing.
- The bonus is on the scoreboard, which shows its latest rise or fall for two seconds, or until the
  next. A burst that lowers it leaves "−10 bonus" where it burst, beneath any dumpling that drifts
  there.
- An order that runs out in the very frame in which the last dumpling bursts counts as missed.

### Limits

- A phone's own gestures from the screen's edge are beyond the page, and can still leave a meal.
- The second click of a double click on "Keep cooking" is an ordinary press, and can scoop.
- S, 1, 2 and 3 go by what a key types, and not by where it is.
- Very large text, or a screen as small as 320 pixels either way, can cut off or crowd parts of the
  page.
- On a very short screen, a broad touch on the broth beside Stir can stir.
- Several bursts at once can add up to more than full volume.
- If the browser's storage is blocked or full, the notice that says so can cover the placemats'
  forecasts.

## The rules that it keeps

Three things apply to all of these rules.
- No proof says what the page shows. The tests read that back, from the canvas's pixels too, in
  Chromium.
- No proof says what a press or a key does. That the controls scoop, tip, stir and pause when they
  should is only tested.
- Times are on the game's clock, which a frame moves on by 50 milliseconds at most. So below 20 frames
  a second, everything takes longer in real time. That this clock stops in a pause, and never runs
  faster than a real one, is only tested.

**The ladle takes exactly the dumplings that are highlighted when you release it.**
- Proved: each frame marks just the dumplings that are up and within reach of an empty ladle, and
  never one that's under the broth. A scoop moves the marked ones into the ladle, and leaves the rest
  as they were.
- Checked by the compiler: in play, dumplings are cooked, stirred and marked only as part of a frame,
  and only the code for letting go of the ladle can scoop.
- Only tested: that the marked dumplings are the ones that glow, and that the ladle's reach is its rim,
  around the pointer.
- Only tested: that letting go scoops and nothing else does, even if the pointer has just moved, a
  second finger has taken over, you've just stirred, or the press was held through a pause. Random
  gestures of three fingers are also compared with a separate model of who has the ladle.

**One tap presses one button, once, and never also what appears beneath the finger afterwards.**
- Only tested: each button on the welcome card, at the table, in the pause and in the help, in every
  order in which a second finger can land and lift. On the tally, a second finger sorts the bill and
  presses "Cook another".

**Each full bowl is scored by its best division, using each dumpling at most once.**
- Proved: tipping gives the chosen guest the ladle's own numbers and stars, in order, and changes
  neither the other guests' bowls nor any that has been served. No full bowl is left unserved.
- Proved: a served bowl's combinations are real matches, runs or totals, and share no dumpling. Each
  pays its price for every star, or double for the guest's favorite, and no other division is worth
  more. The meal's points are exactly its served bowls' best divisions plus their bonuses.
- Only tested: the prices themselves, and which guest favors what. The scores are also compared with a
  separate model that tries every division.

**A bonus is paid just when a served bowl holds its guest's open order, and no order pays twice.**
- Proved: each bowl is judged in turn against the order that's open by then. If it has a separate
  dumpling for each number, it earns the bonus as it then stands, and otherwise it earns none. Filling
  an order closes it for good, and raises the bonus by 30, to 150 at most.
- Proved: the bonus starts at 30. A frame lowers it by 10 for each burst, to 30 at least, and changes
  no bowl that's been served.
- Proved: an order is of its guest's kind, differs from the one before, and depends only on the pot
  and on how many that guest has placed. Each begins with the heat's full time, which runs down until
  the meal is over. It's missed just when that time is up.
- Only tested: the three times themselves, that orders vary, and the count of filled orders. Generated
  meals are also compared with a separate model of these rules.

**What a placemat says that tipping scores is what you get by tipping then.**
- Proved: tipping serves exactly the bowls that were forecast for that ladle and guest, with the same
  divisions and bonuses.
- Only tested: that the placemat adds those up and shows them, and keeps up when an order runs out or a
  burst lowers the bonus.

**Every full bowl is shown with the division that it was paid for, and is paid once.**
- Proved: a guest is never eating two bowls at once. A bowl that joins a guest's line keeps its
  place, isn't lost or repeated, loses none of its time by waiting, and isn't cut short.
- Only tested: that each bowl that's served joins the line, and begins as soon as the one before it
  ends; how long eating takes; its ribbons and its receipt; that eating adds no points; and that the
  tally waits for it.

**A stir is an early dive, and never an extra one.**
- Proved: a stir sends under each dumpling that's up and has a dive left, with one more star and the
  whole dive ahead of it. It overcooks the others that are up, and leaves alone those that are under.
- Proved: it changes nothing outside the pot, so not the ladle, the bowls, the points, the bonus, the
  orders or their clocks.
- Proved: the pot is never stirred during a pause or on the welcome card. That a press made then isn't
  saved up for later is only tested, and so is that nothing stirs once the meal is over.
- Proved, of a single dumpling: stirring and cooking never change which number it shows for which
  stars. Once it's overcooked, it bursts within 2.5 seconds, and no later than if it had been left
  alone, however it's stirred again. That this holds for every dumpling in a meal is only tested.
- Only tested: the times under the broth and at the surface, that holding the key or the button stirs
  once, and that a meal with no stir plays as it did before there was stirring.

**With the sound off, no sound starts.**
- Proved, for every handler and task: a tone goes to the speaker only while the sound is on.
- Checked by the compiler: only speaker.stet can use the browser's audio.
- Only tested: that Mute turns the sound off, and that the game sends its tones when it's on.
- Nothing checks speaker.stet itself, which starts a tone as soon as it's given one, or how the tones
  sound. One that has already started plays out, for half a second at most.

**A dumpling never bursts without first showing a split seam.**
- Proved: a dumpling bursts only after it has been split for two seconds, and none leaves the pot
  without that warning unless it's scooped. A stir can't cut those two seconds short.
- Only tested: that every frame is painted, and shows the seam until the burst. That's tried under the
  ladle's rim, with reduced motion, at 1, 20 and 100 frames a second, and for an overcooked dumpling.
- Seams are painted last. Crowded ones are read from the canvas in the opening of four meals, and
  generated meals, stirred or not, test that each is clear of the other seams for two seconds before
  it bursts.

It's also proved that the dumplings waiting, cooking, scooped, in bowls and burst always add up to
96, and that a meal is over just when all 96 are in bowls or burst. A dumpling keeps its number while
it's up, gains one star with each dive, is scooped with all of its stars, and doesn't split with
fewer than three. A pot is chosen at random only if the address names none.

These are only tested: that the same name always gives the same pot, that the rolls are fair, that
dumplings do surface, that a meal does come to an end, and that best scores are saved. So are these,
by the scripts in test/: that no swipe leaves a meal, that the whole picture comes back when the
browser restarts its graphics, and that the words are legible and the chosen heat is marked in both
high-contrast themes. Their touch screen, graphics processor and themes are emulated.

## The code

It's all in site/src.

| Part | Files |
|-|-|
| The rules, with no vars or views | combinations, division, dumpling, currents, pot, orders, bowls, meal |
| State and input | game, hand, taps, keyboard, records, sound, speaker |
| The picture | layout, effects, paint/ |
| Views | app, stage, seats, slip, stir, welcome, pause, help, tally, chips |

The stage has three layouts: upright, landscape, and a panorama for a window that's under 520 pixels
high and at least 1¾ times as wide.

The page tests play through player.tests, which runs a twin of the page's meal to know where to aim.
In a crowded pot, the twin drifts a few pixels from the page within a minute.

The page uses Stet's look, dialog, tooltips, shortcuts, icons and data_table. The arrows and Space
are handled without widgets/shortcuts, which hears a key's press but not its release. Keys are heard
at the window, since a tooltip would keep Escape from the page.
