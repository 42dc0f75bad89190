# Reviews

## 2027-01-08, of d778c3c

Two small bugs. I found no wrong score, no wrong scoop, no burst without a warning, and no lost record.

### Bugs, worst first

**1. The pause button ignores a finger while another finger is on the pot.**
- Input: a touch screen of 390 by 800, `?pot=7` on Boil. At 4 seconds, hold one finger in the middle
  of the pot, and tap Pause with another. I sent the touches by Chromium's `Input.dispatchTouchEvent`.
- Right: the meal pauses. README.md says that the button pauses by finger, and that a press can be
  held through a pause. A phone has no Escape, and the same second finger does work on Stir.
- Seen: nothing happens, then or when the first finger lifts. Twenty seconds later, 7 dumplings have
  burst and the orders are down to 6 seconds. With no other finger down, the same tap pauses. Mute,
  How to play and "Keep cooking" ignore a second finger too.

**2. A rise of the bonus can be on the scoreboard for only a moment.**
- Input: `?pot=258429` on Boil, at 900 by 600 and 20 frames a second. Each scoop takes one frame, and
  its place is measured from the middle of the pot, in the stage's units. After 80 frames, scoop at
  (0, 0) and at (160, 110), and give both to Panda. After 477 more, scoop 2, 2, 3, 4 at (76, −126).
  After 11 more, give that to Panda, which fills the order.
- Right: README.md says that the scoreboard "shows each rise or fall for two seconds".
- Seen: "▲ +30" shows for 0.2 seconds, until a burst replaces it. The bonus then goes from 60 to 30
  in three bursts, under one unchanging "▼ −10". The bonus itself is right throughout. If showing
  only the latest change is what's wanted, it's README.md that's wrong.

### For the owner to decide

I saw each of these, and any of them may be as you want it.
- A finger that rests on the cloth between the pot and the placemats keeps the ladle from every other
  finger. Nothing glows or is scooped until it lifts.
- On a very short phone screen (844 by 290, 667 by 300 or 568 by 320), a broad touch on the broth
  beside Stir is taken for a press of Stir. The nearest was 270 units from the middle, with a touch 32
  pixels wide, and a dumpling can reach to 294. At the ticket's three phone sizes, no touch inside the
  broth did it.
- S doesn't stir on a Russian or Greek keyboard layout, and on a French one, 1, 2 and 3 need Shift.
- Below 20 frames a second the whole game slows down. At 10, an order of 30 seconds has 15 left after
  30 real seconds. That protects the seam's warning, but makes a named pot easier on a slow device.

### What I tried

All of it was on the built site in headless Chromium, with frames given one at a time. I had no real
phone, screen reader or other browser, and didn't listen to the sounds.
- A bot played 61 whole meals, knowing only what the page draws. They covered each heat, six window
  sizes, 5 to 60 frames a second, mouse and touch, and anything from no stirs to constant ones. A
  separate model agreed with every scoop, score, offer, bonus, order's clock and tally. Every seam
  showed for two seconds before its burst, and every overcooked dumpling burst in time. Its largest
  ladleful was six, so none filled two bowls.
- Three meals that were left alone match the build from before stirring, frame for frame. The
  ticket's cases 1, 2, 3, 5 and 7 give its figures.
- Holding Stir by mouse, finger and Enter; a stir and a release in one frame; a pen; both mouse
  buttons; a pause or a resize in mid-press; quick Escapes; and Mute, after which no tone started.
- Pots named by nothing, a huge number, Chinese, a broken escape and 5,000 letters.
- "Cook another" twice, a sorted tally, damaged records, and a better record that's saved from
  elsewhere in mid-meal.
- Pictures of the welcome card, play and the tally, in ten sizes from 320 by 568 to 900 by 600.

## 2027-01-08, of 0ab0905

A second look at the same code, where the review above didn't go. Two more bugs, both in what's
shown. I again found no wrong score, wrong scoop or lost record. I didn't retry the two bugs above.

### Bugs, worst first

**1. The pot and the placemats vanish when the browser restarts its graphics.**
- Input: `?pot=7` on Boil, at 900 by 600, with the GPU drawing the canvas. Pause, end the browser's
  GPU process, and resume. A browser restarts that process by itself, as after a driver's reset. I
  sent `Browser.crashGpuProcess` to a Chromium that had `--enable-gpu --use-angle=swiftshader
  --enable-unsafe-swiftshader --ignore-gpu-blocklist --enable-gpu-rasterization`.
- Right: the whole picture comes back. The browser reported `contextrestored` for both canvases, and
  the meal goes on.
- Seen: the dumplings, bowls and guests come back, but the pot, its broth and all three placemats
  don't. "Matches ×2", "0 of 6" and the like are then dark brown on the dark cloth, and can hardly be
  read. It stays so for the rest of the meal, and after "Cook another". A resize that changes the
  stage's size brings them back.

**2. In a light high-contrast theme, the chosen heat's button is blank.**
- Input: open the page at 900 by 600, with `forced-colors: active` and `prefers-color-scheme: light`.
  I set those by `Emulation.setEmulatedMedia`.
- Right: the button reads "Simmer" and "Time to think", as it does in the dark high-contrast theme.
- Seen: an empty white box with a red edge, beside "Boil" and "Furious". Nothing on the card names the
  heat that "Start cooking" will use.

### For the owner to decide

I saw each of these, and any of them may be as you want it.
- A double click on "Keep cooking" can scoop. On `?pot=7` on Boil at 900 by 600, paused at 4 seconds,
  the second click lands in the pot and takes a 5, which then has to go into a bowl. README.md
  promises only that the click that ends a pause takes nothing.
- With the browser's text size at 24 pixels, on a touch screen of 390 by 800, How to play is off the
  right of the screen, and the help and the tally run off it too.
- At 320 by 568, the tally's Points column is cut off until you scroll the table sideways, so a bowl of
  116 seems to show "1". It can be read at 344 and wider.
- Bursts in one frame add up to more than full volume. On `?pot=7` on Boil, stir at 4, 6, 8, 10 and 12
  seconds, and six burst together. Rendered offline, that frame's sound peaks at 1.47 of full scale.
- At 667 by 375, a swipe to the right that begins just under the stage is the browser's Back, and
  leaves the page in mid-meal.
- If storage is blocked or full, pressing Mute brings up a notice that it couldn't be saved. At 390 by
  800 that covers all three placemats' forecasts and part of their clocks, while the pot boils on.

### What I tried

All of it was on the built site in headless Chromium. I had no real phone, GPU, screen reader or
other browser, and didn't listen to the sounds. These went as they should:
- A ladleful of seven that fills two bowls and two orders, at 667 by 375 and 390 by 800, with a pause
  and a scoop during the eating. The forecast, Points and the two receipts all came to 219.
- About 15,000 random steps that mix a mouse, two fingers, the keys, stirs, pauses and leaving the
  window, in all three layouts. Each of 333 scoops came at a release, and took just what glowed on the
  canvas. The ladle was never stuck in 172 checks.
- Ending a pause by a click or a tap outside its dialog, over the pot, a bowl, Stir and Mute. None
  reached what was beneath. A double click on Pause or How to play leaves the meal paused.
- A whole meal on the browser's own clock, and its record after a reload; a stir at 144, 240 and 1,200
  frames a second; turning the phone with a receipt showing; and leaving the page and coming back.
- Mute from a second tab; and Mute and a whole meal with storage blocked, full, or holding a damaged
  sound setting.
- Pictures of play and the help in dark mode, and of play in both high-contrast themes.
