# Reviews

## 2027-01-08, of d778c3c

Two small bugs. I found no wrong score, no wrong scoop, no burst without a warning, and no lost record.

### Bugs, worst first

**1. The pause button ignores a finger while another finger is on the pot.**
- Input: a touch screen of 390 by 800, `?pot=7` on Boil. At 4 seconds, hold one finger in the middle
  of the pot, and tap Pause with another. I sent the touches by Chromium's `Input.dispatchTouchEvent`.
- Right: the meal pauses. README.md says that the button pauses by finger, and that a press can be
  held through a pause. A phone has no Escape, and the same second finger does work on Stir.
- Seen: nothing happens, then or when the first finger lifts. Twenty seconds later, 7 dumplings have
  burst and the orders are down to 6 seconds. With no other finger down, the same tap pauses. Mute,
  How to play and "Keep cooking" ignore a second finger too.

**2. A rise of the bonus can be on the scoreboard for only a moment.**
- Input: `?pot=258429` on Boil, at 900 by 600 and 20 frames a second. Each scoop takes one frame, and
  its place is measured from the middle of the pot, in the stage's units. After 80 frames, scoop at
  (0, 0) and at (160, 110), and give both to Panda. After 477 more, scoop 2, 2, 3, 4 at (76, −126).
  After 11 more, give that to Panda, which fills the order.
- Right: README.md says that the scoreboard "shows each rise or fall for two seconds".
- Seen: "▲ +30" shows for 0.2 seconds, until a burst replaces it. The bonus then goes from 60 to 30
  in three bursts, under one unchanging "▼ −10". The bonus itself is right throughout. If showing
  only the latest change is what's wanted, it's README.md that's wrong.

### For the owner to decide

I saw each of these, and any of them may be as you want it.
- A finger that rests on the cloth between the pot and the placemats keeps the ladle from every other
  finger. Nothing glows or is scooped until it lifts.
- On a very short phone screen (844 by 290, 667 by 300 or 568 by 320), a broad touch on the broth
  beside Stir is taken for a press of Stir. The nearest was 270 units from the middle, with a touch 32
  pixels wide, and a dumpling can reach to 294. At the ticket's three phone sizes, no touch inside the
  broth did it.
- S doesn't stir on a Russian or Greek keyboard layout, and on a French one, 1, 2 and 3 need Shift.
- Below 20 frames a second the whole game slows down. At 10, an order of 30 seconds has 15 left after
  30 real seconds. That protects the seam's warning, but makes a named pot easier on a slow device.

### What I tried

All of it was on the built site in headless Chromium, with frames given one at a time. I had no real
phone, screen reader or other browser, and didn't listen to the sounds.
- A bot played 61 whole meals, knowing only what the page draws. They covered each heat, six window
  sizes, 5 to 60 frames a second, mouse and touch, and anything from no stirs to constant ones. A
  separate model agreed with every scoop, score, offer, bonus, order's clock and tally. Every seam
  showed for two seconds before its burst, and every overcooked dumpling burst in time. Its largest
  ladleful was six, so none filled two bowls.
- Three meals that were left alone match the build from before stirring, frame for frame. The
  ticket's cases 1, 2, 3, 5 and 7 give its figures.
- Holding Stir by mouse, finger and Enter; a stir and a release in one frame; a pen; both mouse
  buttons; a pause or a resize in mid-press; quick Escapes; and Mute, after which no tone started.
- Pots named by nothing, a huge number, Chinese, a broken escape and 5,000 letters.
- "Cook another" twice, a sorted tally, damaged records, and a better record that's saved from
  elsewhere in mid-meal.
- Pictures of the welcome card, play and the tally, in ten sizes from 320 by 568 to 900 by 600.
