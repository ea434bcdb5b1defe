# Reviews

## 2027-01-08, at 054fe7c

One bug, which needs two windows. None was found in the simulation or in winding back.

### What was tried

All of it was on the built page, in Chromium.

- Six whole seasons of random moves, with 234 visits and 436 presses of Wind back. Each of about 3,300
  grubs went to the chick that the drawn places and calls pick out. None was given during a visit, and
  the front and the stone kept their chicks. Winding back lost no dot, and showed what had been on the
  screen at that time. A reload on the last morning changed nothing.
- Two windows at once, a frozen tab, and going Back to a tab after another had played on.
- Storage that's full or blocked, a save that's cut short or edited by hand, and one with 5,000 moves.
- Keys inside each dialog and with Ctrl, Alt or Meta, a double click on leaving the nest, and starting
  again with the Weights tab open.
- Touch screens from 320 wide, a phone on its side, and dark mode. The sound ran, but nobody listened.

### Bug: Resume in a second window doesn't take over the clock

- **Input:** Open the page in two windows, side by side, with the save `{"seed":2,"now":28}`, which is
  12:00 on day 1. Press Resume in the first. A little after 13:00, press Resume in the second.
- **The right answer:** The first window pauses, and the second plays on. README.md says that "only the
  last one to be used runs its clock".
- **What it did:** Both clocks ran, and within a second the *second* window paused itself. Five seconds
  later the first was at 18:15 and still running, and the second was at 18:00 and offered Resume. That
  happened in all four tries, at 1×. Pressing Resume and at once Pause in the second window doesn't stop
  the season either, so it runs on, an hour a second, while the window in use says that it's paused.

### For the owner to decide

- **Should the page say when it drops a move?** README.md allows that for a tab that has slept, but it
  also happens to one that's awake. With one window running at 4×, 7 of 200 clicks on a resting patch
  in a second window were lost. The patch stayed closed, the first window ran on, and nothing was said.
- **Should "New brood" ask first, or be somewhere else?** It appears just where "Let Pip fly" was. At
  1280 by 800, clicking that spot every 0.4 s through the last flight erased the season and its
  notebook before the result could be read. "Try again" can't then bring that brood back.
- **Does a touch screen 320 wide matter?** The page is 341 wide there, so it scrolls sideways.
- **Does a phone on its side matter?** At 800 by 390, the nest's dialog opens with "Put them back as
  they were" in view, but with no weight and no chick's buttons until you scroll.

## 2027-01-08, at bc43f45

No new bug was found. The code hasn't changed since the review above, so its bug is still open. This one
looked where that one didn't, and has some more questions for the owner.

### What was tried

It was on the built page, in Chromium, except for the simulated players.

- 150 random seasons, with 3,983 visits, and a fifth of them in the old form of save. The page and the
  natively compiled rules agreed on every dot's figures, and on every flight's distance, grubs and bluff.
  No dot left its chart. The last morning's headline, totals, counts of visits to the stone and verdict
  on your suspect all matched the cards and the save, with four ties for the biggest bluffer.
- The most visits that a season can hold, which is 149. Every row of the Weights tab can be scrolled to,
  on a phone too, and has the same figures as its dots.
- Whether a brood can be hopeless. In each of 1,000 broods, some simulated player got all four across.
- Two windows at the nest with different choices, two that let the same youngster fly, two with nothing
  saved yet, and the nest's dialog arriving over the help or "Start over". Starting over during a flight.
- Escape after a reload at the nest, keys after a click outside its dialog or on a button that's then
  disabled, Caps Lock, other keyboard layouts, and the last morning by keyboard alone.
- Widths from 344 to 2,560, with a mouse and by touch, and forced colors. At 4×, the clock keeps time with
  the processor slowed six times.
- The sound, measured at its output. It plays without clipping, and stops on a pause, on the rope and when
  it's turned off. Still nobody has listened to it.

### For the owner to decide

- **Should a late tap on Pause name your suspect?** On a phone of 390 by 800, the last morning puts the
  four names just where Wind back, Pause, Rope down and 1× were. With the save `{"seed":2,"now":1776}`,
  resume at 4×, and tap where Pause was 0.05 to 0.4 s after the season ends. That named Jago in all three
  tries, and the question was gone. Nothing says whom you named until all four have flown, and a reload
  doesn't ask again. The buttons also line up on a tablet of 1024 by 768.
- **Should a late tap on a patch end a visit?** On that phone, "Put them back as they were" appears just
  where Old wall and Dunes were, and the patches can be used on the way down. With the save
  `{"seed":2,"now":640}`, rope down, and tap where Dunes was 0.05 to 0.4 s after reaching the nest. That
  left the nest in all three tries, with nobody moved. Wind back stops after that choice, so moving a
  chick then costs another three hours.
- **Should pointing at a dot always give that dot's figures?** A dot can answer for a neighbor that's in
  plain view beside it. In a season with 14 visits, the centers of 8 of the 41 uncovered dots on "Noise
  against need" belonged to another dot, as did 1 of 35 on the weight chart. The tip does name the chick
  and the day that it's for. By touch, neither a tap nor a long press shows a tip. The Weights tab has
  all the figures.
- **Do keyboards without Latin letters matter?** With a Russian layout, the keys P, R and B do nothing.
