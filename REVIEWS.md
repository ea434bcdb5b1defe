# Reviews

## 2027-01-08, at 054fe7c

One bug, which needs two windows. None was found in the simulation or in winding back.

### What was tried

All of it was on the built page, in Chromium.

- Six whole seasons of random moves, with 234 visits and 436 presses of Wind back. Each of about 3,300
  grubs went to the chick that the drawn places and calls pick out. None was given during a visit, and
  the front and the stone kept their chicks. Winding back lost no dot, and showed what had been on the
  screen at that time. A reload on the last morning changed nothing.
- Two windows at once, a frozen tab, and going Back to a tab after another had played on.
- Storage that's full or blocked, a save that's cut short or edited by hand, and one with 5,000 moves.
- Keys inside each dialog and with Ctrl, Alt or Meta, a double click on leaving the nest, and starting
  again with the Weights tab open.
- Touch screens from 320 wide, a phone on its side, and dark mode. The sound ran, but nobody listened.

### Bug: Resume in a second window doesn't take over the clock

- **Input:** Open the page in two windows, side by side, with the save `{"seed":2,"now":28}`, which is
  12:00 on day 1. Press Resume in the first. A little after 13:00, press Resume in the second.
- **The right answer:** The first window pauses, and the second plays on. README.md says that "only the
  last one to be used runs its clock".
- **What it did:** Both clocks ran, and within a second the *second* window paused itself. Five seconds
  later the first was at 18:15 and still running, and the second was at 18:00 and offered Resume. That
  happened in all four tries, at 1×. Pressing Resume and at once Pause in the second window doesn't stop
  the season either, so it runs on, an hour a second, while the window in use says that it's paused.

### For the owner to decide

- **Should the page say when it drops a move?** README.md allows that for a tab that has slept, but it
  also happens to one that's awake. With one window running at 4×, 7 of 200 clicks on a resting patch
  in a second window were lost. The patch stayed closed, the first window ran on, and nothing was said.
- **Should "New brood" ask first, or be somewhere else?** It appears just where "Let Pip fly" was. At
  1280 by 800, clicking that spot every 0.4 s through the last flight erased the season and its
  notebook before the result could be read. "Try again" can't then bring that brood back.
- **Does a touch screen 320 wide matter?** The page is 341 wide there, so it scrolls sideways.
- **Does a phone on its side matter?** At 800 by 390, the nest's dialog opens with "Put them back as
  they were" in view, but with no weight and no chick's buttons until you scroll.
