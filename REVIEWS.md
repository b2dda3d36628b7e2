# Reviews

## 9 January 2027, at 390847a

I tried the built page in Chromium, with real tabs, keys and storage, and with an emulated touch screen.
It has four bugs. Any player on a small phone meets the second, and the others need a save to fail first.

These showed nothing wrong:

- The four lessons and 36 gardens, solved from their captions by a separate search in exact fractions.
  Each had one answer, and following the hints from a random diary reached it. That diary's ticks, red
  marks, fractions and missed bands' captions were right.
- 1,500 random steps in three tabs, against a separate model: marks, Undo, Redo, Start over, hints,
  reloads and 55 forgettings, with the diaries, stars and Carry on read after each.
- Forget with a frozen tab, a tab that Back returns to, a double tap, a held Enter, and Back during
  the question. Also keys while Help is open, odd addresses, and odd numbers in a book's box.
- Each saved value emptied or cut short, and a Forget and marks with all 3,996 gardens begun.

### Bugs, worst first

To fill the storage below, I wrote other keys to `localStorage` until it refused more, and removed
them to make room.

**1. After one failed save, a tab can lose all its later work, with no further warning.**

- *Input:* Mark three days of Week no. 12, and open Stroll no. 2. Fill the storage, pick Butterhead for
  day 1, dismiss the notice, and make room. In a second tab, make a mark in Stroll no. 1, and close that
  tab. In the first, finish Stroll no. 2 (Iceberg, Iceberg, Lollo, Romaine), mark three days of Ramble
  no. 1, and forget Week no. 12. Reload.
- *Right:* There was room for all of those changes, so they're saved, or else the player is told that
  they weren't. README.md says that diaries are saved, that a forgetting which can't be saved gets the
  notice, and that a forgotten garden's marks don't come back after a reload.
- *Seen:* It said "Solved" and "Star won", dropped Week no. 12 from Carry on, and never showed the notice
  again. After the reload, Stroll no. 2 was blank with its star to win, Ramble no. 1 wasn't listed, and
  Week no. 12 was back with 3 of 7.

**2. On a phone with a touch screen, Hint is off the screen, and the diary and the hint's card are cut off.**

- *Input:* Open Stroll no. 2 at 340 by 640 with a touch screen. In a test, that's `open_blank_tab()`,
  `add_touch_screen()`, `resize(340, 640)` and then `visit`. Without the touch screen, it fits.
- *Right:* Nothing has to be scrolled sideways. README.md allows that only below 340 by 640 or 667 by 375.
- *Seen:* The diary's pane is 316 pixels wide, and what's in it is 376. Hint lies from x = 344 to 388,
  wholly out of view, and Start over and Next puzzle are cut off. In Fortnight no. 999, Moth's band, which
  the ticket's case 7 needs, shows only as a sliver. At 360 by 740, Hint is a sliver too, and a hint's
  words and its button are cut off. The pane still overflows at 375 and 390 wide, and fits at 412. At
  667 by 375, the whole page is 709 wide, and Hint starts at x = 664. Scrolling sideways reaches them.

**3. A solve can be saved without its star or its date, and the star is then lost for good.**

- *Input:* On 9 January 2027, open today's garden, Ramble no. 991, and fill the storage. Solve it with no
  hint (Iceberg, Butterhead, Romaine, Lollo, Romaine, Lollo, Iceberg, Romaine, Lollo, Iceberg). Dismiss
  the notice, and make room. Then, in that tab, make a mark in a lesson or forget another garden. Reload.
- *Right:* It's starred, and the run is 1, as happens if the later mark is made in a garden. README.md
  gives a star to a first solve with no hint, and says that no tab takes away a star or a counted date.
- *Seen:* "Starred" and "Run: 1 day" before the reload. After it, the garden is "Solved" with "Star lost",
  and the run is 0.

**4. A hint isn't always recorded with the next save that works.**

- *Input:* In Stroll no. 2, pick Lollo for day 1. Have storage refuse every write, as
  `set_storage_full(true)` does, and press Hint. Let it work again, forget Stroll no. 2, and reload.
- *Right:* The star is lost. README.md says that such a hint is "recorded with the next save that works",
  and Forget's question had just said "its star stays lost".
- *Seen:* The forgetting was saved, and the garden says "Star to win. Hint will cost it."

### For the owner to decide

README.md names each of these. I tried them, and each can cost a player something.

- **Forget leaves a lost star lost,** though the ticket says "as if I had never opened it". The question
  warns of it. This is README.md's open question, and I'd keep it as it is.
- **Start over wipes a diary with one press,** and after a reload it can't be undone. You've settled
  that, but Forget now asks before it does the same thing.
- **Damage to the ledger loses every star and the run, for good.** The player is told, and the old text
  is set aside, but the page has no way to get anything back from it.

## 9 January 2027, again, at c445b47

I tried the released page in Chromium, and looked where the review above didn't: the canvas, the
browser's own failures, larger screens and older pages. I found one new bug, and a further case of bug 2.
The code hasn't changed since that review, so bugs 1 to 4 are still open, and the numbers go on from them.

These showed nothing wrong:

- The canvas's pixels in the four lessons and 36 gardens, with random crosses, against a separate model
  of the captions. That's 37,468 squares in 730 views, down to each sighting's last four squares, with the
  pointer's crumbs and a click to zoom in each view.
- Eight Fortnights in a row by hints and Next puzzle, past no. 999, with each day's fractions in the replay.
- Double clicks and double taps on links, Next puzzle, Undo, Hint and the quarters. Also the keys with Caps
  Lock, and after the button that had the focus is disabled or gone.
- Real builds from before stars (1c6766f) and before Forget (78716a6), open in tabs beside this one.
- Storage that's blocked, or cleared under an open tab. Also missing pictures, the server gone in the
  middle of a puzzle, dark mode, high contrast, larger text, and a processor slowed six times.
- A Fortnight's hints on ten emulated touch screens, from 412 by 780 to 1024 by 1292. None hid its own day.

### Bugs, worst first

**5. After the browser's graphics restart, the garden is blank, and then a click on it gives the wrong lettuce.**

- *Input:* Open Week no. 12 with the canvas drawn by the GPU, and restart Chromium's GPU process, as a
  driver's reset does. I sent the DevTools command `Browser.crashGpuProcess` to a headless Chromium that had
  `--enable-gpu --use-gl=angle --use-angle=swiftshader --enable-unsafe-swiftshader --ignore-gpu-blocklist
  --enable-gpu-rasterization`. The canvas got `contextlost` and then `contextrestored`. Choose Toad's bed,
  click its filled squares, and press Write in.
- *Right:* Once the browser has given the canvas back, the garden is drawn as before. README.md says to click
  a quarter to zoom in. The bed is in Butterhead's quarter, so day 5 is written in as Butterhead.
- *Seen:* The picture was plain dark green until I chose the sighting. Then it was drawn at half its width,
  in the canvas's top left quarter, with no lettuces. The click on the bed zoomed to Romaine, and Write in
  picked Romaine for day 5. It was still at half size 20 seconds and another sighting later, and nothing
  told the player what was wrong. A reload mends it.

**Bug 2 also reaches tablets, though mildly.**

- *Input:* Open Stroll no. 2 or Fortnight no. 999 at 834 by 1194, which is an 11-inch iPad held upright,
  with a touch screen.
- *Right:* Nothing has to be scrolled sideways, as in bug 2.
- *Seen:* The page is 841 wide, and the right edges of Hint and the diary are cut off. Every word can still
  be read. It also overflows at 821 and 840 wide, and fits at 820 and 853, or at 834 with a mouse.

### For the owner to decide

- **The garden is blank while any lettuce's picture is still loading.** With one of the four held up, it
  was still blank after 20 seconds, with no message. If a picture fails outright, a disc stands in.
- **A mouse that rests on a cell adds white outlines to a hint's.** In Lesson 1, point at Butterhead on
  day 3, and press H twice. The card says that the quarters "outlined in white" hold no filled square, but
  all four are outlined. It names the right lettuces, and a cell that the keys are on adds no outlines.
- **A hint in a tab from before there were stars is free,** as README.md says. After one in Week no. 1,
  today's page still said "Star to win". You've settled that, and I'd keep it.
