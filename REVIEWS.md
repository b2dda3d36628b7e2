# Reviews

## 9 January 2027, at 390847a

I tried the built page in Chromium, with real tabs, keys and storage, and with an emulated touch screen.
It has four bugs. Any player on a small phone meets the second, and the others need a save to fail first.

These showed nothing wrong:

- The four lessons and 36 gardens, solved from their captions by a separate search in exact fractions.
  Each had one answer, and following the hints from a random diary reached it. That diary's ticks, red
  marks, fractions and missed bands' captions were right.
- 1,500 random steps in three tabs, against a separate model: marks, Undo, Redo, Start over, hints,
  reloads and 55 forgettings, with the diaries, stars and Carry on read after each.
- Forget with a frozen tab, a tab that Back returns to, a double tap, a held Enter, and Back during
  the question. Also keys while Help is open, odd addresses, and odd numbers in a book's box.
- Each saved value emptied or cut short, and a Forget and marks with all 3,996 gardens begun.

### Bugs, worst first

To fill the storage below, I wrote other keys to `localStorage` until it refused more, and removed
them to make room.

**1. After one failed save, a tab can lose all its later work, with no further warning.**

- *Input:* Mark three days of Week no. 12, and open Stroll no. 2. Fill the storage, pick Butterhead for
  day 1, dismiss the notice, and make room. In a second tab, make a mark in Stroll no. 1, and close that
  tab. In the first, finish Stroll no. 2 (Iceberg, Iceberg, Lollo, Romaine), mark three days of Ramble
  no. 1, and forget Week no. 12. Reload.
- *Right:* There was room for all of those changes, so they're saved, or else the player is told that
  they weren't. README.md says that diaries are saved, that a forgetting which can't be saved gets the
  notice, and that a forgotten garden's marks don't come back after a reload.
- *Seen:* It said "Solved" and "Star won", dropped Week no. 12 from Carry on, and never showed the notice
  again. After the reload, Stroll no. 2 was blank with its star to win, Ramble no. 1 wasn't listed, and
  Week no. 12 was back with 3 of 7.

**2. On a phone with a touch screen, Hint is off the screen, and the diary and the hint's card are cut off.**

- *Input:* Open Stroll no. 2 at 340 by 640 with a touch screen. In a test, that's `open_blank_tab()`,
  `add_touch_screen()`, `resize(340, 640)` and then `visit`. Without the touch screen, it fits.
- *Right:* Nothing has to be scrolled sideways. README.md allows that only below 340 by 640 or 667 by 375.
- *Seen:* The diary's pane is 316 pixels wide, and what's in it is 376. Hint lies from x = 344 to 388,
  wholly out of view, and Start over and Next puzzle are cut off. In Fortnight no. 999, Moth's band, which
  the ticket's case 7 needs, shows only as a sliver. At 360 by 740, Hint is a sliver too, and a hint's
  words and its button are cut off. The pane still overflows at 375 and 390 wide, and fits at 412. At
  667 by 375, the whole page is 709 wide, and Hint starts at x = 664. Scrolling sideways reaches them.

**3. A solve can be saved without its star or its date, and the star is then lost for good.**

- *Input:* On 9 January 2027, open today's garden, Ramble no. 991, and fill the storage. Solve it with no
  hint (Iceberg, Butterhead, Romaine, Lollo, Romaine, Lollo, Iceberg, Romaine, Lollo, Iceberg). Dismiss
  the notice, and make room. Then, in that tab, make a mark in a lesson or forget another garden. Reload.
- *Right:* It's starred, and the run is 1, as happens if the later mark is made in a garden. README.md
  gives a star to a first solve with no hint, and says that no tab takes away a star or a counted date.
- *Seen:* "Starred" and "Run: 1 day" before the reload. After it, the garden is "Solved" with "Star lost",
  and the run is 0.

**4. A hint isn't always recorded with the next save that works.**

- *Input:* In Stroll no. 2, pick Lollo for day 1. Have storage refuse every write, as
  `set_storage_full(true)` does, and press Hint. Let it work again, forget Stroll no. 2, and reload.
- *Right:* The star is lost. README.md says that such a hint is "recorded with the next save that works",
  and Forget's question had just said "its star stays lost".
- *Seen:* The forgetting was saved, and the garden says "Star to win. Hint will cost it."

### For the owner to decide

README.md names each of these. I tried them, and each can cost a player something.

- **Forget leaves a lost star lost,** though the ticket says "as if I had never opened it". The question
  warns of it. This is README.md's open question, and I'd keep it as it is.
- **Start over wipes a diary with one press,** and after a reload it can't be undone. You've settled
  that, but Forget now asks before it does the same thing.
- **Damage to the ledger loses every star and the run, for good.** The player is told, and the old text
  is set aside, but the page has no way to get anything back from it.
