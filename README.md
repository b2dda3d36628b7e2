# Halfway to the Lettuce

This is a logic puzzle on a web page. A square garden has a lettuce at each corner, and every day a
snail crawls exactly halfway toward one of them. A few witnesses saw it resting in a stripe, a bed or a
diagonal band. You work out which lettuce tempted it on each day.

It's written in Stet, whose pages are experimental, and it has only been tried in Chromium.
`stet run --watch` serves it at http://127.0.0.1:8080. `stet release` writes it to site/dist, which has to
be served at the top of a site.

## How to play

The quarter that the snail rests in is that day's lettuce. The quarter within that is the day before's,
and so on down. The first screen lets you lead the snail and watch this happen. Then try Lesson 1:

1. Open http://127.0.0.1:8080/?puzzle=lesson-1. It says "Robin saw the snail in this bed on day 3".
2. The lit bed is in the south-east quarter, so day 3 is Butterhead. Click that quarter to zoom in.
3. The bed is now in the north-west quarter, so day 2 is Romaine. Click that one.
4. It now fills the north-east quarter, so day 1 is Iceberg. Click that too.
5. Press **Write in**. The diary gets all three days, the page says "Solved", and the snail crawls its
   trail again.

A longer puzzle has several sightings, which you read together.

- Choose a sighting in the diary to light it up. The snail was in one of its *filled squares*, which are
  the smallest quarters that the sighting covers some of, and whose days your diary still allows.
- Point at a square to see the days that it stands for. Point at a cell of the diary, or move to it with
  the keys, to outline its quarters. The `?` key lists the other keys.
- Pick lettuces or cross them out. What you rule out turns to soil in the other sightings.
- Once every day up to a sighting's is settled, the snail is drawn where your diary puts it, with the
  fractions. If it misses a band, the caption gives its measure, as in "east − north is −7/80, not 0 to 1/4".
- **Hint** says where to look, and then what's there. It points out a mistake first, if there is one.

## The rules

### Puzzles, books and stars

There are four lessons, and 999 gardens each of 5, 7, 10 and 14 days. Lessons have no book, star or listing.

- **An address always gives the same puzzle,** as `/?puzzle=week-12` does.
- **A puzzle stays solved,** even if you start it over. Start over doesn't ask first, and Undo only lasts
  until the puzzle is left or reloaded.
- **Each level has a book,** such as `/?book=week`, with a hundred gardens to a page and a box to go to any
  of them. A garden is *starred*, *solved* without a star, *begun* (never solved, and its diary has a
  mark) or *new*.
- **A garden earns a star** just when it's first solved, if no hint was ever asked for in it, in any tab.
  Nothing brings the chance back, and nothing after the first solve gives or takes a star. This has
  three limits:
  - A hint is given even when it can't be saved. It costs nothing if the page is reloaded before it's
    saved, and a star that another tab has saved stands against it.
  - A garden whose diary was saved before there were stars can't earn one, even if that diary is blank.
  - A tab that has been open since before there were stars records no hints. A garden that it begins or
    solves gets no star, but one where it only hints, or adds to a diary that a newer page began, still can.
- **Next puzzle** goes to the level's next number that has never been solved, wrapping after 999, or to
  its book if there's none. The lessons lead to each other, and then to Stroll no. 1.

### The first screen

- **Today's garden** goes by your own calendar. Monday and Tuesday are Strolls, Wednesday and Thursday
  Weeks, Friday and Saturday Rambles, and Sunday a Fortnight. Its number is 999 on 1 January 2027 and
  falls by one each day, with 999 after 1.
- **The run** is how many dates in a row count, ending today, or yesterday if today doesn't count yet. A
  date counts, for good, once a change made on it takes that date's garden from unsolved to solved. Undo
  and Redo are changes too, but a spare cross in a solved diary doesn't solve it.
- **Carry on** lists up to five begun gardens, with the latest changed first. Looking, or asking for a
  hint, isn't changing. Those untouched since before there were stars come last, by level and number.
- **Forget** asks first, and then blanks a begun garden's diary, so that it's new again. It changes no other
  garden, and keeps one that another tab has solved meanwhile, and says so. The focus goes to the garden
  that takes its place, or else to the last one, or else to today's.
  - The star is still to win, unless it was lost. Otherwise you could take every hint, forget, and copy in
    the answer. Forget's question says when the star stays lost.
  - The marks never come back by themselves, after a reload or from another tab, which has nothing left to
    undo or redo. Only a tab that still runs the page from before Forget, and has missed the forgetting,
    can put one back by Undo or Redo.

### Saving

Progress is saved in the browser, and whatever an earlier page saved still opens. Unless the last change
brought the notice that it couldn't be saved, a reload finds every mark, solve, star, counted date, hint
and forgetting that the page showed. No tab, however far behind or late in saving, takes away a solve, a
star, a counted date or the record of a hint. There are two limits: a browser that's killed can lose its
last minute, and if two tabs save within a few milliseconds, one change may be lost.

**If a change can't be saved,** the tab goes on showing it, and each such change brings the notice back.
Once there's room, the notice's Try again saves all that was waiting, and the notice goes. So does that
tab's next mark, hint or forgetting, in any puzzle. A solve counts for the date on which it was made.

**If two tabs' work in one garden clashes,** what's saved first stands, except that a forgetting wipes any
diary that isn't solved.

- A day that the other tab has changed stays as it saved it. The late marks fill in the other days, and if
  the two finish the puzzle between them, it's solved.
- A star that's saved as won or lost stays that way, so a hint that's saved first costs a late solve its star.
- If the other tab has forgotten or solved the garden, its diary stays, and late marks and forgettings are
  dropped. A late solve, date, star or hint still counts, as above.
- Otherwise a late forgetting wipes the whole diary, even marks that the other tab has made since.

**There are three saved values,** kept apart so that a tab which runs an older page can't drop the newer
ones. If there's only room for some, they're saved in this order. So a reload may find a garden starred
without its last marks, but never solved without its star. A damaged value's text is set aside when it's
next saved.

| Value | What it holds | If it's damaged |
|-|-|-|
| The *ledger* | It has the stars, hints, counted dates and order of changes. | You're told. The diaries and solves stay, but the stars and the run go, and no garden that had a diary or a hint can earn a star. |
| The *forgettings* | It counts how often each garden has been forgotten, so that a tab which missed that can't undo its way back. | You aren't told, since it holds no progress. |
| The *notebook* | It has the diaries and the solves. | You're told, and all the diaries show as blank. |

### Other limits

- The garden is blank until all four lettuces' pictures have loaded or failed, and a disc stands in for one
  that fails.
- When the browser restarts its graphics, the garden is drawn again as it was. If the browser doesn't tell
  the page, it's blank until your next move that changes the picture.
- A mouse that rests on a cell adds its outlines to a hint's, so more quarters may be white than the hint
  means. Its words still name the right lettuces.
- A band's red mark goes by the filled squares until every earlier day is settled, so a band that the snail
  can no longer reach may have no mark yet.
- The hints need every sighting, but in 1,251 of the 3,996 gardens one is spare to someone who tries whole
  trails. Dropping those would change puzzles that have links and diaries.
- A screen smaller than 340 by 640, or 667 by 375, may have to be scrolled sideways.

## What's proved

`stet prove` proves these for every input. Each file that's named is in site/src, and has the claims.

**The garden** (garden, quarters, sighting, tiling, wording)

- A crawl exactly halves the distance to the lettuce. Places and a band's measures are exact fractions, and
  are written in their lowest terms.
- The snail is in the nested quarter that its days name, with the latest day as the largest.
- A sighting is a stripe, a bed or a band, with its edges on the grid of its smallest quarters. Only a band
  cuts through one of those, and no snail can rest on an edge.
- The list of quarters that a sighting is drawn from has them all. Each has the right day and lettuce, and
  says truly whether the sighting touches it and the diary allows it.

**Every puzzle** (puzzle, wording, catalog)

The first three are checked each time a puzzle is made, and the setter would panic rather than offer a bad
one. What's proved is that any puzzle which passes keeps them.

- It has from 1 to 12 sightings, each true of the answer, and no other trail fits them all.
- More than half of the days have no sighting, and can only be deduced from later ones.
- Nobody has to guess. Crossing out lettuces whose quarters have no filled square, in any order, goes on
  until no wrong lettuce is left.
- Its witnesses have different names, and its name in an address and in storage names no other puzzle.

**The diary** (diary, judge)

- A day is settled just when one lettuce is left, and a diary is solved just when each day has only its true
  one. It places the snail on a day just when every day up to that one is settled, where those lettuces lead.
- Once every day up to a sighting's is settled, the sighting has a tick if the snail would be in it, and a red
  mark if not. Until then, it has a red mark just when it has no filled square. It has a tick just when its own
  days are settled, each earlier day has a lettuce left, and the snail would be in it whichever it chose.
- A diary with no mistake has no red mark, and a full one that's wrong has at least one. Every sighting has a
  tick just when the puzzle is solved.
- There's a hint just when the diary isn't solved. If there's a mistake, it names the first wrong day. If not,
  it rules out just those open lettuces of its day that have no filled square in its sighting. There's at
  least one, and never a true one. Following the hints solves any diary in at most four for each day.
- When a tab's change is merged into the saved diary, a day that another tab changed unseen is kept, and every
  other day is as this tab has it.

**Progress** (notebook, ledger, states, daily, app)

- A write gives a garden its star just when it's first solved with no hint on record, unless it had a diary
  that the ledger didn't know of. It changes no other garden's star.
- Recording a hint loses a star that's still to win, and neither gives nor takes one that's won. The page tries
  to record each hint before it gives it.
- No change to the notebook or the ledger takes away a solve, a star, a counted date or the record of a hint.
- The gardens' states, a book's counts, Carry on's list and order, the next unsolved garden, each date's level
  and number, the dates that count and the run all follow the rules above.
- Forgetting makes a begun garden new, leaves a solved one alone, and changes no star and no other garden.
  The page only forgets after a question has been answered yes, though a late save may carry that out.

**Joining a tab's unsaved work to what's saved** (draft, ledger)

- Every solve and counted date of both is kept, and a star that's saved as won or lost stays so. The tab's own
  star counts wherever the saved one was still to win, and its hint counts unless the star is saved as won.
- A garden that another tab has forgotten or solved keeps its saved diary. Otherwise the tab's diary is kept
  whole if it forgot that garden, or if no other tab has changed it. One that it hasn't touched stays as saved.

The proofs end at the values that a tab has in hand, so none covers storage, what's drawn, what a click does
or which numbers go into a caption. They're about calls that return, and leave out a panic, or running out of
stack or memory. The claims in app.stet rest on Stet's experimental model of a page.

## What's only tested

- The setter finds a puzzle for each of the 3,996 gardens, always the same one, and with no sighting that the
  hints don't need. For a sample, the browser sets that one too, and a search of every trail agrees with it.
- Page tests cover the example above, captions, marking, Undo, zooming, pointing, keys, the replay, the books,
  the first screen and Forget. With all 3,996 gardens begun, a book and the first screen each opened in under
  0.15 s when timed by hand.
- All of saving is only tested: that each write and hint reaches the ledger with the right garden and date,
  that a reload finds it, and that forgotten marks stay away. The tests have tabs that are behind, old saves,
  damage, midnight in three zones, full storage and random stories of two tabs, and there are two slow models.
- In a late save, a diary that both tabs have changed, a solve that they make between them, and Carry on's
  order are only tested.
- The layout is tested from a small phone up to a laptop, with a mouse and an emulated finger. For a finger,
  each tool is at least 44 by 38 pixels, and each of the diary's buttons 32 by 32.
- The canvas is tested on a few scenes, by its colors and by the words that it's told to write and where. The
  shapes of the letters have only been looked at.

`stet test` needs Chromium for the page tests. `stet test --scripts` also runs the two scripts in test/, with
your own permissions. test/gardens.stet sets every garden, and compares it with a pinned fingerprint, since a
change to the setter would part saved diaries from their puzzles. test/graphics_restart.py tests that the
garden comes back after Chromium's GPU process has crashed. It needs Python 3, and `chromium` on the PATH or in
CHROME_PATH, without which it's skipped. **It starts Chromium without its sandbox.**

## The code

It's all in site/src. A file's tests are beside it, and a subject that spans several files has its own, such
as forget.tests or failed_saves.tests.

| Part | Files |
|-|-|
| Rules of a puzzle | garden, quarters, sighting, deduce, certainty, puzzle, diary, judge |
| Rules of progress | notebook, ledger, papers, draft, states, daily |
| Setting puzzles | witness, setter, catalog |
| What a sighting shows and says | tiling, wording |
| Storage and the date | slots, saving, calendar |
| State | game, viewer, progress |
| The first screen and the books | app, home, today, carry_on, shelf, card, book, state_label |
| A puzzle's screen | play, scope, replay, tools, grid, chip, coach, star, commands, icon_button |
| Pictures | stage, lettuce_icon, paint/ |

The page uses Stet's look, icons, dialog, toasts, tooltips, shortcuts, extra/undo and extra/data_table's
pagination and arrow keys. It leaves three parts:

- It has no use for **extra/data_table**'s table. The diary is a board of buttons in a fixed order, with nothing
  to sort, filter or page, and a book is a block of links with no columns.
- It shows a toast in place of **a slot's own notice** of a failed save, which stays away once it's dismissed.
- **extra/zoomable** and **extra/gestures** zoom freely, but here a zoom is a choice of quarters, which stands
  for a run of days and can be written into the diary.
