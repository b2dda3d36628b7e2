# Halfway to the Lettuce

A logic puzzle on a web page. A square garden has a lettuce at each corner, and every day a snail
crawls exactly halfway toward one of them. A few witnesses saw it resting in a stripe, a bed or a
diagonal band. Work out which lettuce tempted it on each day.

It's written in Stet, whose pages are experimental. It has only been tried in Chromium.

    stet run --watch    # serves it at http://127.0.0.1:8080
    stet test           # the page tests need Chromium
    stet test --scripts # also sets every garden, and restarts Chromium's graphics (needs Python)
    stet prove
    stet release        # writes site/dist, to be served at the top of a site

## How to play

The quarter that the snail rests in is that day's lettuce. The quarter within that is the day
before's, and so on down. The first screen lets you lead the snail and watch this happen.

- Choose a sighting in the diary to light it up. The snail was in one of its filled squares.
- Click a quarter to zoom in, or point at a square to see the days that it stands for.
- Point at a cell of the diary, or move to it with the keys, to outline its quarters.
- Pick lettuces or cross them out. What you rule out turns to soil in the other sightings.
- Once every day up to a sighting's is settled, the snail is drawn where your diary puts it, with the
  fractions. If it misses a band, the caption gives its own measure, as in "east − north is −7/80, not
  0 to 1/4".
- **Hint** says where to look, and then what's there. It points out a mistake first, if there is one.
- Solve it, and the snail crawls its trail again. `?` lists the keys.

There are four lessons, and 999 gardens each of 5, 7, 10 and 14 days. An address such as
`/?puzzle=week-12` always gives the same one. Diaries are saved in the browser, and a puzzle stays
solved even if you start it over.

## Books, stars and today's garden

Lessons have no book, star or listing.

- **Each level has a book,** such as `/?book=week`, with a hundred gardens to a page and a box to go to
  any of them. A garden is *starred*, *solved* without a star, *begun* (never solved, and its diary has
  a mark) or *new*.
- **A garden earns a star** when it's first solved, if no hint was ever asked for in it, in any tab.
  Nothing brings the chance back, and nothing after the first solve gives or takes a star. A garden
  whose diary was saved before there were stars can't earn one, even if that diary is blank.
- **Carry on** lists up to five begun gardens, with the latest changed first. Looking, or asking for a
  hint, isn't changing. Those untouched since before there were stars come last, by level and number.
- **Forget,** beside each of those, asks first, and then blanks the garden's diary, so that it's new
  again. Its star is still to win, unless it was lost. Other tabs follow, and have nothing to undo or
  redo there. The focus goes to the garden that takes its place, or else to the last one, or else to
  today's. A garden that another tab has solved meanwhile is kept, and the player is told.
- **Next puzzle** goes to the level's next number that has never been solved, wrapping after 999, or to
  its book if there's none. The lessons lead to each other, and then to Stroll no. 1.
- **Today's garden** goes by the player's own calendar. Monday and Tuesday are Strolls, Wednesday and
  Thursday Weeks, Friday and Saturday Rambles, and Sunday a Fortnight. Its number is 999 on 1 January
  2027 and falls by one each day, with 999 after 1.
- **The run** is how many dates in a row count, ending today, or yesterday if today doesn't count yet.
  A date counts, for good, once a change made on it takes that date's garden from unsolved to solved.
  Undo and Redo are changes too. A spare cross in a diary that's already solved doesn't solve it.

## When a change can't be saved

The tab goes on showing it, with the notice that changes couldn't be saved. Each further change that can't
be saved brings the notice back. Once there's room, that tab's next mark, hint or forgetting, in any
puzzle, saves all that was waiting, and the notice goes. So does the notice's Try again. A solve counts
for the date on which it was made. A reload before then may lose what wasn't saved.

If two tabs' work in one garden clashes, there's one rule: **what's saved first stands, except that a
forgetting wipes any diary that isn't solved.**

- A day that the other tab has changed stays as it saved it. The late marks fill in the other days, and if
  the two finish the puzzle between them, it's solved.
- A star that's saved as won or lost stays that way. So a hint that's saved first costs a late solve its star.
- If the other tab has forgotten or solved the garden, its diary stays, and late marks and forgettings are
  dropped. A late solve and its date still count, and so do a star and a hint, as above.
- Otherwise a late forgetting wipes the whole diary, even marks that the other tab has made since.

## What must always hold

- A garden has a star only if it was first solved with no hint ever asked for in it. The limit of this is
  a hint that couldn't be saved: a star that another tab has saved stands against it.
- No tab, however far behind, takes away a solve, a star, a counted date or the record of a hint.
- Every address gives the same puzzle as it always has, and every diary and solve that was saved opens.
- Forgetting a garden changes no other garden.
- A forgotten garden's marks don't come back by themselves, after a reload or from another tab.
- Unless the last change brought the notice, a reload finds every mark, solve, star, counted date, hint
  and forgetting that the page showed.
- A late save takes away no other tab's solve, star, counted date or record of a hint, and brings back no
  forgotten marks.

## What the owner has settled

- **Forgetting doesn't bring back a lost star,** or a player could take every hint, forget, and copy in
  the answer. The question that Forget asks says so.
- **The garden waits for the lettuces' pictures.** It's blank until all four have loaded or failed, and a
  disc stands in for one that fails.
- **A mouse that rests on a cell adds its outlines to a hint's,** so more quarters may be white than the
  hint means. Its words still name the right lettuces.
- **A sighting may be spare.** The hints need them all, but in 1,251 of the 3,996 gardens one is spare
  to someone who tries whole trails. Dropping those would change puzzles that have links and diaries.
- **A band's red mark goes by the filled squares** until every earlier day is settled, so a band that
  the snail can no longer reach may have no mark yet.
- **Start over doesn't ask first,** and Undo only lasts until the puzzle is left or reloaded.
- **The diaries are saved as one value.** If that's damaged, they all show as blank, the player is told,
  and the next save sets the old text aside. A browser that's killed can lose its last minute.
- **A hint is given even when it can't be recorded,** with the notice that changes couldn't be saved. It's
  recorded with the next save that works. If the page is reloaded before then, the star can still be won.
- **A tab that has been open since before there were stars records no hints.** A garden that it begins or
  solves gets no star, but one where it only hints, or adds to a diary that a newer page began, still can.

Stars, hints, counted dates and the order of changes are a second value, the *ledger*, so that a tab
which still runs the old page can't drop them. Damage to it is reported in the same way. The diaries
and solves then stay, but the stars and the run go, and no garden that had a diary or a hint can earn one.

A third value counts how often each garden has been forgotten, so that a tab which missed it can't undo
its way back to the old marks. It holds no progress, so damage to it isn't reported. A tab that still
runs the page from before Forget, and has missed a forgetting, can put a mark back by Undo or Redo.

If there's only room for some of the three, the ledger is saved first, then the count, and the diaries last.
So a reload in between may find a garden starred without its last marks, but never solved without its star.

When the browser restarts its graphics, the garden is drawn again as it was. A browser that doesn't tell the
page leaves it blank until the player's next move that changes the picture.

## The rules that it keeps

These are **proved**, for every input. A *filled square* is one of a sighting's smallest quarters that
the sighting covers some of, and whose days the diary still allows. The *notebook* is the saved value
that holds the diaries and the solves.

| The garden | Where |
|-|-|
| A crawl exactly halves the distance to the lettuce. Places are fractions of whole numbers, and nothing is rounded. | `Point.halfway_to`, `resting_place` |
| A fraction is written exactly, and in its lowest terms. | `fraction` |
| The snail's east + north or east − north, for a missed band, is written in the same way. | `measured` |
| The snail is in the nested quarter that its days name, with the latest day as the largest. | `quarters_tell_the_days`, `square_at` |
| No snail can rest on the edge of any sighting. It starts at (2/5, 1/5), so its measures keep a 5 in their denominators, and edges have only 2s. | `never_on_an_edge` |
| A sighting is a stripe, a bed or a band, with its edges on the grid of its smallest quarters. Only a band cuts through one of those. | `Sighting`, `only_bands_cut_squares` |
| The list of quarters that a sighting is drawn from has them all. Each has the right day and lettuce, and says truly whether the sighting touches it and the diary allows it. | `tiles` |

| Every puzzle | Where |
|-|-|
| Each sighting is true of the answer, and no other trail fits them all. | `Puzzle` |
| More than half of the days have no sighting. A place says nothing of the days after it, so those can only be deduced from later ones. | `Puzzle`, `later_days_leave_no_trace` |
| Nobody has to guess. Crossing out lettuces whose quarters have no filled square, in any order, goes on until no wrong lettuce is left. | `Puzzle` |
| It has from 1 to 12 sightings, each with a witness of a different name. | `Puzzle`, `each_sighting_has_its_own_witness` |
| Its name in an address, which its diary is also saved under, names no other puzzle. | `a_slug_names_its_puzzle` |

| The diary | Where |
|-|-|
| A day is settled just when one lettuce is left. A diary is solved just when every day has only its true lettuce left. | `Entry.settled`, `is_solved` |
| Once every day up to a sighting's is settled, the sighting has a tick if the snail would be in it, and a red mark if not. | `standing` |
| Until then, it has a red mark just when it has no filled square. It has a tick just when its own days are settled, each day before has a lettuce left, and the snail would be in it whichever of those it chose. | `standing` |
| So a tick is true of every trail that the diary allows. A band's may have to wait, since earlier days decide which side of its edge the snail is on. | `standing` |
| A diary with no mistake has no red mark, and a full one that's wrong has at least one. Every sighting has a tick just when the puzzle is solved. | `standing`, `a_full_wrong_diary_clashes`, `all_ticks_mean_solved` |
| The diary gives the snail's place on a day just when every day up to that one is settled, and that's where those lettuces lead. | `Diary.place_on` |
| There's a hint just when the diary isn't solved. It reports a mistake just when there is one, and names the first wrong day. | `hint` |
| Any other hint rules out at least one lettuce: just those of its day that are still open, and have no filled square in the sighting that it names. It never rules out a true one. | `hint` |
| Following the hints solves any diary, right or wrong, in at most four hints for each day. | `each_hint_brings_the_end_closer` |
| When a tab's change is merged into the saved diary, a day that another tab changed without its knowing is kept. Every other day is as this tab has it. | `Diary.with_edits` |

| Progress, as each change is made | Where |
|-|-|
| A garden gets a star just when it's first solved with no hint on record, unless it had a diary that the ledger didn't know of. A save changes no other garden's star. | `Notebook.write`, `Ledger.note_write` |
| Recording a hint loses a star that's still to win, and neither gives a star nor takes one that's won. The page tries to record each hint before it gives it. That the record is made and kept is only tested. | app.stet, `Ledger.note_hint` |
| No change to the notebook or the ledger takes away a solve, a star, a counted date or the record of a hint. That a tab which is behind doesn't save over them is only tested. | `Notebook`, `Ledger` |
| A garden is starred, solved, begun or new as defined above, and a book's counts have each garden once. | `state_of`, `counts_of` |
| Carry on has the five begun gardens that come first, or all if there are fewer, in order. A save that changes a diary puts its garden first, and no other save or hint moves one. | `carry_on`, `Ledger.note_write` |
| Forgetting leaves no mark in the diary, so a begun garden is then new. It leaves a solved puzzle alone. | `Notebook.forget`, `a_forgotten_garden_is_new` |
| Wiping a forgotten garden's diary changes no other garden's diary or state. It changes no garden's star, whether that's won, lost or still to win. | `forgetting_changes_no_other_garden`, `forgetting_changes_no_star` |
| The page doesn't forget a garden until a question has been answered yes. This doesn't cover a late save, which carries out an earlier forgetting. | app.stet |
| The next garden has never been solved, and only solved ones are skipped. There's none just when all are solved. | `next_unsolved` |
| Each date has the level and the number that are given above. | `level_on`, `number_on`, `the_number_falls_by_one_each_day` |
| A date comes to count just when a change on that date solves its garden. The run is the dates in a row up to today, or up to yesterday. | `Ledger.note_write`, `run_of` |

| Joining a tab's unsaved work to what's saved | Where |
|-|-|
| Every solve and counted date of both is kept. | `Draft.after` |
| A star that's saved as won or lost stays so. The tab's own counts wherever the saved star was still to win, and its hint counts unless the star is saved as won. | `Draft.after`, `Ledger.add_late` |
| A garden that another tab has forgotten or solved meanwhile keeps its saved diary. | `Draft.after` |
| Otherwise, the tab's diary is kept whole if it forgot that garden, or if no other tab has changed it. A diary that the tab hasn't changed or forgotten stays as it's saved. | `Draft.after` |

**Where the proofs stop.**

- The rules on `Puzzle` are **checked each time one is made**, by `Puzzle.checked`. What's proved is
  that anything which passes keeps them. The setter would panic rather than offer a bad puzzle.
- The proofs end at the values that the views and the canvas are given. None covers what's drawn, what
  a click does, or which numbers go into a caption.
- Nothing about storage is proved. The rules on progress hold for the notebook, the ledger and the date
  that a tab has in hand, and not for what a reload finds. A browser has no lock on its storage, so if two
  tabs save within a few milliseconds, one change may be lost.
- The proofs are about calls that return, so they leave out a panic, or running out of stack or memory.
  `stet prove` assumes nothing of this project's own code. The claims in app.stet rest on Stet's
  experimental model of a page.

These are **only tested**.

- The setter finds a puzzle for each of the 3,996 gardens, and always the same one. For a sample of
  numbers, the browser sets that one too, and a search of every trail agrees with its answer.
- In each garden, someone who reads one sighting at a time, as the hints do, needs every sighting.
  Someone who tries whole trails may not: Week no. 7 has a single answer without Robin's.
- The page: captions, marking, Undo, zooming, pointing, keys, saving, two tabs and the replay. That
  includes each change to a diary being merged as above.
- That each save and hint reaches the ledger, with the right garden and the player's own date. Page
  tests cover tabs that are behind, old saves, damage and midnight in three zones, and a model of two
  tabs checks the notebook and the ledger together.
- Failed saves: the notice, that the next change saves all that was waiting, and that a reload finds it.
  So are a diary that both tabs have changed, a solve that they make between them, and Carry on's order
  after a late save. Page tests draw stories of two tabs, and fill the browser's real storage. A model
  tries saves that only have room for some of the values.
- Forget: its question, that it's about the right garden, the focus, and that it leaves the ledger alone.
  So is the rule that the marks don't come back, after a reload or from a tab that's open, behind or
  unable to save.
- The book, its box and its pages, and the first screen's lists. With all 3,996 gardens begun, a book
  and the first screen each opened in under 0.15 s when timed by hand.
- The layout, from a phone of 340 by 640 or 667 by 375 up to a laptop, with a finger and with a mouse,
  with a hint showing and at each depth of zoom. On a touch screen, each tool is at least 44 by 38 pixels,
  and each of the diary's buttons 32 by 32. The touch screens are emulated. A smaller screen may have to
  be scrolled sideways.
- The canvas, on a few scenes. The tests read back its colors, and the words that it's told to write
  and where: day labels, stops, rulers and lettuces' names. They also find the snail. The shapes of the
  letters have only been looked at.
- That the garden comes back after a restart of the graphics. test/graphics_restart.py crashes Chromium's
  GPU process, and also wipes the canvases in each order, with and without telling the page.

## The code

It's all in site/src.

| Part | Files |
|-|-|
| Rules, with no vars or views | garden, quarters, sighting, deduce, certainty, puzzle, diary, judge |
| Rules of progress | notebook, ledger, draft, states, daily |
| Setting puzzles | witness, setter, catalog |
| What a sighting shows and says | tiling, wording |
| State | game, viewer, progress |
| Views | app, home, shelf, book, play, scope, replay, grid, chip, coach, star, commands, stage |
| Drawing on the canvas | paint/ |

A change to the setter changes which puzzle each number gives, and saved diaries would no longer
match theirs. test/gardens.stet pins all 3,996 gardens for that reason.

The page uses Stet's look, icons, dialog, toasts, tooltips, shortcuts, extra/undo and
extra/data_table's pagination. It leaves these:

- **extra/data_table**'s table, apart from its arrow keys in `cells`. The diary is a board of buttons in
  a fixed order, with nothing to sort, filter or page. A book is a block of links, with no columns.
- **A slot's own notice** that a save has failed. It stays away once it's dismissed, so the page shows
  a toast instead.
- **extra/zoomable** and **extra/gestures**. They zoom freely, but here a zoom is a choice of
  quarters, which stands for a run of days and can be written into the diary.
