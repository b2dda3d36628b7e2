# Halfway to the Lettuce

A logic puzzle on a web page. A square garden has a lettuce at each corner, and every day a snail
crawls exactly halfway toward one of them. A few witnesses saw it resting in a stripe, a bed or a
diagonal band. Work out which lettuce tempted it on each day.

It's written in Stet, whose pages are experimental. It has only been tried in Chromium.

    stet run --watch    # serves it at http://127.0.0.1:8080
    stet test           # the page tests need Chromium
    stet test --scripts # also sets every garden, in about 100 s of processor time
    stet prove
    stet release        # writes site/dist, to be served at the top of a site

## How to play

The quarter that the snail rests in is that day's lettuce. The quarter within that is the day
before's, and so on down. The first screen lets you lead the snail and watch this happen.

- Choose a sighting in the diary to light it up. The snail was in one of its filled squares.
- Click a quarter to zoom in, or point at a square to see the days that it stands for.
- Pick lettuces or cross them out. What you rule out turns to soil in the other sightings.
- **Hint** says where to look, and then what's there. It points out a mistake first, if there is one.
- Solve it, and the snail crawls its trail again. `?` lists the keys.

There are four lessons, and 999 gardens each of 5, 7, 10 and 14 days. An address such as
`/?puzzle=week-12` always gives the same one. Diaries are saved in the browser, and a puzzle stays
solved even if you start it over.

## The rules that it keeps

These are **proved**, for every input.

| Rule | Where |
|-|-|
| A crawl exactly halves the distance to the lettuce. Places are fractions of whole numbers, and nothing is rounded. | `Point.halfway_to` |
| The snail is in the nested quarter that its days name, with the latest day as the largest. | `quarters_tell_the_days` |
| No snail can rest on the edge of any sighting. It starts at (2/5, 1/5), so its measures keep a 5 in their denominators, and edges have only 2s. | `never_on_an_edge` |
| In every puzzle, each sighting is true of the answer, and no other trail fits them all. | `Puzzle` |
| In every puzzle, more than half of the days have no sighting. A place says nothing of the days after it, so those can only be deduced from later ones. | `Puzzle`, `later_days_leave_no_trace` |
| A diary counts as solved just when every day is settled on its true lettuce. | `is_solved` |
| A diary with no mistake never clashes with a sighting. | `standing` |
| A hint reports a mistake just when there is one, names a day that's wrong, and never rules out a true lettuce. | `hint` |

The rules on `Puzzle` are checked each time one is made, by a solver that's proved never to rule out
a trail that fits. The setter itself isn't proved, and would panic rather than offer a bad puzzle.

These are **only tested**.

- The setter finds a puzzle for each of the 3,996 gardens, and always the same one. For a sample of
  numbers, the browser sets that one too, and a search of every trail agrees with its answer.
- In each garden, someone who reads one sighting at a time, as the hints do, needs every sighting.
  Someone who tries whole trails may not: Week no. 7 has a single answer without Robin's.
- Hints can always finish a puzzle, and the filled squares show all that the solver uses. So nobody
  has to guess.
- A full diary that's wrong clashes with some sighting.
- The page: marking, Undo, zooming, pointing, keys, saving, two tabs, the replay and a phone's layout.
  The tests read the canvas's colors back, but the words on it have only been looked at.

## The code

It's all in site/src.

| Part | Files |
|-|-|
| Rules, with no vars or views | garden, quarters, sighting, deduce, puzzle, diary, judge |
| Setting puzzles | witness, setter, catalog |
| What a sighting shows and says | tiling, wording |
| State | game, viewer, progress |
| Views | app, home, shelf, play, scope, replay, grid, chip, coach, commands, stage |
| Drawing on the canvas | paint/ |

A change to the setter changes which puzzle each number gives, and saved diaries would no longer
match theirs. test/gardens.stet pins all 3,996 gardens for that reason.

The page uses Stet's look, icons, dialog, toasts, tooltips, shortcuts and extra/undo. It leaves these:

- **extra/data_table**, apart from its arrow keys in `cells`. The diary is a board of buttons in a
  fixed order, with nothing to sort, filter or page.
- **extra/zoomable** and **extra/gestures**. They zoom freely, but here a zoom is a choice of
  quarters, which stands for a run of days and can be written into the diary.
