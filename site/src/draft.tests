import ./catalog { Number }
import ./garden { Lettuce }
import ./ledger { Ledger }
import ./notebook { Notebook }
import ./papers { Forgettings }

type Index = Int where 0 <= it <= 1

// How many of the three values there's room to save.
type Room = Int where 0 <= it <= 3

type Move = cross | solve | hint | forget
data Step { tab: Index, garden: Index, move: Move, room: Room, is_after_midnight: Bool }

// These are the gardens of 1 and 2 March 2027.
const numbers: List<Number> = [940, 939]

// Saves in the page's order, and gives what the tab has afterward.
fn save(take draft: Draft, edit stored: Papers, room: Room) -> Draft {
  if room >= 1 { stored.ledger = draft.shown.ledger }
  if room >= 2 { stored.forgettings = draft.shown.forgettings }
  if room < 3 { return Draft { ..draft, saved: stored } }
  stored.notebook = draft.shown.notebook
  Draft(stored)
}

fn crosses(papers: Papers, id: PuzzleId) -> List<(Int, Lettuce)> {
  var found = List<(Int, Lettuce)>()
  for i, entry in papers.notebook.diary_of(id, 5).entries {
    for lettuce in entry.crossed { found.push((i, lettuce)) }
  }

  found
}

test "once two tabs have saved at last, what's stored agrees with all that they did" (
  steps: List<Step>,
) {
  // The notebook takes any puzzle of five days for a stroll, and a lesson is quick to set.
  puzzle = PuzzleId.lesson(:overlap).puzzle()
  ids = numbers.map(number => PuzzleId.garden(:stroll, number))
  march_1 = Date { year: 2027, month: 3, day: 1 }

  var stored = Papers { notebook: Notebook(), ledger: Ledger(), forgettings: Forgettings {} }
  var drafts = [Draft(stored), Draft(stored)], today = march_1
  var solved = [false; 2], hinted = [false; 2], counted = Set<Int>()

  // Each cross is a new one, so that one which comes back can be told.
  var made = [List<(Int, Lettuce)>(), List<(Int, Lettuce)>()], wiped = copy made

  for step in steps {
    if step.is_after_midnight { today = today.plus_days(1) else panic("too late") }
    (garden, id, before) = (step.garden, ids[step.garden], copy stored)
    var draft = drafts[step.tab].after(stored, today)
    saw = draft.shown.notebook.diary_of(id, 5)
    var edited = copy saw
    match step.move {
      :cross => {
        (i, skip) = (made[garden].size % 5, made[garden].size / 5)
        wrong = Lettuce.all.filter(it => it != puzzle.answer[i])

        // Two crosses a day never settle one.
        if skip >= 2 { continue }
        made[garden].push((i, wrong[skip]))
        edited.entries[i].cross_out(wrong[skip])
        draft.write(id, puzzle, saw, edited, today)
      }
      :solve => {
        for i, lettuce in puzzle.answer { edited.entries[i].pick(lettuce) }
        draft.write(id, puzzle, saw, edited, today)
        solved[garden] = true
        if saw.trail() != puzzle.answer and today == march_1.plus_days(garden) {
          counted.add(today.day_number())
        }
      }
      :hint => {
        draft.note_hint(id, 5)
        hinted[garden] = true
      }
      :forget => {
        marks = crosses(draft.shown, id)
        if marks.is_empty() or not draft.forget(id) { continue }

        // If the other tab has begun afresh and can't save that, its forgetting may come first.
        is_begun_afresh = drafts[1 - step.tab].forgotten.has(id.slug())
        wiped[garden].extend(if is_begun_afresh { marks } else { made[garden] })
      }
    }

    drafts[step.tab] = save(draft, edit stored, step.room)
    for slug, star in before.ledger.stars {
      expect star == :to_win or stored.ledger.stars.get(slug) == star
    }

    // A reload, even now, finds no star lost without a hint.
    for i, it in ids {
      expect hinted[i] or stored.ledger.star_of(it, stored.notebook.past_of(it)) != :lost
    }
  }

  for draft in drafts { _ = save(draft.after(stored, today), edit stored, 3) }
  expect stored.ledger.dates == counted
  for i, id in ids {
    past = stored.notebook.past_of(id)
    star = stored.ledger.star_of(id, past)
    expect (past == :solved) == solved[i]
    expect (star == :to_win) == not (solved[i] or hinted[i])
    expect (star != :won or solved[i]) and (star != :lost or hinted[i])
    expect solved[i] or crosses(stored, id).all(it => not wiped[i].has(it))
    if wiped[i].is_empty() and not solved[i] and made[i].size <= 5 {
      expect crosses(stored, id) == made[i]
    }
  }
}
