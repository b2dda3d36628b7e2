// A tab's progress while some of it isn't saved, and how that's joined to what other tabs save.
import json { Json }
import time { Date }
import ./catalog { PuzzleId }
import ./diary { Diary }
import ./garden { Day }
import ./judge
import ./ledger { Ledger }
import ./notebook { Notebook, Written, usable_or_blank }
import ./puzzle { Puzzle }

// How many times each garden has been forgotten, by its slug. A blank diary doesn't tell another
// tab that. It's saved apart, or a tab that runs an older page would drop it.
pub data Forgettings { times: Map<Text, Int> = Map() }

pub Forgettings is Json

pub fn Forgettings.of(self, slug: Str) -> Int { @times.get(slug) else 0 }

// The three values that the browser keeps.
pub data Papers { notebook: Notebook, ledger: Ledger, forgettings: Forgettings }

// `shown` is what the tab has made of the papers that it last knew to be `saved`. On the way, it
// wiped the diaries of the gardens in `forgotten`.
pub data Draft { saved: Papers, shown: Papers, forgotten: Set<Text> = Set() }

pub fn Draft.new(saved: Papers) -> Draft { Draft { saved, shown: saved } }

// `edited` is what the tab has made of the diary that it `saw`.
pub fn Draft.write(
  edit self,
  id: PuzzleId,
  puzzle: Puzzle,
  saw: Diary,
  edited: Diary,
  today: Date,
) {
  require saw.entries.size == puzzle.days() and edited.entries.size == puzzle.days()

  written = @shown.notebook.write(id, puzzle, saw, edited)
  @shown.ledger.note_write(id, written, today)
}

// The garden is given a diary too, so that its star stays lost even if the ledger is damaged.
pub fn Draft.note_hint(edit self, id: PuzzleId, days: Day) {
  if id is :lesson(_) { return }
  @shown.ledger.note_hint(id)
  @shown.notebook.open(id, days)
}

// It's false if the garden is solved, and that's then kept. The ledger is left as it is, so a star
// that's lost stays lost.
pub fn Draft.forget(edit self, id: PuzzleId) -> Bool {
  if not @shown.notebook.forget(id) { return false }
  @shown.forgettings.times.get_or_insert(id.slug(), 0) += 1
  @forgotten.add(id.slug())
  true
}

// Another tab has forgotten or solved the puzzle, which leaves this one's diary out of date.
fn Draft.is_overtaken(self, newest: Papers, slug: Str) -> Bool {
  newest.forgettings.of(slug) > @saved.forgettings.of(slug)
    or (newest.notebook.solved.has(slug) and not @saved.notebook.solved.has(slug))
}

// The same work, as if it had come after all that's now saved.
pub fn Draft.after(self, newest: Papers, today: Date) -> Draft {
  spec own = @shown
  spec joint = result.shown
  claim result.saved == newest

  // Neither tab loses a solve or a counted date.
  claim every slug: Text {
    if newest.notebook.solved.has(slug) or own.notebook.solved.has(slug) {
      joint.notebook.solved.has(slug)
    }
  }

  claim every date: Int {
    if newest.ledger.dates.has(date) or own.ledger.dates.has(date) { joint.ledger.dates.has(date) }
  }

  // A saved star or hint stands. This tab's counts wherever the saved star was still to win.
  claim every slug, star in newest.ledger.stars {
    star == :to_win or joint.ledger.stars.get(slug) == star
  }

  claim every slug, star in own.ledger.stars {
    is_open = newest.ledger.stars.get(slug) == :to_win
      or (not newest.ledger.stars.has(slug) and not newest.notebook.diaries.has(slug))
    if star != :to_win and is_open and not newest.notebook.solved.has(slug) {
      joint.ledger.stars.get(slug) == star
    }
  }

  // No hint comes free, unless the other tab had already saved the star.
  claim every slug, star in own.ledger.stars {
    if star == :lost and newest.ledger.stars.get(slug) != :won {
      joint.ledger.stars.get(slug) == :lost
    }
  }

  // No late mark goes into a garden that another tab has forgotten or solved.
  claim every slug: Text {
    is_forgotten = newest.forgettings.of(slug) > @saved.forgettings.of(slug)
    is_solved = newest.notebook.solved.has(slug) and not @saved.notebook.solved.has(slug)
    if is_forgotten or is_solved {
      joint.notebook.diaries.get(slug) == newest.notebook.diaries.get(slug)
    }
  }

  // Otherwise this tab's diary is kept whole, if it forgot the garden or nobody else changed it.
  claim every slug, diary in own.notebook.diaries {
    is_untouched = newest.notebook.diaries.get(slug) == @saved.notebook.diaries.get(slug)
    if (is_untouched or @forgotten.has(slug)) and not @is_overtaken(newest, slug) {
      joint.notebook.diaries.get(slug) == diary
    }
  }

  // Unless this tab forgot the garden, a diary that it hasn't changed stays as it's saved.
  claim every slug, diary in newest.notebook.diaries {
    if own.notebook.diaries.get(slug) == @saved.notebook.diaries.get(slug)
        and not @forgotten.has(slug) {
      joint.notebook.diaries.get(slug) == diary
    }
  }

  var joined = Draft(newest)
  edit papers = joined.shown
  papers.ledger.add_late(@saved.ledger, @shown.ledger, newest.notebook)
  for slug in @shown.notebook.solved { papers.notebook.add_solve(slug) }

  for slug, diary in @shown.notebook.diaries {
    if @is_overtaken(newest, slug) { continue }
    if @forgotten.has(slug) {
      papers.notebook.put(slug, diary)
      papers.forgettings.times[slug] = @shown.forgettings.of(slug)
      joined.forgotten.add(slug)
      continue
    }

    theirs: read Diary? = newest.notebook.diaries.get(slug)
    merged = with_late_edits(theirs, @saved.notebook.diaries.get(slug), diary)
    papers.notebook.put(slug, merged)
    if merged != diary and merged != theirs { papers.note_joint_solve(slug, diary, today) }
  }

  joined
}

// A tab has made `late` of the diary that it `saw`, and `newest` has been saved since.
fn with_late_edits(newest: read Diary?, saw: read Diary?, late: Diary) -> Diary {
  theirs = newest else return late
  if theirs == saw { return late }
  if late == saw { return theirs }
  days = late.entries.size
  usable_or_blank(theirs, days).with_edits(usable_or_blank(saw, days), late)
}

// Two tabs' marks may solve a puzzle between them, although this tab's `own` didn't.
fn Papers.note_joint_solve(edit self, slug: Str, own: Diary, today: Date) {
  id = PuzzleId.parse(slug) else return
  puzzle = id.puzzle()
  if own.trail() == puzzle.answer { return }
  if not judge.is_solved(puzzle, @notebook.diary_of(id, puzzle.days())) { return }
  @ledger.note_write(id, Written { past: @notebook.past_of(id), outcome: :solving }, today)
  @notebook.add_solve(slug)
}
