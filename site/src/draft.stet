// A tab's progress while some of it isn't saved, and how that's joined to what other tabs save.
import time { Date }
import ./catalog { PuzzleId }
import ./diary { Diary }
import ./garden { Day }
import ./papers { Papers }
import ./puzzle { Puzzle }

// `shown` is what the tab has made of the papers that it last knew to be `saved`. On the way, it
// wiped the diaries of the gardens in `forgotten`.
pub data Draft { saved: Papers, shown: Papers, forgotten: Set<Text> = Set() }

pub fn Draft.new(saved: Papers) -> Draft { Draft { saved, shown: saved } }

// `edited` is what the tab has made of the diary that it `saw`.
pub fn Draft.write(
  edit self,
  id: PuzzleId,
  puzzle: Puzzle,
  saw: Diary,
  edited: Diary,
  today: Date,
) {
  require saw.entries.size == puzzle.days() and edited.entries.size == puzzle.days()

  written = @shown.notebook.write(id, puzzle, saw, edited)
  @shown.ledger.note_write(id, written, today)
}

// The garden is given a diary too, so that its star stays lost even if the ledger is damaged.
pub fn Draft.note_hint(edit self, id: PuzzleId, days: Day) {
  if id is :lesson(_) { return }
  @shown.ledger.note_hint(id)
  @shown.notebook.open(id, days)
}

// It's false if the garden is solved, and that's then kept. The ledger is left as it is, so a star
// that's lost stays lost.
pub fn Draft.forget(edit self, id: PuzzleId) -> Bool {
  if not @shown.notebook.forget(id) { return false }
  @shown.forgettings.times.get_or_insert(id.slug(), 0) += 1
  @forgotten.add(id.slug())
  true
}

// Another tab has forgotten or solved the puzzle, which leaves this one's diary out of date.
fn Draft.is_overtaken(self, newest: Papers, slug: Str) -> Bool {
  newest.forgettings.of(slug) > @saved.forgettings.of(slug)
    or (newest.notebook.solved.has(slug) and not @saved.notebook.solved.has(slug))
}

// What becomes of this tab's diary of a puzzle, when it's joined to what's been saved since.
type Fate = dropped | kept_whole | merged

fn Draft.fate_of(self, newest: Papers, slug: Str) -> Fate {
  if @is_overtaken(newest, slug) { return :dropped }
  if @forgotten.has(slug) { :kept_whole } else { :merged }
}

// The same work, as if it had come after all that's now saved.
pub fn Draft.after(self, newest: Papers, today: Date) -> Draft {
  spec own = @shown
  spec joint = result.shown
  claim result.saved == newest

  // Neither tab loses a solve or a counted date.
  claim every slug: Text {
    if newest.notebook.solved.has(slug) or own.notebook.solved.has(slug) {
      joint.notebook.solved.has(slug)
    }
  }

  claim every date: Int {
    if newest.ledger.dates.has(date) or own.ledger.dates.has(date) { joint.ledger.dates.has(date) }
  }

  // A saved star or hint stands. This tab's counts wherever the saved star was still to win.
  claim every slug, star in newest.ledger.stars {
    star == :to_win or joint.ledger.stars.get(slug) == star
  }

  claim every slug, star in own.ledger.stars {
    is_open = newest.ledger.stars.get(slug) == :to_win
      or (not newest.ledger.stars.has(slug) and not newest.notebook.diaries.has(slug))
    if star != :to_win and is_open and not newest.notebook.solved.has(slug) {
      joint.ledger.stars.get(slug) == star
    }
  }

  // No hint comes free, unless the other tab had already saved the star.
  claim every slug, star in own.ledger.stars {
    if star == :lost and newest.ledger.stars.get(slug) != :won {
      joint.ledger.stars.get(slug) == :lost
    }
  }

  // No late mark goes into a garden that another tab has forgotten or solved.
  claim every slug: Text {
    is_forgotten = newest.forgettings.of(slug) > @saved.forgettings.of(slug)
    is_solved = newest.notebook.solved.has(slug) and not @saved.notebook.solved.has(slug)
    if is_forgotten or is_solved {
      joint.notebook.diaries.get(slug) == newest.notebook.diaries.get(slug)
    }
  }

  // Otherwise this tab's diary is kept whole, if it forgot the garden or nobody else changed it.
  claim every slug, diary in own.notebook.diaries {
    is_untouched = newest.notebook.diaries.get(slug) == @saved.notebook.diaries.get(slug)
    if (is_untouched or @forgotten.has(slug)) and not @is_overtaken(newest, slug) {
      joint.notebook.diaries.get(slug) == diary
    }
  }

  // Unless this tab forgot the garden, a diary that it hasn't changed stays as it's saved.
  claim every slug, diary in newest.notebook.diaries {
    if own.notebook.diaries.get(slug) == @saved.notebook.diaries.get(slug)
        and not @forgotten.has(slug) {
      joint.notebook.diaries.get(slug) == diary
    }
  }

  var joined = Draft(newest)
  joined.shown.ledger.add_late(@saved.ledger, @shown.ledger, newest.notebook)
  joined.shown.notebook.add_late_solves(@shown.notebook)
  for slug, _ in @shown.notebook.diaries {
    match @fate_of(newest, slug) {
      :dropped => {}
      :kept_whole => joined.add_late_forgetting(self, slug)
      :merged => joined.add_late_marks(self, slug, today)
    }
  }

  joined
}

// The diary that `late` has had since it forgot the garden replaces the saved one, marks and all.
fn Draft.add_late_forgetting(edit self, late: Draft, slug: Str) {
  @shown.notebook.take_late_diary(slug, late.shown.notebook)
  @shown.forgettings.times[slug] = late.shown.forgettings.of(slug)
  @forgotten.add(slug)
}

// The ledger has each tab's own writes already, so it only lacks a solve that they make together.
fn Draft.add_late_marks(edit self, late: Draft, slug: Str, today: Date) {
  merge = @shown.notebook.merge_late_diary(slug, late.saved.notebook, late.shown.notebook)
  if merge is some((id, written)) and written.outcome == :solving {
    @shown.ledger.note_write(id, written, today)
  }
}
