// Each puzzle's diary, and which puzzles have been solved.
import json { Json }
import ./catalog { PuzzleId }
import ./diary { Diary, Entry }
import ./garden { Day }
import ./judge { is_finished }
import ./puzzle { Puzzle }

// Both go by a puzzle's slug.
pub type Notebook {
  pub readonly diaries: Map<Text, Diary> = Map(),
  pub readonly solved: Set<Text> = Set(),
}
  // A puzzle stays solved even if its diary is rubbed out, and a blank diary is still kept.
  claim every method {
    (every slug in old @solved { @solved.has(slug) })
      and every slug, _ in old @diaries { @diaries.has(slug) }
  }

pub Notebook is Json

// How far a puzzle has ever been taken. One that's `played` has a diary, which may be blank.
pub type Past = unplayed | played | solved

// What a write did to a diary. `solving` takes it from unsolved to solved.
pub type Outcome = unchanged | changed | solving

pub data Written { past: Past, outcome: Outcome }

pub fn Notebook.new() -> Notebook { Notebook {} }

// A saved diary with the wrong number of days can't be this puzzle's, so it's passed over.
fn is_usable(saved: Diary, days: Size) -> Bool { saved.entries.size == days }

fn usable_or_blank(saved: read Diary?, days: Size) -> Diary {
  if saved is some(diary) and is_usable(diary, days) { diary } else { Diary.blank(days) }
}

pub fn Notebook.passes_over(self, id: PuzzleId, days: Day) -> Bool {
  @diaries.get(id.slug()) is some(diary) and not is_usable(diary, days)
}

pub fn Notebook.diary_of(self, id: PuzzleId, days: Day) -> Diary {
  spec saved = @diaries.get(id.slug())
  claim result.entries.size == days
  claim if saved?.entries.size == days { result == saved } else { not result.has_a_mark() }

  usable_or_blank(@diaries.get(id.slug()), days)
}

pub fn Notebook.past_of(self, id: PuzzleId) -> Past {
  claim (result == :solved) == @solved.has(id.slug())
  claim (result == :unplayed) == not (@solved.has(id.slug()) or @diaries.has(id.slug()))

  @past_by_slug(id.slug())
}

pub fn Notebook.past_by_slug(self, slug: Str) -> Past {
  if @solved.has(slug) { :solved } else if @diaries.has(slug) { :played } else { :unplayed }
}

// Gives a puzzle a blank diary, unless it has a diary already.
pub fn Notebook.open(edit self, id: PuzzleId, days: Day) {
  claim @past_of(id) != :unplayed and @solved == old @solved
  claim every slug, diary in old @diaries { @diaries.get(slug) == diary }

  if not @diaries.has(id.slug()) { @diaries[id.slug()] = Diary.blank(days) }
}

// Rubs out every mark, whichever tab made it. The blank diary stays, since without one a garden
// that was played before there were stars would pass for unplayed. A puzzle that's solved is left
// alone, and gives false.
pub fn Notebook.forget(edit self, id: PuzzleId) -> Bool {
  claim result == not old @solved.has(id.slug())
  claim result or identical(self, old self)
  claim if result and @diaries.get(id.slug()) is some(diary) { not diary.has_a_mark() }
  claim @past_of(id) == old @past_of(id) and @solved == old @solved
  claim every slug: Text {
    slug == id.slug() or @diaries.get(slug) == old @diaries.get(slug)
  }

  if @solved.has(id.slug()) { return false }
  if edit @diaries.get(id.slug()) is some(diary) { diary.entries.fill(Entry {}) }
  true
}

// `edited` is what a tab has made of the diary that it `saw`.
pub fn Notebook.write(
  edit self,
  id: PuzzleId,
  puzzle: Puzzle,
  saw: Diary,
  edited: Diary,
) -> Written {
  require saw.entries.size == puzzle.days() and edited.entries.size == puzzle.days()
  spec was = old @diary_of(id, puzzle.days())
  spec merged = was.with_edits(saw, edited)
  claim result.past == old @past_of(id)
  claim (result.outcome == :unchanged) == (merged == was)
  claim (result.outcome == :solving)
    == (is_finished(merged, puzzle.answer) and not is_finished(was, puzzle.answer))
  claim @diaries.get(id.slug()) == merged
  claim @solved.has(id.slug()) == (old @solved.has(id.slug()) or is_finished(merged, puzzle.answer))
  claim every slug: Text {
    if slug != id.slug() {
      @diaries.get(slug) == old @diaries.get(slug) and @solved.has(slug) == old @solved.has(slug)
    }
  }

  (past, before) = (@past_of(id), @diary_of(id, puzzle.days()))
  @diaries[id.slug()] = before.with_edits(saw, edited)
  Written { past, outcome: @judge_change(id, puzzle, before) }
}

// Says what the puzzle's diary has come to since it was `before`, and notes it if it's solved.
fn Notebook.judge_change(edit self, id: PuzzleId, puzzle: Puzzle, before: Diary) -> Outcome {
  require before.entries.size == puzzle.days()

  diary = @diary_of(id, puzzle.days())
  is_solved = judge.is_solved(puzzle, diary)
  if is_solved { @solved.add(id.slug()) }
  if diary == before { return :unchanged }
  if is_solved and not judge.is_solved(puzzle, before) { :solving } else { :changed }
}

// The rest is for work that's saved late. It can only be taken from another notebook, `late`, where
// it has been through `write` or `forget`.
pub fn Notebook.add_late_solves(edit self, late: Notebook) {
  claim every slug: Text {
    @solved.has(slug) == (old @solved.has(slug) or late.solved.has(slug))
  }

  claim identical(@diaries, old @diaries)

  for slug in late.solved { @solved.add(slug) }
}

pub fn Notebook.take_late_diary(edit self, slug: Str, late: Notebook) {
  if late.diaries.get(slug) is some(diary) { @diaries[slug] = diary }
}

// A tab has made `late` of the notebook that it `saw`, and this one has been saved since. If the
// merged diary is one that neither tab had, this gives what it does to the late tab's, as a write.
pub fn Notebook.merge_late_diary(
  edit self,
  slug: Str,
  saw: Notebook,
  late: Notebook,
) -> (PuzzleId, Written)? {
  claim every other: Text {
    other == slug or @diaries.get(other) == old @diaries.get(other)
  }

  // A diary that nobody else has changed is the late tab's, whole.
  claim if late.diaries.has(slug) and old @diaries.get(slug) == saw.diaries.get(slug) {
    @diaries.get(slug) == late.diaries.get(slug)
  }

  own = try late.diaries.get(slug)
  merged = with_late_edits(@diaries.get(slug), saw.diaries.get(slug), own)

  // A diary that either tab had was judged when it was written, and its solve has its own date.
  // Judging it again would also mean setting its puzzle, which is slow.
  is_judged = merged == own or merged == @diaries.get(slug)
  @diaries[slug] = merged
  if is_judged { return none }

  id = try PuzzleId.parse(slug)
  (past, puzzle) = (@past_of(id), id.puzzle())
  (id, Written { past, outcome: @judge_change(id, puzzle, late.diary_of(id, puzzle.days())) })
}

// A tab has made `late` of the diary that it `saw`, and `newest` has been saved since.
fn with_late_edits(newest: read Diary?, saw: read Diary?, late: Diary) -> Diary {
  theirs = newest else return late
  if theirs == saw { return late }
  if late == saw { return theirs }
  days = late.entries.size
  usable_or_blank(theirs, days).with_edits(usable_or_blank(saw, days), late)
}
