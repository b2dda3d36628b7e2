// Each puzzle's diary, and which puzzles have been solved.
import json { Json }
import ./catalog { PuzzleId }
import ./diary { Diary }
import ./garden { Day }
import ./judge { is_finished }
import ./puzzle { Puzzle }

// Both go by a puzzle's slug.
pub type Notebook {
  pub readonly diaries: Map<Text, Diary> = Map(),
  pub readonly solved: Set<Text> = Set(),
}
  // A puzzle stays solved even if its diary is rubbed out, and a blank diary is still kept.
  claim every method {
    (every slug in old @solved { @solved.has(slug) })
      and every slug, _ in old @diaries { @diaries.has(slug) }
  }

pub Notebook is Json

pub fn Notebook.new() -> Notebook { Notebook {} }

// A saved diary with the wrong number of days can't be this puzzle's, so it's passed over.
pub fn Notebook.diary_of(self, id: PuzzleId, days: Day) -> Diary {
  if @diaries.get(id.slug()) is some(diary) and diary.entries.size == days { return diary }
  Diary.blank(days)
}

// `edited` is what a tab has made of the diary that it `saw`.
pub fn Notebook.write(edit self, id: PuzzleId, puzzle: Puzzle, saw: Diary, edited: Diary) {
  require saw.entries.size == puzzle.days() and edited.entries.size == puzzle.days()
  spec merged = (old @diary_of(id, puzzle.days())).with_edits(saw, edited)
  claim @diaries.get(id.slug()) == merged
  claim @solved.has(id.slug()) == (old @solved.has(id.slug()) or is_finished(merged, puzzle.answer))
  claim every slug: Text {
    if slug != id.slug() {
      @diaries.get(slug) == old @diaries.get(slug) and @solved.has(slug) == old @solved.has(slug)
    }
  }

  diary = @diary_of(id, puzzle.days()).with_edits(saw, edited)
  if judge.is_solved(puzzle, diary) { @solved.add(id.slug()) }
  @diaries[id.slug()] = diary
}
