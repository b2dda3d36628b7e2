// The state of one puzzle while it's being played.
import extra/undo
import ./catalog { PuzzleId }
import ./diary { Diary }
import ./garden { Day, Lettuce }
import ./judge { Hint, Step }
import ./progress
import ./saving

pub type Tool = pick | cross

pub helper game(id: PuzzleId) {
  pub live puzzle = id.puzzle()
  pub live diary = progress.diary_of(id, @puzzle.days())
  pub var tool = Tool.pick
  pub var history = undo.History<Diary>.new()
  var last_written = @diary

  // A hint comes in two parts. It first says where to look, and then, if asked, what's there.
  pub var hint: Hint? = none
  pub var is_spelled_out = false
  var hinted_diary = @diary

  pub live spelled_out: Step? = if @is_spelled_out and @hint is some(:step(step)) {
    step
  } else {
    none
  }

  pub live is_solved = judge.is_solved(@puzzle, @diary)
  pub live star = progress.star_of(id)

  pub fn take_up(chosen: Tool) { @tool = chosen }

  pub fn mark(day: Day, lettuce: Lettuce, using: Tool) {
    revise(it => match using {
      :pick => it.entries[day - 1].toggle_pick(lettuce)
      :cross => it.entries[day - 1].toggle_cross(lettuce)
    })
  }

  // Picks the first lettuce of `path` for `day`, the next for the day before, and so on.
  pub fn pick_back_from(day: Day, path: [Lettuce]) {
    revise(it => for i, lettuce in path { it.entries[day - i - 1].pick(lettuce) })
  }

  pub fn start_over() { revise(it => it = Diary.blank(it.entries.size)) }

  pub fn ask_for_hint() {
    // This comes first, since it may bring in another tab's marks.
    progress.note_hint(id, @puzzle.days())
    @hinted_diary = @diary
    next = judge.hint(@puzzle, @diary)
    @is_spelled_out = next == @hint
    @hint = next
  }

  pub fn follow_hint() {
    given = @hint else return
    revise(it => it = judge.followed(it, given))
  }

  // A hint is about the diary as it was, so it goes when that changes. If another tab made the
  // change, the history goes too, or Undo would erase that tab's work.
  task follow_diary {
    restart on @diary

    if @diary != @hinted_diary { @hint = none }
    if @diary != @last_written { @history.clear() }
  }

  // The history has a forgotten garden's marks, even if the diary was already blank here.
  task follow_forgetting {
    restart on progress.times_forgotten(id)

    @history.clear()
  }

  pub fn undo() {
    if saving.catch_up_on_forgetting(id) { return }
    var earlier = copy @diary
    if @history.undo(edit earlier) { write(earlier) }
  }

  pub fn redo() {
    if saving.catch_up_on_forgetting(id) { return }
    var later = copy @diary
    if @history.redo(edit later) { write(later) }
  }

  // Makes a change to the diary, as one step for Undo.
  fn revise(change: fn(edit Diary)) {
    var changed = copy @diary
    change(edit changed)
    if changed == @diary { return }
    @history.record(@diary)
    write(changed)
  }

  fn write(changed: Diary) {
    @last_written = changed
    progress.write(id, @puzzle, @diary, changed)
  }
}
