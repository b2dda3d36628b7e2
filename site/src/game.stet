// The state of one puzzle while it's being played.
import extra/undo
import ./catalog { PuzzleId }
import ./diary { Diary, Entry }
import ./garden { Day, Lettuce }
import ./judge { Hint, Step }

pub type Tool = pick | cross

pub helper game(id: PuzzleId) {
  pub live puzzle = id.puzzle()
  pub var diary = Diary.blank(@puzzle.days())
  pub var tool = Tool.pick
  pub var history = undo.History<Diary>.new()

  // A hint comes in two parts. It first says where to look, and then, if asked, what's there.
  pub var hint: Hint? = none
  pub var is_spelled_out = false

  pub live spelled_out: Step? = if @is_spelled_out and @hint is some(:step(step)) {
    step
  } else {
    none
  }

  pub live is_solved = judge.is_solved(@puzzle, @diary)
  pub live is_blank = @diary == Diary.blank(@puzzle.days())

  pub fn take_up(chosen: Tool) { @tool = chosen }

  pub fn mark(day: Day, lettuce: Lettuce, using: Tool) {
    write(it => match using {
      :pick => it.entries[day - 1].toggle_pick(lettuce)
      :cross => it.entries[day - 1].toggle_cross(lettuce)
    })
  }

  // Picks the first lettuce of `path` for `day`, the next for the day before, and so on.
  pub fn pick_back_from(day: Day, path: [Lettuce]) {
    write(it => for i, lettuce in path { it.entries[day - i - 1].pick(lettuce) })
  }

  pub fn start_over() { write(it => it = Diary.blank(it.entries.size)) }

  pub fn ask_for_hint() {
    next = judge.hint(@puzzle, @diary)
    @is_spelled_out = next == @hint
    @hint = next
  }

  pub fn follow_hint() {
    given = @hint else return
    write(it => match given {
      :mistake(day) => it.entries[day - 1] = Entry {}
      :step(step) => for lettuce in step.ruled_out { it.entries[step.day - 1].cross_out(lettuce) }
    })
  }

  // A hint is about the diary as it was, so it goes when that changes.
  task forget_hint {
    restart on @diary

    @hint = none
  }

  pub fn undo() { @history.undo(edit @diary) }

  pub fn redo() { @history.redo(edit @diary) }

  // Every change to the diary goes through here, and is one step for Undo.
  fn write(change: fn(edit Diary)) {
    var changed = copy @diary
    change(edit changed)
    if changed == @diary { return }
    @history.record(@diary)
    @diary = changed
  }
}
