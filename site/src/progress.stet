// The player's progress, as the screens ask about it and change it.
import time { Date }
import ./calendar { today }
import ./catalog { Lesson, Number, PuzzleId }
import ./daily
import ./diary { Diary }
import ./garden { Day }
import ./ledger { Star }
import ./puzzle { Puzzle }
import ./saving
import ./setter { Level }
import ./states { Begun, State }

// `edited` is what this tab has made of the diary that it `saw`.
pub fn write(id: PuzzleId, puzzle: Puzzle, saw: Diary, edited: Diary) {
  saving.change(it => it.write(id, puzzle, saw, edited, today()))
}

pub fn note_hint(id: PuzzleId, days: Day) { saving.change(it => it.note_hint(id, days)) }

// It's false if another tab has solved the garden, which is then kept.
pub fn forget(id: PuzzleId) -> Bool { saving.change(it => it.forget(id)) }

pub fn diary_of(id: PuzzleId, days: Day) -> Diary { saving.shown.notebook.diary_of(id, days) }

pub fn is_passed_over(id: PuzzleId, days: Day) -> Bool {
  saving.shown.notebook.passes_over(id, days)
}

pub fn times_forgotten(id: PuzzleId) -> Int { saving.shown.forgettings.of(id.slug()) }

pub fn star_of(id: PuzzleId) -> Star? {
  saving.shown.ledger.star_of(id, saving.shown.notebook.past_of(id))
}

pub fn is_solved(lesson: Lesson) -> Bool {
  saving.shown.notebook.past_of(:lesson(lesson)) == :solved
}

pub fn state_of(level: Level, number: Number) -> State {
  states.state_of(saving.shown.notebook, saving.shown.ledger, level, number)
}

pub fn states_of(level: Level) -> List<State> {
  states.states_of(saving.shown.notebook, saving.shown.ledger, level)
}

pub fn carry_on() -> List<Begun> { states.carry_on(saving.shown.notebook, saving.shown.ledger) }

pub fn run_on(date: Date) -> Int { daily.run_of(saving.shown.ledger.dates, date.day_number()) }
