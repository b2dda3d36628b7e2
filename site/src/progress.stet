// What the browser remembers: the notebook and the ledger. Each change is made to the newest saved
// value, and not to this tab's, which may be behind.
import locale
import storage
import time { Date }
import ./catalog { Lesson, Number, PuzzleId }
import ./daily
import ./diary { Diary }
import ./garden { Day }
import ./ledger { Ledger, Star }
import ./notebook { Notebook }
import ./puzzle { Puzzle }
import ./setter { Level }
import ./states { Begun, State }

live notebook = storage.slot("halfway-to-the-lettuce", Notebook())
live ledger = storage.slot("halfway-to-the-lettuce-ledger", Ledger())

// A save has set aside text that it couldn't read.
var has_set_aside = false

pub live is_unreadable = @has_set_aside or @notebook.is_unreadable or @ledger.is_unreadable

// A tab that's behind may not have heard of the damage, and its save would hide it.
fn check_for_damage() {
  @notebook.read_again()
  @ledger.read_again()
  @has_set_aside = @is_unreadable
}

// By the player's own calendar.
pub fn today() -> Date {
  locale.local_date(Clock.now()) else panic("the browser knows its own time zone")
}

pub fn diary_of(id: PuzzleId, days: Day) -> Diary { @notebook.value.diary_of(id, days) }

pub fn is_passed_over(id: PuzzleId, days: Day) -> Bool {
  @notebook.value.diaries.get(id.slug()) is some(diary) and diary.entries.size != days
}

// `edited` is what this tab has made of the diary that it `saw`.
pub fn save(id: PuzzleId, puzzle: Puzzle, saw: Diary, edited: Diary) {
  check_for_damage()
  date = today()
  saved = @notebook.change(it => it.write(id, puzzle, saw, edited))
  if id is :garden(_, _) { @ledger.change(it => it.note_save(id, saved, date)) }
}

// The garden is given a diary too, so that its star stays lost even if the ledger is damaged.
pub fn note_hint(id: PuzzleId, days: Day) {
  if id is :lesson(_) { return }
  check_for_damage()
  @ledger.change(it => it.note_hint(id))
  @notebook.change(it => it.open(id, days))
}

// It's false if another tab has solved the garden, which is then kept. The ledger is left as it is,
// so a star that's lost stays lost.
pub fn forget(id: PuzzleId) -> Bool {
  check_for_damage()
  @notebook.change(it => it.forget(id))
}

pub fn star_of(id: PuzzleId) -> Star? { @ledger.value.star_of(id, @notebook.value.past_of(id)) }

pub fn is_solved(lesson: Lesson) -> Bool { @notebook.value.past_of(:lesson(lesson)) == :solved }

pub fn state_of(level: Level, number: Number) -> State {
  states.state_of(@notebook.value, @ledger.value, level, number)
}

pub fn states_of(level: Level) -> List<State> {
  states.states_of(@notebook.value, @ledger.value, level)
}

pub fn carry_on() -> List<Begun> { states.carry_on(@notebook.value, @ledger.value) }

pub fn run_on(date: Date) -> Int { daily.run_of(@ledger.value.dates, date.day_number()) }
