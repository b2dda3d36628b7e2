// What the browser remembers: the notebook, the ledger and the forgettings. Each change is made to
// the newest saved value, and not to this tab's, which may be behind.
import json { Json }
import locale
import storage
import time { Date }
import ./catalog { Lesson, Number, PuzzleId }
import ./daily
import ./diary { Diary }
import ./garden { Day }
import ./ledger { Ledger, Star }
import ./notebook { Notebook }
import ./puzzle { Puzzle }
import ./setter { Level }
import ./states { Begun, State }

// How many times each garden has been forgotten, by its slug. A blank diary doesn't tell another
// tab that. It's saved apart, or a tab that runs an older page would drop it.
data Forgettings { times: Map<Text, Int> = Map() }

Forgettings is Json

live notebook = storage.slot("halfway-to-the-lettuce", Notebook())
live ledger = storage.slot("halfway-to-the-lettuce-ledger", Ledger())
live forgettings = storage.slot("halfway-to-the-lettuce-forgettings", Forgettings {})

// A save has set aside text that it couldn't read.
var has_set_aside = false

pub live is_unreadable = @has_set_aside or @notebook.is_unreadable or @ledger.is_unreadable

// A tab that's behind may not have heard of a forgetting, or of damage that its save would hide.
fn catch_up() {
  @notebook.read_again()
  @ledger.read_again()
  @forgettings.read_again()
  @has_set_aside = @is_unreadable
}

// By the player's own calendar.
pub fn today() -> Date {
  locale.local_date(Clock.now()) else panic("the browser knows its own time zone")
}

pub fn diary_of(id: PuzzleId, days: Day) -> Diary { @notebook.value.diary_of(id, days) }

pub fn is_passed_over(id: PuzzleId, days: Day) -> Bool {
  @notebook.value.diaries.get(id.slug()) is some(diary) and diary.entries.size != days
}

// `edited` is what this tab has made of the diary that it `saw`.
pub fn save(id: PuzzleId, puzzle: Puzzle, saw: Diary, edited: Diary) {
  catch_up()
  date = today()
  saved = @notebook.change(it => it.write(id, puzzle, saw, edited))
  if id is :garden(_, _) { @ledger.change(it => it.note_save(id, saved, date)) }
}

// The garden is given a diary too, so that its star stays lost even if the ledger is damaged.
pub fn note_hint(id: PuzzleId, days: Day) {
  if id is :lesson(_) { return }
  catch_up()
  @ledger.change(it => it.note_hint(id))
  @notebook.change(it => it.open(id, days))
}

// It's false if another tab has solved the garden, which is then kept. The ledger is left as it is,
// so a star that's lost stays lost.
pub fn forget(id: PuzzleId) -> Bool {
  catch_up()
  if not @notebook.change(it => it.forget(id)) { return false }
  @forgettings.change(it => it.times.get_or_insert(id.slug(), 0) += 1)
  true
}

pub fn times_forgotten(id: PuzzleId) -> Int { @forgettings.value.times.get(id.slug()) else 0 }

// Catches up, and says whether the garden had been forgotten without this tab's hearing.
pub fn missed_forgetting(id: PuzzleId) -> Bool {
  heard = times_forgotten(id)
  @forgettings.read_again()
  if times_forgotten(id) == heard { return false }
  catch_up()
  true
}

var followed = @forgettings.value.times

// A tab that couldn't save keeps its own notebook, and no longer takes in the other tabs'.
task forget_unsaved_marks {
  restart on @forgettings.value.times

  for slug, times in @forgettings.value.times {
    if not @notebook.has_failed or @followed.get(slug) == times { continue }
    id = PuzzleId.parse(slug) else continue
    _ = @notebook.change(it => it.forget(id))
  }

  @followed = @forgettings.value.times
}

pub fn star_of(id: PuzzleId) -> Star? { @ledger.value.star_of(id, @notebook.value.past_of(id)) }

pub fn is_solved(lesson: Lesson) -> Bool { @notebook.value.past_of(:lesson(lesson)) == :solved }

pub fn state_of(level: Level, number: Number) -> State {
  states.state_of(@notebook.value, @ledger.value, level, number)
}

pub fn states_of(level: Level) -> List<State> {
  states.states_of(@notebook.value, @ledger.value, level)
}

pub fn carry_on() -> List<Begun> { states.carry_on(@notebook.value, @ledger.value) }

pub fn run_on(date: Date) -> Int { daily.run_of(@ledger.value.dates, date.day_number()) }
