// What the browser remembers: the notebook, the ledger and the forgettings. Each change is made to
// the newest saved values, and not to this tab's, which may be behind.
import json { Json }
import locale
import storage
import time { Date }
import ./catalog { Lesson, Number, PuzzleId }
import ./daily
import ./diary { Diary }
import ./draft { Draft }
import ./garden { Day }
import ./ledger { Ledger, Star }
import ./notebook { Notebook }
import ./papers { Forgettings, Papers }
import ./puzzle { Puzzle }
import ./setter { Level }
import ./states { Begun, State }

const notebook_key = "halfway-to-the-lettuce"
const ledger_key = "halfway-to-the-lettuce-ledger"
const forgettings_key = "halfway-to-the-lettuce-forgettings"

// A slot's own notice would stay away once it was dismissed, so the page gives one for all three.
live notebook = storage.slot(notebook_key, Notebook(), shows_notice: false)
live ledger = storage.slot(ledger_key, Ledger(), shows_notice: false)
live forgettings = storage.slot(forgettings_key, Forgettings {}, shows_notice: false)

// It's there from a save that fails until one that works.
var unsaved: Draft? = none

live shown = @unsaved?.shown
  else Papers { notebook: @notebook.value, ledger: @ledger.value, forgettings: @forgettings.value }

pub live is_saved = @unsaved is none
pub var failed_saves = 0

// A save has set aside text that it couldn't read.
var has_set_aside = false

pub live is_unreadable = @has_set_aside or @notebook.is_unreadable or @ledger.is_unreadable

// The other two keys begin with the notebook's.
live other_tabs = storage.watch(notebook_key, on.outside_change: if not @is_saved { catch_up() })

// A tab that's behind may not have heard of a forgetting, or of damage that its save would hide.
fn catch_up() {
  found = (
    newest(@notebook, notebook_key, Notebook()),
    newest(@ledger, ledger_key, Ledger()),
    newest(@forgettings, forgettings_key, Forgettings {}),
  )
  @has_set_aside = @is_unreadable or found.0 is none or found.1 is none

  draft = @unsaved else return
  papers = Papers {
    notebook: found.0 else draft.saved.notebook,
    ledger: found.1 else draft.saved.ledger,
    forgettings: found.2 else draft.saved.forgettings,
  }

  if papers != draft.saved { @unsaved = draft.after(papers, today()) }
}

// A slot whose save has failed holds on to that value, so then the text is read without it. This is
// none if that text is damaged.
fn newest<T: Json + Copy + Owned>(slot: storage.slot<T>, key: Str, default: T) -> T? {
  slot.read_again()
  if not slot.has_failed { return slot.value }
  json.try_decode<T>(Storage.get(:local, key) else return default)
}

// Every change goes through here, and saves all that earlier ones couldn't.
fn change<R: Owned>(make_change: fn(edit Draft) -> R) -> R {
  catch_up()
  var draft = @unsaved else Draft(@shown)
  result = make_change(edit draft)

  // There may be room for only some. The notebook goes last, since a diary that's saved without the
  // ledger costs its star, and one that's wiped without the count could be filled in again.
  is_kept = put(@ledger, edit draft.saved.ledger, draft.shown.ledger)
    and put(@forgettings, edit draft.saved.forgettings, draft.shown.forgettings)
    and put(@notebook, edit draft.saved.notebook, draft.shown.notebook)
  if not is_kept { @failed_saves += 1 }
  @unsaved = if is_kept { none } else { draft }
  result
}

// Brings one saved value up to date, and gives false if it can't.
fn put<T: Json + Copy + Owned + Equal>(slot: storage.slot<T>, edit saved: T, wanted: T) -> Bool {
  if wanted != saved or slot.has_failed { slot.set(wanted) }
  if slot.has_failed { return false }
  saved = wanted
  true
}

// By the player's own calendar.
pub fn today() -> Date {
  locale.local_date(Clock.now()) else panic("the browser knows its own time zone")
}

pub fn diary_of(id: PuzzleId, days: Day) -> Diary { @shown.notebook.diary_of(id, days) }

pub fn is_passed_over(id: PuzzleId, days: Day) -> Bool { @shown.notebook.passes_over(id, days) }

// `edited` is what this tab has made of the diary that it `saw`.
pub fn write(id: PuzzleId, puzzle: Puzzle, saw: Diary, edited: Diary) {
  change(it => it.write(id, puzzle, saw, edited, today()))
}

pub fn note_hint(id: PuzzleId, days: Day) { change(it => it.note_hint(id, days)) }

// It's false if another tab has solved the garden, which is then kept.
pub fn forget(id: PuzzleId) -> Bool { change(it => it.forget(id)) }

pub fn try_again() {
  change(_ => {})
}

pub fn times_forgotten(id: PuzzleId) -> Int { @shown.forgettings.of(id.slug()) }

// Catches up, and says whether the garden had been forgotten without this tab's hearing.
pub fn missed_forgetting(id: PuzzleId) -> Bool {
  heard = (@unsaved?.saved.forgettings else @forgettings.value).of(id.slug())
  found = newest(@forgettings, forgettings_key, Forgettings {}) else return false
  if found.of(id.slug()) == heard { return false }
  catch_up()
  true
}

pub fn star_of(id: PuzzleId) -> Star? { @shown.ledger.star_of(id, @shown.notebook.past_of(id)) }

pub fn is_solved(lesson: Lesson) -> Bool { @shown.notebook.past_of(:lesson(lesson)) == :solved }

pub fn state_of(level: Level, number: Number) -> State {
  states.state_of(@shown.notebook, @shown.ledger, level, number)
}

pub fn states_of(level: Level) -> List<State> {
  states.states_of(@shown.notebook, @shown.ledger, level)
}

pub fn carry_on() -> List<Begun> { states.carry_on(@shown.notebook, @shown.ledger) }

pub fn run_on(date: Date) -> Int { daily.run_of(@shown.ledger.dates, date.day_number()) }
