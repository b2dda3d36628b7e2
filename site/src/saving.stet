// Saves each change, and holds on to those that can't be saved yet. A change is made to the newest
// saved papers, and not to this tab's, which may be behind.
import storage
import ./calendar { today }
import ./catalog { PuzzleId }
import ./draft { Draft }
import ./slots

// It's there from a save that fails until one that works.
var unsaved: Draft? = none

pub live shown = @unsaved?.shown else slots.papers()

pub live is_saved = @unsaved is none
pub var failed_saves = 0

// The slots hear other tabs by themselves, but a draft has to be joined to what they save. Nothing
// reads this, since declaring it is what starts the watch.
live other_tabs_watch =
  storage.watch(slots.key_prefix, on.outside_change: if not @is_saved { catch_up() })

// Every change goes through here, and saves all that earlier ones couldn't.
pub fn change<R: Owned>(make_change: fn(edit Draft) -> R) -> R {
  catch_up()
  var draft = @unsaved else Draft(@shown)
  result = make_change(edit draft)
  is_kept = slots.save_papers(edit draft.saved, draft.shown)
  if not is_kept { @failed_saves += 1 }
  @unsaved = if is_kept { none } else { draft }
  result
}

pub fn try_again() {
  change(_ => {})
}

// A tab that's behind may not have heard of a forgetting, or of damage that its save would hide.
fn catch_up() {
  draft = @unsaved else return slots.read_again()
  newest = slots.read_papers(draft.saved)
  if newest != draft.saved { @unsaved = draft.after(newest, today()) }
}

// Catches up only if the garden has been forgotten without this tab's hearing, and then gives true.
pub fn catch_up_on_forgetting(id: PuzzleId) -> Bool {
  heard = (@unsaved?.saved.forgettings else @shown.forgettings).of(id.slug())
  found = slots.read_forgettings() else return false
  if found.of(id.slug()) == heard { return false }
  catch_up()
  true
}
