// The papers' places in the browser's storage, which other files read and save as one value.
import json { Json }
import storage
import ./ledger { Ledger }
import ./notebook { Notebook }
import ./papers { Forgettings, Papers }

// Stet checks that these keys never change, so long as each slot is declared with its own constant.
const notebook_key = "halfway-to-the-lettuce"
const ledger_key = "halfway-to-the-lettuce-ledger"
const forgettings_key = "halfway-to-the-lettuce-forgettings"

// All three begin with this.
pub const key_prefix = notebook_key

// A slot's own notice would stay away once it was dismissed, so the page gives one for all three.
live notebook = storage.slot(notebook_key, Notebook(), shows_notice: false)
live ledger = storage.slot(ledger_key, Ledger(), shows_notice: false)
live forgettings = storage.slot(forgettings_key, Forgettings {}, shows_notice: false)

// What this tab has heard of, or last tried to save.
pub fn papers() -> Papers {
  Papers { notebook: @notebook.value, ledger: @ledger.value, forgettings: @forgettings.value }
}

// A save sets aside text that it can't read, and the player still has to be told of that. The
// forgettings hold no progress, so damage to them isn't reported.
var was_unreadable = false
pub live is_unreadable = @was_unreadable or @notebook.is_unreadable or @ledger.is_unreadable

// Brings `papers` up to date, without the cost of copying them.
pub fn read_again() {
  @notebook.read_again()
  @ledger.read_again()
  @forgettings.read_again()
  @was_unreadable = @is_unreadable
}

// What's saved now. After a failed save, a paper whose text is damaged stays as it was `known`.
pub fn read_papers(known: Papers) -> Papers {
  found_notebook = read_one(@notebook, notebook_key, Notebook())
  found_ledger = read_one(@ledger, ledger_key, Ledger())
  @was_unreadable = @is_unreadable or found_notebook is none or found_ledger is none
  Papers {
    notebook: found_notebook else known.notebook,
    ledger: found_ledger else known.ledger,
    forgettings: read_forgettings() else known.forgettings,
  }
}

pub fn read_forgettings() -> Forgettings? {
  read_one(@forgettings, forgettings_key, Forgettings {})
}

// A slot whose save has failed holds on to that value, so then the text is read without it. This is
// none if that text is damaged.
fn read_one<T: Json + Copy + Owned>(slot: storage.slot<T>, key: Str, default: T) -> T? {
  slot.read_again()
  if not slot.has_failed { return slot.value }
  json.try_decode<T>(Storage.get(:local, key) else return default)
}

// Brings what's `saved` up to date, and gives false if there's no room for all of it. The notebook
// goes last, since a diary that's saved without the ledger costs its star, and one that's wiped
// without the count could be filled in again.
pub fn save_papers(edit saved: Papers, wanted: Papers) -> Bool {
  save_one(@ledger, edit saved.ledger, wanted.ledger)
    and save_one(@forgettings, edit saved.forgettings, wanted.forgettings)
    and save_one(@notebook, edit saved.notebook, wanted.notebook)
}

fn save_one<T: Json + Copy + Owned + Equal>(
  slot: storage.slot<T>,
  edit saved: T,
  wanted: T,
) -> Bool {
  if wanted != saved or slot.has_failed { slot.set(wanted) }
  if slot.has_failed { return false }
  saved = wanted
  true
}
