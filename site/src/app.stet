// Chooses the screen. It's named in the query, as in ?puzzle=week-12 or ?book=week, so that the
// page needs nothing from its host but to serve files.
import browser
import router
import widgets/dialog
import widgets/toasts
import widgets/tooltips
import ./book { Book }
import ./catalog { PuzzleId }
import ./home { Home }
import ./judge
import ./paint/lettering { CanvasLettering, Lettering }
import ./play { Play }
import ./progress
import ./saving
import ./setter { Level }
import ./slots

with Lettering = CanvasLettering {}

// No hint is worked out for a player until it has been noted against their star.
claim before judge.hint(_, _) { progress.note_hint returned _ }

// No garden is forgotten until the player has said yes.
claim before progress.forget(_) { dialog.confirm returned true }

live slug = router.query("puzzle") else ""
live book = router.query("book")

task greet_screen {
  restart on @slug, @book

  window.scroll_to(0, 0)
  if not @slug.is_empty() and PuzzleId.parse(@slug) is none {
    toasts.show("That link doesn’t name a puzzle. Pick one from the list.", kind: :warning)
  } else if @slug.is_empty() and @book is some(name) and Level.from_name(name) is none {
    toasts.show("That link doesn’t name a book. Pick one from the list.", kind: :warning)
  }
}

task report_unreadable_progress {
  run while slots.is_unreadable

  toasts.show(
    "Your saved progress couldn’t be read, so some or all of it is missing.",
    kind: :warning,
    duration: 0s,
  )
}

// It comes back with each save that fails, and goes with the first that works.
task report_unsaved {
  run while not saving.is_saved
  restart on saving.failed_saves

  is_asked = await toasts.show_with_button(
    "Your changes couldn't be saved on this device.",
    "Try again",
    kind: :error,
    duration: 0s,
  )
  if is_asked { saving.try_again() }
}

view Page() {
  if PuzzleId.parse(@slug) is some(id) {
    <Play key={@slug} id={id}/>
  } else if Level.from_name(@book else "") is some(level) {
    <Book key={level} level={level}/>
  } else {
    <Home/>
  }

  <dialog.ConfirmDialog/>
  <toasts.ToastList/>
  <tooltips.Tooltips/>
}
