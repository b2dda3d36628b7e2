// Chooses the screen. A puzzle is named in the query, as in ?puzzle=week-12, so that the page needs
// nothing from its host but to serve files.
import router
import widgets/tooltips
import ./catalog { PuzzleId }
import ./home { Home }
import ./play { Play }

live slug = router.query("puzzle") else ""

view Page() {
  if PuzzleId.parse(@slug) is some(id) { <Play key={@slug} id={id}/> } else { <Home/> }
  <tooltips.Tooltips/>
}
