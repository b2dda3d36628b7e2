// What the page tests share.
import test_tabs { BrowserTab, css, open_blank_tab }

// With reduced motion, the canvas shows where each animation ends, and needs no frames to get
// there.
pub fn open_puzzle(slug: Str) -> BrowserTab {
  tab = open_blank_tab()
  tab.set_reduced_motion(true)
  tab.visit("/?puzzle={slug}")
  tab
}

// A day's row, from Romaine to Butterhead: O is the day's lettuce, x is crossed out, and . is
// neither.
pub fn row(tab: BrowserTab, day: Int) -> Text {
  var marks = ""
  for title in ["Romaine", "Iceberg", "Lollo", "Butterhead"] {
    cell = "Day {day}, {title}"
    is_crossed = tab.attribute(cell, "aria-description") == "Crossed out"
    marks.add(
      if tab.attribute(cell, "aria-pressed") == "true" {
        "O"
      } else if is_crossed {
        "x"
      } else {
        "."
      }
    )
  }

  marks
}

pub fn text_of(tab: BrowserTab, selector: Str) -> Text { tab.texts(css(selector)).join(" | ") }
