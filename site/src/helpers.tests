// What the page tests share.
import test_tabs { BrowserTab, TestColor, css, open_blank_tab }
import ./catalog { PuzzleId }

// With reduced motion, the canvas shows where each animation ends, and needs no frames to get
// there.
pub fn open_puzzle(slug: Str) -> BrowserTab {
  tab = open_blank_tab()
  tab.set_reduced_motion(true)
  tab.visit("/?puzzle={slug}")
  tab
}

// The look gives a touch screen larger words and buttons, so it needs more room than a mouse does.
pub fn open_by_touch(slug: Str, width: Int, height: Int) -> BrowserTab {
  tab = open_blank_tab()
  tab.add_touch_screen()
  tab.set_reduced_motion(true)
  tab.resize(width, height)
  tab.visit("/?puzzle={slug}")
  tab
}

// A day's row, from Romaine to Butterhead: O is the day's lettuce, x is crossed out, and . is
// neither.
pub fn row(tab: BrowserTab, day: Int) -> Text {
  var marks = ""
  for title in ["Romaine", "Iceberg", "Lollo", "Butterhead"] {
    cell = "Day {day}, {title}"
    is_crossed = tab.attribute(cell, "aria-description") == "Crossed out"
    marks.add(
      if tab.attribute(cell, "aria-pressed") == "true" {
        "O"
      } else if is_crossed {
        "x"
      } else {
        "."
      }
    )
  }

  marks
}

pub fn diary(tab: BrowserTab, days: Size) -> List<Text> {
  List.filled_by(days, i => row(tab, i + 1))
}

pub fn text_of(tab: BrowserTab, selector: Str) -> Text { tab.texts(css(selector)).join(" | ") }

// The canvas's color at these shares of the way east and north across the plot.
pub fn color_at(tab: BrowserTab, east: F64, north: F64) -> TestColor {
  width = tab.bounding_box(css("canvas")).width
  tab.color_at(css("canvas"), (0.08 + 0.84 * east) * width, (0.92 - 0.84 * north) * width)
}

// Reads the plot as a grid, from north to south. A square that's filled in with a lettuce's color
// has that lettuce's initial, and any other is a dot.
pub fn filled_squares(tab: BrowserTab, across: Int) -> List<Text> {
  size = 1.0 / F64(across)
  var lines: List<Text> = List.filled(across, "")
  for line in 0..across {
    for column in 0..across {
      color = color_at(tab, (F64(column) + 0.5) * size, 1.0 - (F64(line) + 0.2) * size)
      lines[line].add(initial(color))
    }
  }

  lines
}

fn initial(color: TestColor) -> Text {
  if color.r > 210 {
    return if color.g < 170 { "l" } else if color.g < 190 { "." } else { "b" }
  }

  if color.g < 190 { "." } else if color.b > 190 { "i" } else { "r" }
}

pub fn point_at(tab: BrowserTab, east: F64, north: F64) {
  width = tab.bounding_box(css("canvas")).width
  tab.point_at(css(".stage"), (0.08 + 0.84 * east) * width, (0.92 - 0.84 * north) * width)
}

pub fn counts_in_book(tab: BrowserTab, level: Str) -> Text {
  tab.visit("/?book={level}")
  text_of(tab, ".counts li")
}

pub fn answer_to(slug: Str) -> List<Str> {
  id = PuzzleId.parse(slug) else panic("no such puzzle")
  id.puzzle().answer.map(lettuce => lettuce.title)
}

pub const stroll_1: [Str; 5] = ["Butterhead", "Iceberg", "Romaine", "Iceberg", "Iceberg"]
pub const stroll_2: [Str; 5] = ["Butterhead", "Iceberg", "Iceberg", "Lollo", "Romaine"]

pub const notebook_key = "halfway-to-the-lettuce"
pub const ledger_key = "halfway-to-the-lettuce-ledger"
pub const forgettings_key = "halfway-to-the-lettuce-forgettings"
const saved_keys: [Str; 3] = [notebook_key, ledger_key, forgettings_key]

// Takes steps in a browser of their own, and then puts what they saved in the tab's browser without
// its hearing, as if the tab had been frozen meanwhile.
pub fn behind_its_back(tab: BrowserTab, slug: Str, steps: fn(BrowserTab)) {
  other = open_blank_tab(browser: "other")
  other.set_reduced_motion(true)
  for key in saved_keys { other.store(:local, key, tab.stored(:local, key)) }
  other.visit("/?puzzle={slug}")
  steps(other)
  for key in saved_keys {
    tab.store(:local, key, other.stored(:local, key), is_heard: false)
  }

  other.close()
}

// Picks a lettuce for each day, from day 1.
pub fn pick_all(tab: BrowserTab, titles: [Str]) {
  for i, title in titles { tab.click("Day {i + 1}, {title}") }
}

pub fn forget_garden(tab: BrowserTab, title: Str) {
  tab.click("Forget {title}")
  tab.click(css("dialog button", text: "Forget"))
}

// In Fortnight no. 999, this misses both of the last day's bands.
pub const long_trail: [Str; 14] = [
  "Romaine", "Iceberg", "Lollo", "Iceberg", "Butterhead", "Iceberg", "Romaine", "Butterhead",
  "Lollo", "Butterhead", "Lollo", "Romaine", "Lollo", "Romaine",
]
