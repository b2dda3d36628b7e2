// What the page tests share.
import test_tabs { BrowserTab, TestColor, css, open_blank_tab }
import ./catalog { PuzzleId }

// With reduced motion, the canvas shows where each animation ends, and needs no frames to get
// there. The look gives a touch screen larger words and buttons, so it needs more room than a mouse
// does. `saved` has keys and their texts, which are stored before the page loads.
pub fn open_page(
  address: Str,
  is_touch: Bool = false,
  window: (Int, Int)? = none,
  zone: Str? = none,
  saved: [(Str, Text?)] = [],
  browser: Str = "tab",
) -> BrowserTab {
  tab = open_blank_tab(browser: browser)
  tab.set_reduced_motion(true)
  if is_touch { tab.add_touch_screen() }
  if window is some((width, height)) { tab.resize(width, height) }
  if zone is some(name) { tab.set_time_zone(name) }
  for (key, text) in saved { tab.store(:local, key, text) }
  tab.visit(address)
  tab
}

pub fn open_puzzle(slug: Str) -> BrowserTab { open_page("/?puzzle={slug}") }

// A day's row, from Romaine to Butterhead: O is the day's lettuce, x is crossed out, and . is
// neither.
pub fn row(tab: BrowserTab, day: Int) -> Text {
  var marks = ""
  for title in ["Romaine", "Iceberg", "Lollo", "Butterhead"] {
    cell = "Day {day}, {title}"
    is_crossed = tab.attribute(cell, "aria-description") == "Crossed out"
    marks.add(
      if tab.attribute(cell, "aria-pressed") == "true" {
        "O"
      } else if is_crossed {
        "x"
      } else {
        "."
      }
    )
  }

  marks
}

pub fn diary(tab: BrowserTab, days: Size) -> List<Text> {
  List.filled_by(days, i => row(tab, i + 1))
}

pub fn text_of(tab: BrowserTab, selector: Str) -> Text { tab.texts(css(selector)).join(" | ") }

// The canvas's color at these shares of the way east and north across the plot.
pub fn color_at(tab: BrowserTab, east: F64, north: F64) -> TestColor {
  width = tab.bounding_box(css("canvas")).width
  tab.color_at(css("canvas"), (0.08 + 0.84 * east) * width, (0.92 - 0.84 * north) * width)
}

// Reads the plot as a grid, from north to south. A square that's filled in with a lettuce's color
// has that lettuce's initial, and any other is a dot.
pub fn filled_squares(tab: BrowserTab, across: Int) -> List<Text> {
  size = 1.0 / F64(across)
  var lines: List<Text> = List.filled(across, "")
  for line in 0..across {
    for column in 0..across {
      color = color_at(tab, (F64(column) + 0.5) * size, 1.0 - (F64(line) + 0.2) * size)
      lines[line].add(initial(color))
    }
  }

  lines
}

fn initial(color: TestColor) -> Text {
  if color.r > 210 {
    return if color.g < 170 { "l" } else if color.g < 190 { "." } else { "b" }
  }

  if color.g < 190 { "." } else if color.b > 190 { "i" } else { "r" }
}

pub fn point_at(tab: BrowserTab, east: F64, north: F64) {
  width = tab.bounding_box(css("canvas")).width
  tab.point_at(css(".stage"), (0.08 + 0.84 * east) * width, (0.92 - 0.84 * north) * width)
}

pub fn counts_in_book(tab: BrowserTab, level: Str) -> Text {
  tab.visit("/?book={level}")
  text_of(tab, ".counts li")
}

// What Carry on has on the first screen as it stands.
pub fn listed(tab: BrowserTab) -> List<Text> { tab.texts(css(".carry-on a")) }

pub fn listed_after_visit(tab: BrowserTab) -> List<Text> {
  tab.visit("/")
  listed(tab)
}

pub fn run_after_visit(tab: BrowserTab) -> Text {
  tab.visit("/")
  text_of(tab, ".run b")
}

pub fn id_of(slug: Str) -> PuzzleId { PuzzleId.parse(slug) else panic("no such puzzle") }

pub fn answer_to(slug: Str) -> List<Str> {
  id_of(slug).puzzle().answer.map(lettuce => lettuce.title)
}

pub const stroll_1: [Str; 5] = ["Butterhead", "Iceberg", "Romaine", "Iceberg", "Iceberg"]
pub const stroll_2: [Str; 5] = ["Butterhead", "Iceberg", "Iceberg", "Lollo", "Romaine"]

// The tests' clock starts just after 09:00 UTC on Monday 1 March 2027, and this is that day's
// garden.
pub const stroll_940: [Str; 5] = ["Lollo", "Butterhead", "Iceberg", "Iceberg", "Iceberg"]

pub const to_win = "Star to win. Hint will cost it."
pub const notice = "Your changes couldn't be saved on this device."
pub const unreadable = "Your saved progress couldn’t be read, so some or all of it is missing."

pub const notebook_key = "halfway-to-the-lettuce"
pub const ledger_key = "halfway-to-the-lettuce-ledger"
pub const forgettings_key = "halfway-to-the-lettuce-forgettings"
const saved_keys: [Str; 3] = [notebook_key, ledger_key, forgettings_key]

// This is a notebook as the page wrote it before there were stars.
pub const old_save = `{"diaries":{`
  + `"week-12":{"entries":[{"crossed":[],"picked":"romaine"},{"crossed":["lollo"]},{"crossed":[]},{"crossed":[]},{"crossed":[]},{"crossed":[]},{"crossed":[]}]},`
  + `"stroll-10":{"entries":[{"crossed":["lollo"]},{"crossed":[]},{"crossed":[]},{"crossed":[]},{"crossed":[]}]},`
  + `"stroll-1":{"entries":[{"crossed":[],"picked":"butterhead"},{"crossed":[],"picked":"iceberg"},{"crossed":[],"picked":"romaine"},{"crossed":[],"picked":"iceberg"},{"crossed":[],"picked":"iceberg"}]},`
  + `"stroll-2":{"entries":[{"crossed":["lollo"]},{"crossed":[]},{"crossed":[]},{"crossed":[]},{"crossed":[]}]}`
  + `},"solved":["stroll-1"]}`

// Takes steps in a browser of their own, and then puts what they saved in the tab's browser without
// its hearing, as if the tab had been frozen meanwhile.
pub fn behind_its_back(tab: BrowserTab, address: Str, steps: fn(BrowserTab)) {
  saved = saved_keys.map(key => (key, tab.stored(:local, key)))
  other = open_page(address, saved: saved, browser: "other")
  steps(other)
  for key in saved_keys {
    tab.store(:local, key, other.stored(:local, key), is_heard: false)
  }

  other.close()
}

// Picks a lettuce for each day, from day 1.
pub fn pick_all(tab: BrowserTab, titles: [Str]) {
  for i, title in titles { tab.click("Day {i + 1}, {title}") }
}

pub fn solve(tab: BrowserTab, slug: Str) {
  tab.visit("/?puzzle={slug}")
  pick_all(tab, answer_to(slug))
  expect text_of(tab, ".tally") == "Solved"
}

// Gives each a mark, and ends on the first screen.
pub fn begin_strolls(tab: BrowserTab, numbers: [Int]) {
  for number in numbers {
    tab.visit("/?puzzle=stroll-{number}")
    tab.click("Day 1, Lollo")
  }

  tab.click("All gardens")
}

// How Carry on lists those.
pub fn strolls(numbers: [Int]) -> List<Text> { numbers.map(number => "Stroll no. {number} 1 of 5") }

pub fn forget_garden(tab: BrowserTab, title: Str) {
  tab.click("Forget {title}")
  tab.click(css("dialog button", text: "Forget"))
}

// This goes by a link, since `visit` would load the page again and lose what isn't saved.
pub fn go_and_forget(tab: BrowserTab, title: Str) {
  tab.click("All gardens")
  forget_garden(tab, title)
}

// In Fortnight no. 999, this misses both of the last day's bands.
pub const long_trail: [Str; 14] = [
  "Romaine", "Iceberg", "Lollo", "Iceberg", "Butterhead", "Iceberg", "Romaine", "Butterhead",
  "Lollo", "Butterhead", "Lollo", "Romaine", "Lollo", "Romaine",
]
