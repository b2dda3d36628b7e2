import browser
import test_tabs { css }
import ./helpers { color_at, long_trail, open_page, open_puzzle, pick_all, text_of }
import ./paint/lettering { Lettering, Words }

shared type Reader { written: List<Words> = [] }

Reader is Lettering {
  fn write(edit self, _pen: CanvasRenderingContext2D, words: Words) {
    if not @written.has(words) { @written.push(words) }
  }
}

// The plot's 504 pixels start 48 in, so this is in eighths of it, from its south-west corner.
fn eighths(words: Words) -> (F64, F64) { ((words.at.x - 48.0) / 63.0, (552.0 - words.at.y) / 63.0) }

// Each "Day N" on the lens, with the middle of the square that it labels, in eighths east and
// north. A label hangs a little under that. One in brackets is faded.
fn lens_labels(written: [Words]) -> List<Text> {
  written.filter_map(words => {
    (east, north) = eighths(words)
    if not (words.text.starts_with("Day") and 0.0 < east < 8.0 and 0.0 < north < 8.0) {
      return none
    }

    label = "{words.text} at {east},{north.ceil()}"
    if words.opacity == 1.0 { label } else if words.opacity > 0.3 { "({label})" } else { none }
  })
}

// The words over the plot, each with its square on a grid of eight by eight, counted from 0.
fn trail_labels(written: [Words]) -> List<Text> {
  written.filter_map(words => {
    (east, north) = eighths(words)
    if not (words.opacity == 1.0 and 0.0 < east < 8.0 and 0.0 < north < 8.0) { return none }
    "{words.text} in {east.floor()},{north.floor()}"
  })
}

test "the lens labels its quarters with the sighting's day, and each zoom with the day before"
    with test_tabs, Lettering = Reader {} {
  tab = open_puzzle("lesson-1")
  expect lens_labels(Lettering.written)
    == ["(Day 3 at 2,6)", "(Day 3 at 6,6)", "(Day 3 at 2,2)", "Day 3 at 6,2"]

  // The smallest square is large enough for a label of its own now.
  Lettering.written.clear()
  tab.press("s")
  expect lens_labels(Lettering.written)
    == ["Day 2 at 2,6", "(Day 2 at 6,6)", "(Day 2 at 2,2)", "(Day 2 at 6,2)", "Day 1 at 3,7"]

  Lettering.written.clear()
  tab.press("q")
  expect lens_labels(Lettering.written)
    == ["(Day 1 at 2,6)", "Day 1 at 6,6", "(Day 1 at 2,2)", "(Day 1 at 6,2)"]

  Lettering.written.clear()
  tab.press("w")
  expect lens_labels(Lettering.written) == ["Day 1 at 4,4"]
}

test "a later sighting's labels count back from its own day, and soil has none"
    with test_tabs, Lettering = Reader {} {
  tab = open_puzzle("lesson-4")
  tab.press_in("Day 5, Iceberg", "x")
  Lettering.written.clear()
  tab.press("n")
  expect lens_labels(Lettering.written)
    == ["(Day 5 at 2,6)", "(Day 5 at 2,2)", "Day 5 at 6,2", "Day 4 at 5,3", "Day 4 at 5,1"]
}

// This snail goes to Butterhead, Romaine and Iceberg. It rests at (7/10, 1/10), then (7/20, 11/20).
test "on a trail, the largest quarter has the latest day, and each stop has its own"
    with test_tabs, Lettering = Reader {} {
  tab = open_page("/")
  expect trail_labels(Lettering.written) == ["Day 3 in 6,4", "Day 2 in 4,7", "1 in 5,0", "2 in 2,4"]

  Lettering.written.clear()
  tab.click("Tempt the snail with Lollo")
  expect trail_labels(Lettering.written)
    == ["Day 4 in 1,0", "Day 3 in 3,2", "1 in 5,0", "2 in 2,4", "3 in 5,6"]
}

test "the replay labels the day that it has reached, and not the puzzle's last"
    with test_tabs, Lettering = Reader {} {
  tab = open_puzzle("lesson-4")
  pick_all(tab, ["Iceberg", "Butterhead", "Lollo", "Romaine", "Butterhead"])
  Lettering.written.clear()
  tab.type("Day of the trail", "2")
  expect trail_labels(Lettering.written) == ["Day 2 in 5,0", "Day 1 in 6,2", "1 in 5,4"]
}

test "the hedge names each corner's lettuce, and its rulers measure the zoom"
    with test_tabs, Lettering = Reader {} {
  tab = open_puzzle("lesson-1")
  names = Lettering.written.filter(it => it.at.y < 20.0 or it.at.y > 580.0)
  expect names.sorted_by(it => (it.at.y > 300.0, it.at.x > 300.0)).map(it => it.text)
    == ["Romaine", "Iceberg", "Lollo", "Butterhead"]

  Lettering.written.clear()
  tab.press("s")
  expect Lettering.written.filter(it => it.at.y == 568.0).map(it => (it.text, eighths(it).0))
    == [("5/8", 2.0), ("3/4", 4.0), ("7/8", 6.0)]
  expect Lettering.written.filter(it => it.is_sideways).map(it => (it.text, eighths(it).1))
    == [("1/8", 2.0), ("1/4", 4.0), ("3/8", 6.0)]
}

// The other tests stand in for the lettering, so this one looks for its ink.
test "a label's words are inked across it" with test_tabs {
  tab = open_puzzle("lesson-1")
  inked = List
    .filled_by(41, i => i - 20)
    .filter(step => color_at(tab, 0.75 + F64(step) / 504.0, 0.193).r < 120)
  expect inked.size >= 8 and inked.any(step => step < -10) and inked.any(step => step > 10)
}

test "on any screen, the snail's fractions stay on the hedge, between the lettuces' names"
    with test_tabs, Lettering = Reader {} {
  set_time_limit(180s)
  (trail, fractions) = each(
    (long_trail, "873/20480 east, 6467/10240 north"),
    (["Iceberg"; 14], "81917/81920 east, 20479/20480 north"),
  )
  tab = open_page("/?puzzle=fortnight-999", is_touch: each(false, true), window: (340, 640))
  pick_all(tab, trail)
  tab.click("Moth’s band on day 14")
  [west, east] = Lettering.written.filter(it => it.at.y < 20.0) else panic("two names")

  // The names have seven letters, and none of their fonts averages over 0.66 of its size.
  (from, to) = (west.at.x + 2.31 * west.size, east.at.x - 2.31 * east.size)
  for (width, height) in [(340, 640), (390, 800), (667, 375), (768, 1024), (1280, 800)] {
    tab.resize(width, height)
    (garden, label) = (tab.bounding_box(css("canvas")), tab.bounding_box(css(".place")))
    scale = 600.0 / garden.width
    expect text_of(tab, ".place").ends_with(fractions)
    expect from < (label.x - garden.x) * scale and (label.x + label.width - garden.x) * scale < to
    expect garden.y <= label.y and (label.y + label.height - garden.y) * scale <= 48.0
    expect not tab.overflows_horizontally(css(".place"))
  }
}
