import test_tabs { BrowserTab, css }
import ./helpers { color_at, open_page, open_puzzle, row, text_of }

with test_tabs

test "a hint says where to look, then what's there, and only then marks the diary" {
  tab = open_puzzle("lesson-2")
  tab.click("Toad’s stripe on day 3")
  tab.click("Hint")
  expect text_of(tab, ".coach p") == "Robin’s stripe has more to say about day 3."
  expect tab.attribute("Robin’s stripe on day 3", "aria-pressed") == "true"

  (east, west) = (color_at(tab, 0.93, 0.57), color_at(tab, 0.07, 0.57))
  tab.click("Show me")
  expect tab.has_text(css(".coach p"), "Day 3 can’t be Iceberg or Butterhead.")
  expect color_at(tab, 0.93, 0.57).r > east.r + 10 and color_at(tab, 0.07, 0.57) == west
  expect row(tab, 3) == "...."

  tab.click("Cross out for me")
  expect row(tab, 3) == ".x.x" and text_of(tab, ".coach p") == ""
}

test "a hint points out a mistake before anything else, and can clear it" {
  tab = open_puzzle("lesson-1")
  tab.click("Day 3, Butterhead")
  tab.right_click("Day 2, Romaine")
  tab.click("Hint")
  expect text_of(tab, ".coach p") == "Day 2 has a mistake: its true lettuce has been ruled out."
  tab.click("Clear day 2")
  expect row(tab, 2) == "...." and row(tab, 3) == "...O"
}

test "a hint goes when the diary changes, and the next one starts from the beginning" {
  tab = open_puzzle("lesson-1")
  tab.click("Day 1, Iceberg")
  for _ in 0..2 { tab.click("Hint") }
  expect tab.has_text(css(".coach p"), "Day 3 can’t be Romaine, Iceberg or Lollo.")
  tab.click("Undo")
  expect text_of(tab, ".coach p") == ""
  tab.click("Hint")
  expect text_of(tab, ".coach p") == "Robin’s bed has more to say about day 3."
}

test "hints alone finish a week" {
  set_time_limit(120s)
  tab = open_puzzle("week-1")
  while tab.is_enabled("Hint") {
    for button in ["Hint", "Show me", "Cross out for me"] { tab.click(button) }
  }

  expect text_of(tab, ".tally") == "Solved"
  expect List.filled_by(7, i => row(tab, i + 1))
    == ["Oxxx", "xxxO", "xxOx", "xOxx", "xxOx", "Oxxx", "Oxxx"]
}

test "a hint's outlines belong to its own sighting" {
  tab = open_puzzle("lesson-2")
  tab.click("Toad’s stripe on day 3")
  plain = color_at(tab, 0.93, 0.07)
  for button in ["Hint", "Show me", "Toad’s stripe on day 3"] { tab.click(button) }
  expect color_at(tab, 0.93, 0.07) == plain
}

test "a hint speaks of its outlines only while they show" {
  tab = open_puzzle("lesson-2")
  for button in ["Hint", "Show me"] { tab.click(button) }
  (outlined, plain) = (
    "Day 3 can’t be Iceberg or Butterhead. Those quarters, outlined in white, hold none of the filled squares of Robin’s stripe.",
    "Day 3 can’t be Iceberg or Butterhead. Those quarters hold none of the filled squares of Robin’s stripe.",
  )
  expect text_of(tab, ".coach p") == outlined

  // Toad's stripe and back, into Romaine's quarter and out, and then into Iceberg's and deeper.
  for (key, words) in [
    ("n", plain),
    ("b", outlined),
    ("q", plain),
    ("z", outlined),
    ("w", outlined),
    ("w", plain),
  ] {
    tab.press(key)
    expect text_of(tab, ".coach p") == words
  }
}

test "in a short window, a hint doesn't cover the day that it's about" {
  tab = open_puzzle("fortnight-1")
  tab.resize(1280, 600)
  tab.click("Day 14, Lollo")
  tab.press("h")
  expect tab.is_visible("Clear day 14")
  expect not tab.bounding_box("Day 14, Lollo").overlaps(tab.bounding_box(css(".coach")))
}

// The cell is in the window, with neither the hint's card nor the tools lying over it.
fn is_in_the_clear(tab: BrowserTab, cell: Str, window_height: Int) -> Bool {
  box = tab.bounding_box(cell)
  0.0 <= box.y <= F64(window_height) - box.height
    and [".coach", ".tools", ".scene"].all(it => not box.overlaps(tab.bounding_box(css(it))))
}

test "on any screen, a hint leaves its own day in view, and each cell that the keys move to" {
  set_time_limit(120s)
  (width, height) = each((340, 640), (390, 800), (667, 375), (1280, 600))
  tab = open_page("/?puzzle=fortnight-1", is_touch: each(false, true), window: (width, height))
  for _ in 0..2 {
    tab.press("h")
    expect is_in_the_clear(tab, "Day 3, Romaine", height)
  }

  tab.focus("Day 1, Romaine")
  for day in 2..=14 {
    tab.press("down")
    expect is_in_the_clear(tab, "Day {day}, Romaine", height)
  }

  // A hint that rules out three lettuces has the tallest card.
  tab.visit("/?puzzle=lesson-1")
  for _ in 0..2 { tab.press("h") }
  expect is_in_the_clear(tab, "Day 3, Romaine", height)
}
