import test_tabs { BrowserTab, TestColor, css, open_tab, wait }
import ./helpers { color_at, diary, filled_squares, open_puzzle, point_at, row, text_of }

with test_tabs

test "zooming into a bed reads its days from the latest back, and they can be written in" {
  tab = open_puzzle("lesson-1")
  expect not tab.is_visible("Write in")
  tab.press_in("Zoom toward Butterhead", "enter")
  expect filled_squares(tab, 4) == [".i..", "....", "....", "...."]
  tab.press_in("Zoom toward Romaine", "enter")
  expect filled_squares(tab, 2) == [".i", ".."]
  expect tab.is_visible("Butterhead on day 3") and tab.is_visible("Romaine on day 2")

  tab.click("Write in")
  expect [row(tab, 1), row(tab, 2), row(tab, 3)] == ["....", "O...", "...O"]
  tab.click("Undo")
  expect text_of(tab, ".tally") == "0 of 3 days"
}

test "README.md's example solves Lesson 1" {
  tab = open_puzzle("lesson-1")
  expect text_of(tab, ".caption b") == "Robin saw the snail in this bed on day 3"
  for (east, north) in [(0.75, 0.25), (0.25, 0.75), (0.75, 0.75)] {
    point_at(tab, east, north)
    tab.pointer_down()
    tab.pointer_up()
  }

  tab.click("Write in")
  expect diary(tab, 3) == [".O..", "O...", "...O"] and text_of(tab, ".tally") == "Solved"
  expect tab.is_visible("From the pot")
}

test "the zoom glides to its quarter, even if it's sent elsewhere on the way" {
  tab = open_tab("/?puzzle=lesson-1")
  tab.set_frame_rate(10)
  tab.press_in("Zoom toward Romaine", "enter")
  wait(250ms)
  tab.press_in("Zoom out to the garden", "enter")
  tab.press_in("Zoom toward Butterhead", "enter")
  wait(2s)
  expect filled_squares(tab, 4) == [".i..", "....", "....", "...."]
}

test "a crumb, another sighting, or a click in the smallest square zooms back out" {
  tab = open_puzzle("lesson-4")
  for _ in 0..3 { tab.press_in("Zoom toward Lollo", "enter") }
  expect text_of(tab, ".crumb") == "Day 3 | Day 2 | Day 1"
  tab.click("Lollo on day 2")
  expect text_of(tab, ".crumb") == "Day 3 | Day 2"

  tab.click("Toad’s stripe on day 5")
  expect text_of(tab, ".crumb") == ""
  for _ in 0..2 { tab.press_in("Zoom toward Lollo", "enter") }
  expect text_of(tab, ".crumb") == "Day 5 | Day 4"
  tab.press("enter")
  expect text_of(tab, ".crumb") == ""
}

test "pointing at a square names its days, in the crumbs and in the diary" {
  tab = open_puzzle("lesson-1")
  point_at(tab, 0.3, 0.9)
  for crumb in ["Romaine on day 3", "Iceberg on day 2", "Romaine on day 1"] {
    expect tab.is_disabled(crumb)
  }

  expect tab.attribute(css("tr:nth-child(2) .pointed"), "aria-label") == "Day 2, Iceberg"

  // After a click, the same place on the screen is a different square.
  tab.pointer_down()
  tab.pointer_up()
  expect tab.is_enabled("Romaine on day 3")
  expect tab.is_disabled("Romaine on day 2") and tab.is_disabled("Iceberg on day 1")
  tab.hover("Pick")
  expect text_of(tab, ".crumb") == "Day 3"
}

test "pointing at a cell of the diary rings its quarters" {
  tab = open_puzzle("lesson-1")
  (ringed, other) = (color_at(tab, 0.32, 0.93), color_at(tab, 0.07, 0.82))
  tab.hover("Day 2, Iceberg")
  expect color_at(tab, 0.32, 0.93).r > ringed.r + 10
  expect color_at(tab, 0.07, 0.82) == other
}

test "moving to a cell of the diary with the keys rings its quarters" {
  tab = open_puzzle("lesson-1")
  plain = color_at(tab, 0.32, 0.93)
  tab.focus("Day 1, Romaine")
  for key in ["down", "right"] { tab.press(key) }
  expect color_at(tab, 0.32, 0.93).r > plain.r + 10
}

// The color in the corner of each of the garden's sixteen smaller quarters.
fn picture(tab: BrowserTab) -> List<TestColor> {
  List.filled_by(16, i => color_at(tab, 0.04 + 0.25 * F64(i % 4), 0.21 + 0.25 * F64(i / 4)))
}

test "the keys show of each cell just what the mouse does, until they leave the diary" {
  set_time_limit(120s)
  tab = open_puzzle("lesson-1")
  plain = picture(tab)
  (keys, cell) = each(
    (["down", "right"], "Day 2, Iceberg"),
    (["down", "down"], "Day 3, Romaine"),
    (["tab", "shift+tab"], "Day 1, Romaine"),
  )
  tab.hover(cell)
  by_mouse = picture(tab)

  // The mouse is left resting on another cell.
  tab.click("Day 3, Lollo")
  tab.click("Day 3, Lollo")
  tab.focus("Day 1, Romaine")
  for key in keys { tab.press(key) }
  expect tab.is_focused(cell) and picture(tab) == by_mouse and by_mouse != plain
  tab.press("tab")
  expect picture(tab) == plain
}

test "a cell's rings don't outlast a click, or mix with a hint's" {
  tab = open_puzzle("lesson-1")
  plain = picture(tab)
  for _ in 0..2 { tab.click("Day 2, Iceberg") }
  tab.hover("Pick")
  expect picture(tab) == plain

  for _ in 0..2 { tab.press("h") }
  hinted = picture(tab)
  tab.press("down")
  tab.press("end")
  expect tab.is_focused("Day 3, Butterhead") and picture(tab) == hinted and hinted != plain
}
