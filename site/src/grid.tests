import test_tabs
import ./helpers { open_puzzle, row, text_of }

with test_tabs

test "a click picks a lettuce, another moves the pick, and the same one takes it back" {
  tab = open_puzzle("lesson-1")
  tab.click("Day 2, Lollo")
  expect row(tab, 2) == "..O." and text_of(tab, ".tally") == "1 of 3 days"
  tab.click("Day 2, Iceberg")
  expect row(tab, 2) == ".O.." and row(tab, 1) == "...."
  tab.click("Day 2, Iceberg")
  expect row(tab, 2) == "...." and text_of(tab, ".tally") == "0 of 3 days"
}

test "the tool, a right click and the X key all cross out, and three crosses settle a day" {
  tab = open_puzzle("lesson-1")
  tab.right_click("Day 1, Romaine")
  tab.press_in("Day 1, Lollo", "x")
  expect row(tab, 1) == "x.x."
  tab.click("Cross out")
  tab.click("Day 1, Butterhead")
  expect row(tab, 1) == "xOxx"
  tab.click("Day 1, Romaine")
  expect row(tab, 1) == "..xx"
}

test "the arrow keys move about the grid, and stop at its edges" {
  tab = open_puzzle("lesson-1")
  tab.focus("Day 1, Romaine")
  for key in ["up", "right", "down", "down", "down", "right"] { tab.press(key) }
  expect tab.is_focused("Day 3, Lollo")
  tab.press("enter")
  expect row(tab, 3) == "..O."
}

test "Undo and Redo go through each change, including starting over" {
  tab = open_puzzle("lesson-1")
  expect tab.is_disabled("Undo") and tab.is_disabled("Start over")
  tab.click("Day 1, Lollo")
  tab.right_click("Day 2, Lollo")
  tab.click("Start over")
  expect row(tab, 1) == "...." and row(tab, 2) == "...."
  tab.click("Undo")
  expect row(tab, 1) == "..O." and row(tab, 2) == "..x."
  tab.click("Undo")
  expect row(tab, 1) == "..O." and row(tab, 2) == "...."
  tab.click("Redo")
  expect row(tab, 2) == "..x."
  tab.click("Day 3, Lollo")
  expect tab.is_disabled("Redo")
}

test "a full diary is solved only if every day is right" {
  tab = open_puzzle("lesson-1")
  for cell in ["Day 1, Lollo", "Day 2, Romaine", "Day 3, Butterhead"] { tab.click(cell) }
  expect text_of(tab, ".tally") == "3 of 3 days"
  tab.click("Day 1, Iceberg")
  expect text_of(tab, ".tally") == "Solved"
}

test "a key that's held with Alt is the browser's, and neither moves nor marks" {
  tab = open_puzzle("lesson-1")
  for key in ["left", "right", "up", "down", "home", "end", "pageup", "pagedown", "x"] {
    tab.press_in("Day 2, Iceberg", "alt+{key}")
    expect tab.is_focused("Day 2, Iceberg") and row(tab, 2) == "...."
  }
}
