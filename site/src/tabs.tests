// Two tabs on one browser's storage. One that's frozen, or that Back returns to, may have missed
// the other's saves.
import test_tabs
import ./helpers {
  behind_its_back, notebook_key, open_puzzle, pick_all, row, stroll_1, text_of, to_win,
}

with test_tabs

test "two tabs share a diary, and Undo in one can't erase the other's work" {
  (first, second) = (open_puzzle("lesson-1"), open_puzzle("lesson-1"))
  first.click("Day 1, Lollo")
  second.click("Day 2, Lollo")
  expect row(first, 1) == "..O." and row(first, 2) == "..O."
  expect first.is_disabled("Undo")

  // Work on a different puzzle leaves the history alone.
  first.visit("/?puzzle=lesson-2")
  first.click("Day 3, Lollo")
  second.click("Undo")
  expect row(second, 1) == "..O." and row(second, 2) == "...." and row(first, 3) == "..O."
}

test "a tab that missed another's marks doesn't erase them" {
  tab = open_puzzle("lesson-1")
  others = `{"diaries":{"lesson-1":{"entries":[{"picked":"iceberg"},{"crossed":["lollo"]},{}]}}}`
  tab.store(:local, notebook_key, others, is_heard: false)
  tab.click("Day 3, Lollo")
  expect [row(tab, 1), row(tab, 2), row(tab, 3)] == [".O..", "..x.", "..O."]
  expect tab.is_disabled("Undo")
}

test "no way of changing the diary writes over a day that another tab has changed" {
  set_time_limit(120s)
  tab = open_puzzle("lesson-1")
  for target in ["Day 3, Lollo", "Day 1, Lollo", "Undo", "Hint"] { tab.click(target) }
  tab.press("s")
  others = `{"diaries":{"lesson-1":{"entries":[{"picked":"iceberg"},{},{"picked":"lollo"}]}}}`
  tab.store(:local, notebook_key, others, is_heard: false)

  (control, last_day) = each(
    ("Day 3, Romaine", "O..."),
    ("Day 1, Romaine", "..O."),
    ("Write in", "...O"),
    ("Clear day 3", "...."),
    ("Start over", "...."),
    ("Undo", "...."),
    ("Redo", "..O."),
  )
  tab.click(control)
  expect [row(tab, 1), row(tab, 2), row(tab, 3)] == [".O..", "....", last_day]
}

test "a puzzle that two tabs finish between them counts as solved" {
  tab = open_puzzle("lesson-1")
  others = `{"diaries":{"lesson-1":{"entries":[{"picked":"iceberg"},{"picked":"romaine"},{}]}}}`
  tab.store(:local, notebook_key, others, is_heard: false)
  tab.click("Day 3, Butterhead")
  tab.click("All gardens")
  expect text_of(tab, ".done + b") == "One small bed"
}

test "a hint in one tab costs the star in another that hasn't heard of it" {
  set_time_limit(120s)
  tab = open_puzzle("stroll-1")
  pick_all(tab, stroll_1[..4])
  behind_its_back(tab, "/?puzzle=stroll-1", other => other.click("Hint"))
  expect text_of(tab, ".star") == to_win
  second = open_puzzle("stroll-1")
  tab.click("Day 5, Iceberg")
  for it in [tab, second] {
    expect text_of(it, ".tally") == "Solved" and text_of(it, ".star") == "Star lost"
  }
}

test "a tab that's behind takes away no star, whether it marks or asks for a hint" {
  set_time_limit(120s)
  tab = open_puzzle("stroll-1")
  tab.click("Day 1, Lollo")
  behind_its_back(tab, "/?puzzle=stroll-1", other => pick_all(other, stroll_1))
  tab.click(each("Hint", "Start over", "Day 2, Lollo"))
  tab.reload()
  expect text_of(tab, ".star") == "Star won"
}

test "a tab that's behind gets the hint that it pays for, about the diary as it now is" {
  tab = open_puzzle("stroll-1")
  behind_its_back(tab, "/?puzzle=stroll-1", other => other.click("Day 2, Lollo"))
  tab.click("Hint")
  expect row(tab, 2) == "..O." and tab.is_visible("Clear day 2")
}
