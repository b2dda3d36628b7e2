import test_tabs
import ./helpers { open_puzzle, pick_all, row, text_of, to_win }

with test_tabs

test "a lesson can be solved from the keys, with nothing focused" {
  tab = open_puzzle("lesson-1")
  for key in ["z", "s", "a", "z", "q", "w", "e"] { tab.press(key) }
  expect text_of(tab, ".tally") == "Solved"
  tab.press("ctrl+z")
  expect text_of(tab, ".tally") == "0 of 3 days"
}

test "the keys go round the sightings both ways, change the tool, and ask for a hint" {
  tab = open_puzzle("lesson-4")
  tab.press("b")
  expect text_of(tab, ".sighting[aria-pressed=true]") == "Owl"
  for _ in 0..2 { tab.press("n") }
  expect text_of(tab, ".sighting[aria-pressed=true]") == "Toad"
  tab.press("c")
  tab.click("Day 1, Lollo")
  expect row(tab, 1) == "..x."
  tab.press("h")
  expect text_of(tab, ".coach p") == "Robin’s bed has more to say about day 3."
}

test "the keys change the tool, undo, redo and open the help, and none of that costs the star" {
  tab = open_puzzle("stroll-2")
  for (key, cell) in [("c", "Day 1, Lollo"), ("p", "Day 2, Iceberg")] {
    tab.press(key)
    tab.click(cell)
  }

  expect text_of(tab, ".tally") == "1 of 5 days"
  tab.press("ctrl+z")
  expect text_of(tab, ".tally") == "0 of 5 days"
  tab.press("ctrl+shift+z")
  expect text_of(tab, ".tally") == "1 of 5 days" and row(tab, 1) == "..x."

  tab.press("?")
  expect tab.is_visible("How to play")
  tab.press("escape")
  expect not tab.is_visible("How to play") and text_of(tab, ".star") == to_win
}

test "during the replay, the zoom's keys can't change the diary unseen" {
  tab = open_puzzle("lesson-1")
  pick_all(tab, ["Iceberg", "Romaine", "Butterhead"])
  for key in ["q", "e", "h"] { tab.press(key) }
  expect text_of(tab, ".tally") == "Solved"
}

test "the help opens, keeps the keys to itself, and closes" {
  tab = open_puzzle("lesson-1")
  tab.click("Help")
  expect tab.is_visible("Zoom north-west")
  tab.press("q")
  tab.click("Got it")
  expect not tab.is_visible("Zoom north-west") and text_of(tab, ".crumb") == ""
}
