import test_tabs { css }
import ./helpers { open_puzzle, pick_all, stroll_1, stroll_2, text_of, to_win }

with test_tabs

test "a garden that's solved with no hint wins its star, and keeps it through Start over and a hint" {
  tab = open_puzzle("stroll-2")
  expect text_of(tab, ".star") == to_win
  pick_all(tab, stroll_2[..4])
  expect text_of(tab, ".star") == to_win
  tab.click("Day 5, Romaine")
  expect text_of(tab, ".star") == "Star won"
  for button in ["Start over", "Hint"] { tab.click(button) }
  tab.reload()
  expect text_of(tab, ".star") == "Star won"
}

test "asking for a hint loses the star at once, and nothing brings the chance back" {
  set_time_limit(120s)
  tab = open_puzzle("stroll-1")
  tab.click("Day 1, Lollo")
  if each(true, false) { tab.click("Hint") } else { tab.press("h") }
  expect text_of(tab, ".star") == "Star lost" and tab.is_visible("Clear day 1")
  for button in ["Undo", "Redo", "Start over"] { tab.click(button) }
  tab.reload()
  for _ in 0..2 {
    pick_all(tab, stroll_1)
    expect text_of(tab, ".tally") == "Solved" and text_of(tab, ".star") == "Star lost"
    tab.click("Start over")
  }
}

test "a lesson has no star, and its hints cost no garden one" {
  tab = open_puzzle("lesson-1")
  tab.click("Hint")
  expect tab.count(css(".star")) == 0
  tab.visit("/?puzzle=stroll-1")
  expect text_of(tab, ".star") == to_win
}

test "on a phone, the warning stays in view beside the last day" {
  tab = open_puzzle("fortnight-999")
  tab.resize(340, 640)
  tab.focus("Day 14, Lollo")
  expect text_of(tab, ".star") == to_win and tab.bounding_box(css(".star")).y >= 0.0
  expect not tab.overflows_horizontally(css(".heading"))
}
