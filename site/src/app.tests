import test_tabs { css }
import ./helpers { open_puzzle, row }

with test_tabs

test "every screen fits a small phone" {
  tab = open_puzzle(each("", "lesson-3", "fortnight-1"))
  tab.resize(340, 640)
  expect not tab.overflows_horizontally(css("html"))
  expect not tab.overflows_horizontally(css(".side"))
}

test "on a phone, the garden stays in view while the last day is marked" {
  tab = open_puzzle("fortnight-1")
  tab.resize(390, 800)
  before = tab.bounding_box(css("canvas"))
  tab.click("Day 14, Lollo")
  expect row(tab, 14) == "..O." and tab.bounding_box(css("canvas")) == before
}

test "on a phone that's held sideways, the garden is still large enough to read" {
  tab = open_puzzle("fortnight-1")
  tab.resize(667, 375)
  expect tab.bounding_box(css("canvas")).width >= 260.0
  expect not tab.overflows_horizontally(css("html"))
}

test "no run of clicks and keys makes the page panic" {
  set_time_limit(180s)
  tab = open_puzzle(each("lesson-1", "week-2"))
  tab.set_frame_rate(2)
  tab.run_random_steps(120)
}
