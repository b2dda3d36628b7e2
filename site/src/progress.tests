import test_tabs { css }
import ./helpers { open_puzzle, row }

with test_tabs

test "each puzzle keeps its own diary, through a reload" {
  tab = open_puzzle("lesson-1")
  tab.click("Day 1, Lollo")
  tab.right_click("Day 2, Iceberg")
  tab.click("All gardens")
  tab.click(css(".lessons a:nth-child(2)"))
  expect row(tab, 1) == "...." and tab.is_disabled("Undo")

  tab.visit("/?puzzle=lesson-1")
  tab.reload()
  expect row(tab, 1) == "..O." and row(tab, 2) == ".x.."
}
