import test_tabs { css }
import ./helpers { open_puzzle, pick_all, stroll_1, text_of }

with test_tabs

test "the first screen counts what's solved, and offers the first garden that isn't" {
  tab = open_puzzle("stroll-1")
  pick_all(tab, stroll_1)
  tab.click("Start over")
  tab.visit("/?puzzle=lesson-1")
  pick_all(tab, ["Iceberg", "Romaine", "Butterhead"])
  tab.visit("/?puzzle=week-1")
  tab.click("Day 1, Romaine")

  tab.click("All gardens")
  expect text_of(tab, ".levels b") == "Stroll no. 2 | Week no. 1 | Ramble no. 1 | Fortnight no. 1"
  expect tab.texts(css(".words small"))[..2] == ["1 solved", "Adds diagonal bands"]
  expect text_of(tab, ".done + b") == "One small bed" and text_of(tab, ".next b") == "Two stripes"
  tab.click(css(".levels a:first-child"))
  expect tab.title() == "Stroll no. 2 · Halfway to the Lettuce"
}
