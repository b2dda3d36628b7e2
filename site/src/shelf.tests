import json
import test_tabs { css }
import ./helpers { notebook_key, open_page, open_puzzle, pick_all, stroll_1, text_of }

with test_tabs

test "the first screen counts what's solved, and offers the first garden that isn't" {
  tab = open_puzzle("stroll-1")
  pick_all(tab, stroll_1)
  tab.click("Start over")
  tab.visit("/?puzzle=lesson-1")
  pick_all(tab, ["Iceberg", "Romaine", "Butterhead"])
  tab.visit("/?puzzle=week-1")
  tab.click("Day 1, Romaine")

  tab.click("All gardens")
  expect text_of(tab, ".levels b") == "Stroll no. 2 | Week no. 1 | Ramble no. 1 | Fortnight no. 1"
  expect tab.texts(css(".words small"))[..2] == ["1 solved", "Adds diagonal bands"]
  expect text_of(tab, ".done + b") == "One small bed" and text_of(tab, ".next b") == "Two stripes"
  tab.click(css(".levels a:first-child"))
  expect tab.title() == "Stroll no. 2 · Halfway to the Lettuce"
}

test "a level whose gardens are all solved offers its first" {
  solved = List.filled_by(999, i => "stroll-{i + 1}")
  tab = open_page("/", saved: [(notebook_key, `{"solved":` + json.encode(solved) + `}`)])
  expect text_of(tab, ".levels a:first-child .words") == "Stroll no. 1 999 solved"
  expect text_of(tab, ".today .state, .run b") == "Stroll no. 940 Solved | Run: 0 days"
}
