// What the page from before there were stars has saved, or still saves from an open tab.
import json
import test_tabs { css }
import ./helpers {
  behind_its_back, counts_in_book, listed_after_visit, notebook_key, old_save, open_page,
  open_puzzle, pick_all, row, run_after_visit, solve, stroll_1, stroll_2, text_of,
}

with test_tabs

test "a save from before there were stars opens, and its gardens come last, by level and number" {
  set_time_limit(120s)
  tab = open_page("/")
  tab.store(:local, notebook_key, old_save)
  expect listed_after_visit(tab)
    == ["Stroll no. 2 0 of 5", "Stroll no. 10 0 of 5", "Week no. 12 1 of 7"]
  tab.click(css(".carry-on > :last-child a"))
  expect [row(tab, 1), row(tab, 2)] == ["O...", "..x."]

  tab.visit("/?puzzle=ramble-5")
  tab.click("Day 1, Lollo")
  tab.visit("/?puzzle=stroll-2")
  expect row(tab, 1) == "..x."
  pick_all(tab, stroll_2)
  expect listed_after_visit(tab)
    == ["Ramble no. 5 1 of 10", "Stroll no. 10 0 of 5", "Week no. 12 1 of 7"]
  expect counts_in_book(tab, "stroll") == "0 starred | 2 solved | 1 begun | 996 new"
  expect tab.is_visible("Stroll no. 1: Solved") and text_of(tab, ".toast") == ""
}

test "a garden with a diary from before there were stars can't earn one, even if it's blank" {
  tab = open_page("/")
  first_day = each(`{}`, `{"crossed":["lollo"]}`)
  tab.store(
    :local,
    notebook_key,
    `{"diaries":{"stroll-2":{"entries":[` + first_day + `,{},{},{},{}]}}}`,
  )
  tab.visit("/?puzzle=stroll-2")
  expect text_of(tab, ".star") == "Star lost"
  pick_all(tab, stroll_2)
  expect text_of(tab, ".tally") == "Solved" and text_of(tab, ".star") == "Star lost"
}

// What the page from before there were stars keeps of the saved text.
data OldProgress is json.Json { diaries: Map<Text, json.RawJson>, solved: Set<Text> }

test "no tab takes away a solve, a star, a date or a hint, even one that runs the old page" {
  set_time_limit(120s)
  tab = open_puzzle("week-1")
  behind_its_back(tab, "/?puzzle=stroll-1", other => {
    other.press("h")
    solve(other, "stroll-940")
  })

  if each(true, false) {
    tab.click("Day 1, Lollo")
  } else {
    kept = json.decode<OldProgress>(tab.stored(:local, notebook_key) else "")
    tab.store(:local, notebook_key, json.encode(kept))
  }

  tab.visit("/?puzzle=stroll-1")
  pick_all(tab, stroll_1)
  expect run_after_visit(tab) == "Run: 1 day"
  expect counts_in_book(tab, "stroll") == "1 starred | 1 solved | 0 begun | 997 new"
}
