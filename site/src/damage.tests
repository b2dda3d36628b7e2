// Saved text that can't be read.
import test_tabs { css, wait }
import ./helpers {
  begin_strolls, counts_in_book, diary, forget_garden, forgettings_key, ledger_key, listed,
  notebook_key, open_page, open_puzzle, pick_all, row, solve, stroll_1, strolls, text_of, to_win,
  unreadable,
}

with test_tabs

const passed_over = "This puzzle’s saved diary couldn’t be read."

test "a damaged save leaves a blank diary that can be played" {
  tab = open_puzzle("lesson-1")
  tab.store(
    :local,
    notebook_key,
    each("nonsense", `{"diaries":{"lesson-1":{"entries":[{"picked":"lollo"}]}}}`),
  )
  tab.reload()
  tab.click("Day 3, Lollo")
  expect row(tab, 1) == "...." and row(tab, 3) == "..O."
}

test "the player is told once of a save that can't be read, on any screen" {
  tab = open_page(each("/", "/?puzzle=week-1"))
  expect not tab.is_visible(unreadable)
  tab.store(:local, notebook_key, `{"diaries":{"week-2":{"entries":[{"picked":"kale"}]}}}`)
  tab.reload()
  wait(1m)
  expect tab.texts(css(".toast")) == ["{unreadable} ×"]
}

test "damage to either saved value is reported, and doesn't forgive a hint" {
  tab = open_puzzle("stroll-1")
  tab.press("h")
  tab.store(:local, each(notebook_key, ledger_key), "nonsense")
  tab.reload()
  expect tab.has_text(css(".toast"), "couldn’t be read")
  pick_all(tab, stroll_1)
  expect text_of(tab, ".star") == "Star lost"
}

test "damage to the ledger costs the stars and the run, and keeps the diaries and the solves" {
  set_time_limit(120s)
  tab = open_page("/")
  solve(tab, "stroll-940")
  tab.visit("/?puzzle=week-12")
  for button in ["Day 1, Romaine", "All gardens"] { tab.click(button) }
  tab.store(:local, ledger_key, "nonsense")
  tab.reload()
  expect tab.is_visible(unreadable) and listed(tab) == ["Week no. 12 1 of 7"]
  expect text_of(tab, ".today .state, .run b") == "Stroll no. 940 Solved | Run: 0 days"
  tab.click(css(".carry-on a"))
  expect text_of(tab, ".star") == "Star lost"

  solve(tab, "stroll-2")
  expect text_of(tab, ".star") == "Star won"
  expect counts_in_book(tab, "stroll") == "1 starred | 1 solved | 0 begun | 997 new"
}

test "damage to the count of forgettings isn't reported, and costs nothing" {
  set_time_limit(120s)
  tab = open_page("/")
  begin_strolls(tab, [1, 2])
  forget_garden(tab, "Stroll no. 1")
  tab.store(:local, forgettings_key, "nonsense")
  tab.reload()
  expect text_of(tab, ".toast") == "" and listed(tab) == strolls([2])

  forget_garden(tab, "Stroll no. 2")
  tab.reload()
  expect not tab.is_visible("Carry on")
  tab.visit("/?puzzle=stroll-2")
  expect diary(tab, 5) == ["...."; 5] and text_of(tab, ".star") == to_win
}

test "a tab that finds the damage as it saves tells the player, and sets the text aside" {
  tab = open_puzzle("week-1")
  tab.store(:local, notebook_key, "nonsense", is_heard: each(false, true))
  for cell in ["Day 1, Lollo", "Day 2, Lollo"] { tab.click(cell) }
  expect tab.texts(css(".toast")) == ["{unreadable} ×"]
  expect tab.stored(:local, "{notebook_key}.unread") == "nonsense"
  tab.reload()
  expect not tab.is_visible(unreadable) and row(tab, 1) == "..O."
}

test "a late save that finds damage tells the player, and sets the text aside" {
  tab = open_puzzle("lesson-1")
  tab.set_storage_full(true)
  tab.click("Day 1, Lollo")
  tab.set_storage_full(false)
  tab.store(:local, notebook_key, "nonsense", is_heard: each(false, true))
  tab.click("Day 2, Lollo")
  expect tab.texts(css(".toast")) == ["{unreadable} ×"]
  expect tab.stored(:local, "{notebook_key}.unread") == "nonsense"
  tab.reload()
  expect diary(tab, 2) == ["..O.", "..O."]
}

test "the player is told of a diary that has the wrong number of days" {
  tab = open_puzzle("week-1")
  tab.store(:local, notebook_key, `{"diaries":{"week-1":{"entries":[{}]}}}`)
  expect tab.texts(css(".toast")) == ["{passed_over} ×"]
}

test "a diary that has the wrong number of days counts as blank, even to a late save" {
  set_time_limit(120s)
  notebook = `{"diaries":{"stroll-2":{"entries":[{"picked":"lollo"},{},{}]}}}`
  tab = open_page("/", saved: [(notebook_key, notebook)])
  expect counts_in_book(tab, "stroll") == "0 starred | 0 solved | 0 begun | 999 new"
  tab.click("Stroll no. 2: New")
  expect text_of(tab, ".tally, .star") == "0 of 5 days | Star lost" and tab.is_visible(passed_over)

  tab.set_storage_full(true)
  tab.click("Day 1, Butterhead")
  tab.set_storage_full(false)
  open_puzzle("stroll-2").click("Day 2, Iceberg")
  tab.click("Day 3, Iceberg")
  tab.reload()
  expect text_of(tab, ".tally, .star") == "3 of 5 days | Star lost" and text_of(tab, ".toast") == ""
}
