// Saved text that can't be read.
import test_tabs { css, wait }
import ./helpers {
  diary, ledger_key, notebook_key, open_page, open_puzzle, pick_all, row, stroll_1, text_of,
  unreadable,
}

with test_tabs

test "a damaged save leaves a blank diary that can be played" {
  tab = open_puzzle("lesson-1")
  tab.store(
    :local,
    notebook_key,
    each("nonsense", `{"diaries":{"lesson-1":{"entries":[{"picked":"lollo"}]}}}`),
  )
  tab.reload()
  tab.click("Day 3, Lollo")
  expect row(tab, 1) == "...." and row(tab, 3) == "..O."
}

test "the player is told once of a save that can't be read, on any screen" {
  tab = open_page(each("/", "/?puzzle=week-1"))
  expect not tab.is_visible(unreadable)
  tab.store(:local, notebook_key, `{"diaries":{"week-2":{"entries":[{"picked":"kale"}]}}}`)
  tab.reload()
  wait(1m)
  expect tab.texts(css(".toast")) == ["{unreadable} ×"]
}

test "damage to either saved value is reported, and doesn't forgive a hint" {
  tab = open_puzzle("stroll-1")
  tab.press("h")
  tab.store(:local, each(notebook_key, ledger_key), "nonsense")
  tab.reload()
  expect tab.has_text(css(".toast"), "couldn’t be read")
  pick_all(tab, stroll_1)
  expect text_of(tab, ".star") == "Star lost"
}

test "a tab that finds the damage as it saves tells the player, and sets the text aside" {
  tab = open_puzzle("week-1")
  tab.store(:local, notebook_key, "nonsense", is_heard: each(false, true))
  for cell in ["Day 1, Lollo", "Day 2, Lollo"] { tab.click(cell) }
  expect tab.texts(css(".toast")) == ["{unreadable} ×"]
  expect tab.stored(:local, "{notebook_key}.unread") == "nonsense"
  tab.reload()
  expect not tab.is_visible(unreadable) and row(tab, 1) == "..O."
}

test "a late save that finds damage tells the player, and sets the text aside" {
  tab = open_puzzle("lesson-1")
  tab.set_storage_full(true)
  tab.click("Day 1, Lollo")
  tab.set_storage_full(false)
  tab.store(:local, notebook_key, "nonsense", is_heard: each(false, true))
  tab.click("Day 2, Lollo")
  expect tab.texts(css(".toast")) == ["{unreadable} ×"]
  expect tab.stored(:local, "{notebook_key}.unread") == "nonsense"
  tab.reload()
  expect diary(tab, 2) == ["..O.", "..O."]
}

test "the player is told of a diary that has the wrong number of days" {
  tab = open_puzzle("week-1")
  tab.store(:local, notebook_key, `{"diaries":{"week-1":{"entries":[{}]}}}`)
  expect tab.texts(css(".toast")) == ["This puzzle’s saved diary couldn’t be read. ×"]
}
