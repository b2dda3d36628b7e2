import test_tabs { css }
import ./helpers {
  begin_strolls, behind_its_back, counts_in_book, listed_after_visit, open_puzzle, pick_all,
  strolls,
}

with test_tabs

test "Carry on has the latest change first, and neither looking nor a hint is a change" {
  set_time_limit(120s)
  tab = open_puzzle("lesson-1")
  tab.click("Day 1, Lollo")
  expect listed_after_visit(tab).is_empty() and not tab.is_visible("Carry on")

  tab.visit("/?puzzle=week-12")
  pick_all(tab, ["Romaine", "Iceberg", "Butterhead"])
  tab.visit("/?puzzle=stroll-2")
  tab.right_click("Day 1, Lollo")
  tab.visit("/?puzzle=week-12")
  tab.press("h")
  expect listed_after_visit(tab) == ["Stroll no. 2 0 of 5", "Week no. 12 3 of 7"]
    and tab.is_visible("Carry on")
  expect counts_in_book(tab, "week") == "0 starred | 0 solved | 1 begun | 998 new"

  tab.visit("/?puzzle=week-12")
  tab.click("Day 4, Lollo")
  expect listed_after_visit(tab) == ["Week no. 12 4 of 7", "Stroll no. 2 0 of 5"]
  tab.click(css(".carry-on > :first-child a"))
  tab.click("Start over")
  expect listed_after_visit(tab) == ["Stroll no. 2 0 of 5"]
  expect counts_in_book(tab, "week") == "0 starred | 0 solved | 0 begun | 999 new"
}

test "Carry on stops at five, and has the changes that a tab hadn't heard of" {
  set_time_limit(120s)
  tab = open_puzzle("stroll-1")
  behind_its_back(tab, "/", other => begin_strolls(other, [9, 3, 7, 5, 8]))
  tab.click("Day 1, Lollo")
  expect listed_after_visit(tab) == strolls([1, 8, 5, 7, 3])
}
