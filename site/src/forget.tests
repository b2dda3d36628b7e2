// Forgetting a garden: in one tab, then with others open, and then when a save fails.
import test_tabs { css }
import ./helpers {
  begin_strolls, behind_its_back, counts_in_book, diary, forget_garden, go_and_forget, ledger_key,
  listed, listed_after_visit, notebook_key, notice, old_save, open_page, open_puzzle, pick_all, row,
  run_after_visit, stroll_1, stroll_2, stroll_940, strolls, text_of,
}

with test_tabs

test "Forget asks first, and then wipes that garden and no other" {
  set_time_limit(120s)
  tab = open_puzzle("week-12")
  pick_all(tab, ["Romaine", "Iceberg", "Butterhead"])
  tab.visit("/?puzzle=stroll-2")
  tab.right_click("Day 1, Lollo")
  tab.click("All gardens")
  saved = [notebook_key, ledger_key].map(key => tab.stored(:local, key))

  for is_by_key in [false, true] {
    tab.click("Forget Week no. 12")
    expect tab.is_visible("Forget Week no. 12?") and tab.is_visible("Its diary will be wiped.")
    expect tab.texts(css("dialog button")) == ["Cancel", "Forget"]
    if is_by_key { tab.press("escape") } else { tab.click("Cancel") }
    expect listed(tab) == ["Stroll no. 2 0 of 5", "Week no. 12 3 of 7"]
    expect [notebook_key, ledger_key].map(key => tab.stored(:local, key)) == saved
    expect tab.is_focused("Forget Week no. 12")
  }

  forget_garden(tab, "Week no. 12")
  expect listed(tab) == ["Stroll no. 2 0 of 5"] and tab.address() == "/"
  expect tab.is_focused("Forget Stroll no. 2") and tab.stored(:local, ledger_key) == saved[1]
  tab.reload()
  expect listed(tab) == ["Stroll no. 2 0 of 5"]
  expect counts_in_book(tab, "week") == "0 starred | 0 solved | 0 begun | 999 new"
  tab.visit("/?puzzle=week-12")
  expect diary(tab, 7) == ["...."; 7]
  tab.visit("/?puzzle=stroll-2")
  expect row(tab, 1) == "..x."
}

test "the keys alone forget a garden, and the next begun one takes the last place" {
  set_time_limit(120s)
  tab = open_page("/")
  begin_strolls(tab, [1, 2, 3, 4, 5, 6])
  expect listed(tab) == strolls([6, 5, 4, 3, 2])
  tab.focus(css(".today a"))
  for _ in 0..6 { tab.press("tab") }
  expect tab.is_focused("Forget Stroll no. 4")
  for key in ["enter", "tab", "enter"] { tab.press(key) }
  expect listed(tab) == strolls([6, 5, 3, 2, 1]) and tab.is_focused("Forget Stroll no. 3")

  tab.visit("/?puzzle=stroll-4")
  tab.click("Day 2, Romaine")
  expect listed_after_visit(tab) == strolls([4, 6, 5, 3, 2])
}

test "on a phone, Forget fits beside the longest name, and a finger works it" {
  tab = open_page("/?puzzle=fortnight-999", is_touch: true, window: (340, 640))
  tab.tap("Day 1, Lollo")
  tab.tap("All gardens")
  button = tab.bounding_box("Forget Fortnight no. 999")
  expect button.height >= 24.0 and not button.overlaps(tab.bounding_box(css(".carry-on a")))
  expect not tab.overflows_horizontally(css("html"))
  tab.tap("Forget Fortnight no. 999")
  tab.tap(css("dialog button", text: "Forget"))
  expect listed(tab).is_empty() and tab.address() == "/"
}

test "Carry on goes with its last garden, which can still win its star" {
  set_time_limit(120s)
  tab = open_page("/")
  begin_strolls(tab, [2])
  forget_garden(tab, "Stroll no. 2")
  expect not tab.is_visible("Carry on") and tab.is_focused(css(".today a"))
  tab.visit("/?puzzle=stroll-2")
  pick_all(tab, stroll_2)
  expect text_of(tab, ".star") == "Star won"
}

test "today's garden is new once it's forgotten, and still counts toward the run" {
  set_time_limit(120s)
  tab = open_puzzle("stroll-940")
  tab.click("Day 1, Romaine")
  tab.click("All gardens")
  expect text_of(tab, ".today .state") == "Stroll no. 940 Begun, 1 of 5"
  forget_garden(tab, "Stroll no. 940")
  expect text_of(tab, ".today .state") == "Stroll no. 940 New"
  tab.click(css(".today a"))
  pick_all(tab, stroll_940)
  expect run_after_visit(tab) == "Run: 1 day"
}

test "forgetting doesn't bring back a star that a hint or an old diary has cost, and says so" {
  set_time_limit(120s)
  tab = open_puzzle("stroll-2")
  if each(true, false) {
    for button in ["Day 1, Lollo", "Hint"] { tab.click(button) }
  } else {
    tab.store(:local, notebook_key, old_save)
  }

  tab.click("All gardens")
  tab.click("Forget Stroll no. 2")
  expect tab.is_visible("Its diary will be wiped, and its star stays lost.")
  tab.click(css("dialog button", text: "Forget"))
  tab.visit("/?puzzle=stroll-2")
  expect diary(tab, 5) == ["...."; 5]
  pick_all(tab, stroll_2)
  expect text_of(tab, ".tally") == "Solved" and text_of(tab, ".star") == "Star lost"
}

test "the question stays about its own garden while another tab changes the list" {
  set_time_limit(120s)
  (tab, other) = (open_page("/"), open_page("/"))
  begin_strolls(tab, [1, 2])
  tab.click("Forget Stroll no. 2")
  begin_strolls(other, [3])
  tab.click(css("dialog button", text: "Forget"))
  expect listed(tab) == strolls([3, 1]) and listed(other) == strolls([3, 1])

  tab.click("Forget Stroll no. 1")
  forget_garden(other, "Stroll no. 1")
  tab.click("Cancel")
  expect listed(tab) == strolls([3]) and tab.is_focused("Forget Stroll no. 3")
}

test "a tab that has a forgotten garden open shows a blank diary, with nothing to undo" {
  set_time_limit(120s)
  (first, second) = (open_puzzle("week-12"), open_page("/"))
  pick_all(first, ["Romaine", "Iceberg"])
  forget_garden(second, "Week no. 12")
  expect diary(first, 7) == ["...."; 7] and first.is_disabled("Undo")
  first.click("Day 7, Lollo")
  expect diary(first, 7) == ["....", "....", "....", "....", "....", "....", "..O."]
  expect text_of(second, ".carry-on a") == "Week no. 12 1 of 7"
  first.click("Undo")
  expect diary(first, 7) == ["...."; 7] and first.is_disabled("Undo")
}

test "forgetting one garden leaves a tab with another its marks, its hint and its Undo" {
  set_time_limit(120s)
  (first, second) = (open_puzzle("stroll-1"), open_puzzle("stroll-2"))
  for button in ["Day 1, Lollo", "Hint"] { first.click(button) }
  for button in ["Day 1, Lollo", "All gardens"] { second.click(button) }
  forget_garden(second, "Stroll no. 2")
  expect row(first, 1) == "..O." and first.is_visible("Clear day 1")
  first.click("Undo")
  expect row(first, 1) == "...."
}

test "a tab that's behind forgets the marks that it hadn't heard of, in that garden alone" {
  set_time_limit(120s)
  tab = open_page("/")
  begin_strolls(tab, [1])
  behind_its_back(tab, "/?puzzle=stroll-1", other => {
    other.click("Day 2, Lollo")
    begin_strolls(other, [2])
  })

  forget_garden(tab, "Stroll no. 1")
  expect listed(tab) == strolls([2]) and listed_after_visit(tab) == strolls([2])
}

test "a garden that another tab has solved meanwhile is kept" {
  set_time_limit(120s)
  tab = open_page("/")
  begin_strolls(tab, [1])
  behind_its_back(tab, "/?puzzle=stroll-1", other => pick_all(other, stroll_1))
  forget_garden(tab, "Stroll no. 1")
  expect tab.is_visible("Stroll no. 1 has been solved in another tab, so it was kept.")
  tab.visit("/?puzzle=stroll-1")
  expect text_of(tab, ".tally") == "Solved" and text_of(tab, ".star") == "Star won"
}

// In each case, the tab's history holds a mark for a day that it shows as blank.
test "a tab that missed the forgetting can't bring a mark back" {
  set_time_limit(240s)
  (before, after, last_day) = each(
    ("Day 2, Iceberg", "Undo", "...."),
    ("Start over", "Undo", "...."),
    ("Undo", "Redo", "...."),
    ("Start over", "Day 5, Lollo", "..O."),
    ("Start over", "Hint", "...."),
  )
  tab = open_puzzle("stroll-1")
  pick_all(tab, ["Romaine", "Iceberg"])
  tab.click(before)
  behind_its_back(tab, "/?puzzle=stroll-1", other => {
    for button in ["Day 3, Lollo", "All gardens"] { other.click(button) }
    forget_garden(other, "Stroll no. 1")
  })

  tab.click(after)
  expect diary(tab, 5) == ["....", "....", "....", "....", last_day]
  expect tab.is_disabled("Undo") and tab.is_disabled("Redo")
}

test "the player is told if forgetting can't be saved" {
  tab = open_page("/")
  begin_strolls(tab, [1])
  tab.set_storage_full(true)
  forget_garden(tab, "Stroll no. 1")
  expect tab.is_visible(notice)
}

test "a tab whose marks couldn't be saved drops them too when their garden is forgotten" {
  set_time_limit(120s)
  (first, second) = (open_puzzle("stroll-1"), open_page("/"))
  first.click("Day 1, Lollo")
  first.set_storage_full(true)
  first.click("Day 2, Lollo")
  first.set_storage_full(false)
  forget_garden(second, "Stroll no. 1")
  expect diary(first, 5) == ["...."; 5] and first.is_disabled("Undo")
  first.click("Day 5, Lollo")
  first.reload()
  expect diary(first, 4) == ["...."; 4]
}

test "a solve that couldn't be saved keeps its star and its date when its garden is forgotten" {
  set_time_limit(120s)
  first = open_puzzle("stroll-940")
  pick_all(first, stroll_940[..2])
  second = open_page("/")
  first.set_storage_full(true)
  for day in 3..=5 { first.click("Day {day}, {stroll_940[day - 1]}") }
  first.set_storage_full(false)
  forget_garden(second, "Stroll no. 940")
  expect diary(first, 5) == ["...."; 5] and text_of(first, ".star") == "Star won"
  expect first.is_visible(notice)

  first.click("Try again")
  first.reload()
  expect diary(first, 5) == ["...."; 5]
  first.click("All gardens")
  expect text_of(first, ".today .state, .run b") == "Stroll no. 940 Starred | Run: 1 day"
}

test "a fresh attempt that couldn't be saved outlasts the forgetting of another garden" {
  set_time_limit(120s)
  (first, second) = (open_puzzle("stroll-1"), open_puzzle("stroll-2"))
  for tab in [first, second] {
    for button in ["Day 1, Lollo", "All gardens"] { tab.click(button) }
  }

  forget_garden(second, "Stroll no. 1")
  first.visit("/?puzzle=stroll-1")
  first.set_storage_full(true)
  first.click("Day 2, Lollo")
  first.set_storage_full(false)
  forget_garden(second, "Stroll no. 2")
  expect diary(first, 2) == ["....", "..O."]
}

test "a late forgetting wipes another tab's marks, unless that has solved or forgotten the garden" {
  set_time_limit(180s)
  (first, second) = (open_puzzle("stroll-2"), open_page("/"))
  first.click("Day 1, Butterhead")
  first.set_storage_full(true)
  go_and_forget(first, "Stroll no. 2")
  first.set_storage_full(false)

  // The other tab marks day 2, or solves the garden, or forgets it and then marks day 2.
  (is_forgotten, last_day, expected): (Bool, Int, List<Text>) =
    each((false, 2, ["....", "...."]), (false, 5, ["...O", ".O.."]), (true, 2, ["....", ".O.."]))
  if is_forgotten { forget_garden(second, "Stroll no. 2") }
  second.visit("/?puzzle=stroll-2")
  for day in 2..=last_day { second.click("Day {day}, {stroll_2[day - 1]}") }
  first.click("Try again")
  expect diary(second, 2) == expected
}
