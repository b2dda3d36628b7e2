// Changes that can't be saved at first: in one tab, then in two, and then with room for only some.
import random
import test_tabs { BrowserTab, css, wait }
import ./helpers {
  answer_to, behind_its_back, counts_in_book, diary, forget_garden, go_and_forget, id_of,
  ledger_key, notebook_key, notice, open_page, open_puzzle, pick_all, row, run_after_visit,
  stroll_1, stroll_2, stroll_940, text_of, to_win,
}

with test_tabs

type Move = mark | solve | hint | forget

const story_slugs: [Str; 3] = ["stroll-940", "stroll-1", "lesson-1"]

// The size of the browser's real storage, where one value may fit although another doesn't.
const capacity = 5 * 1024 * 1024

// From the first screen.
fn go_to(tab: BrowserTab, slug: Str) {
  if slug == "stroll-1" { tab.click("Stroll book") }
  tab.click(css(if slug == "stroll-940" { ".today a" } else { "a[href='?puzzle={slug}']" }))
}

// Makes a move from the first screen, and goes back there. It's false if the page doesn't offer it.
fn try_move(tab: BrowserTab, move: Move, slug: Str, day: Int) -> Bool {
  if move == :forget {
    if tab.count(css("#forget-{slug}")) == 0 { return false }
    forget_garden(tab, id_of(slug).title())
    return true
  }

  go_to(tab, slug)
  is_offered = text_of(tab, ".tally") != "Solved"
  match move {
    _ if not is_offered => {}
    :mark => tab.press_in("Day {day}, Romaine", "x")
    :hint => tab.press("h")
    else => for i, title in answer_to(slug) {
      cell = "Day {i + 1}, {title}"
      if tab.attribute(cell, "aria-pressed") != "true" { tab.press_in(cell, "enter") }
    }
  }

  tab.click("All gardens")
  is_offered
}

// All the progress that a tab shows.
fn survey(tab: BrowserTab) -> List<Text> {
  var lines: List<Text> = [text_of(tab, ".today, .carry-on, .lessons, .levels")]
  for slug in story_slugs {
    go_to(tab, slug)
    lines.push("{text_of(tab, ".heading")} {diary(tab, 3).join(" ")}")
    tab.click("All gardens")
  }

  lines
}

test "a puzzle can be played when nothing can be saved" {
  tab = open_puzzle("lesson-1")
  tab.set_storage_full(true)
  pick_all(tab, ["Iceberg", "Romaine", "Butterhead"])
  expect text_of(tab, ".tally") == "Solved"
}

test "marks that couldn't be saved are kept, and saved once there's room" {
  tab = open_puzzle("lesson-1")
  tab.click("Day 1, Lollo")
  tab.set_storage_full(true)
  for cell in ["Day 1, Romaine", "Day 2, Lollo", "Day 2, Iceberg"] { tab.click(cell) }
  expect tab.is_visible(notice)
  tab.set_storage_full(false)
  tab.click("Day 3, Lollo")
  tab.reload()
  expect [row(tab, 1), row(tab, 2), row(tab, 3)] == ["O...", ".O..", "..O."]
}

test "each change that can't be saved brings the notice back, and it goes once all are saved" {
  tab = open_puzzle("stroll-2")
  tab.set_storage_full(true)
  for button in ["Day 1, Butterhead", "Dismiss"] { tab.click(button) }
  expect not tab.is_visible(notice)
  tab.click("Day 2, Iceberg")
  expect tab.is_visible(notice)
  tab.set_storage_full(false)
  tab.click("Day 3, Iceberg")
  expect not tab.is_visible(notice)
  tab.reload()
  expect diary(tab, 3) == ["...O", ".O..", ".O.."]
}

test "Try again saves what's waiting, or brings the notice back" {
  tab = open_puzzle("stroll-2")
  tab.set_storage_full(true)
  for button in ["Day 1, Lollo", "Try again"] { tab.click(button) }
  expect tab.texts(css(".toast")) == ["{notice} Try again ×"]
  tab.set_storage_full(false)
  wait(1s)
  tab.click("Try again")
  expect not tab.is_visible(notice)
  tab.reload()
  expect row(tab, 1) == "..O."
}

test "a solve that couldn't be saved is saved by a later forgetting, with its star and its date" {
  set_time_limit(120s)
  tab = open_puzzle("week-12")
  tab.click("Day 1, Romaine")
  tab.visit("/?puzzle=stroll-940")
  tab.set_storage_full(true)
  pick_all(tab, stroll_940)
  tab.set_storage_full(false)
  go_and_forget(tab, "Week no. 12")
  tab.reload()
  expect text_of(tab, ".today .state, .run b") == "Stroll no. 940 Starred | Run: 1 day"
  expect not tab.is_visible("Carry on")
}

test "a solve that's saved on the next day, from a lesson, counts for the day that it was made" {
  set_time_limit(120s)
  tab = open_puzzle("stroll-940")
  tab.set_storage_full(true)
  pick_all(tab, stroll_940)
  wait(24h)
  tab.set_storage_full(false)
  tab.click("All gardens")
  go_to(tab, "lesson-1")
  tab.click(each("Day 1, Iceberg", "Hint"))
  tab.visit("/?book=stroll&page=10")
  expect tab.is_visible("Stroll no. 940: Starred")
  tab.visit("/")
  expect text_of(tab, ".today .state, .run b") == "Stroll no. 939 New | Run: 1 day"
  tab.click(css(".today a"))
  pick_all(tab, answer_to("stroll-939"))
  tab.click("All gardens")
  expect text_of(tab, ".run b") == "Run: 2 days"
}

test "a hint that couldn't be saved at first still costs the star" {
  tab = open_puzzle("stroll-1")
  tab.set_storage_full(true)
  tab.press("h")
  tab.set_storage_full(false)
  pick_all(tab, stroll_1)
  tab.reload()
  expect text_of(tab, ".tally") == "Solved" and text_of(tab, ".star") == "Star lost"
}

test "a hint that couldn't be saved is saved by forgetting its garden" {
  set_time_limit(120s)
  tab = open_puzzle("stroll-2")
  tab.click("Day 1, Lollo")
  tab.set_storage_full(true)
  tab.click("Hint")
  tab.set_storage_full(false)
  go_and_forget(tab, "Stroll no. 2")
  tab.visit("/?puzzle=stroll-2")
  expect diary(tab, 5) == ["...."; 5] and text_of(tab, ".star") == "Star lost"
  pick_all(tab, stroll_2)
  expect text_of(tab, ".tally") == "Solved" and text_of(tab, ".star") == "Star lost"
}

test "making room by clearing the site's data loses nothing that an unsaved tab shows" {
  tab = open_puzzle("stroll-2")
  tab.click("Day 1, Lollo")
  tab.set_storage_full(true)
  tab.click("Day 2, Lollo")
  tab.set_storage_full(false)
  for key in [notebook_key, ledger_key] { tab.store(:local, key, none) }
  tab.click("Day 3, Lollo")
  tab.reload()
  expect diary(tab, 3) == ["..O."; 3] and text_of(tab, ".star") == to_win
}

test "after a failed save and another tab's save, a tab's later work is all kept" {
  set_time_limit(120s)
  tab = open_puzzle("week-12")
  pick_all(tab, ["Romaine", "Iceberg", "Butterhead"])
  tab.visit("/?puzzle=stroll-2")
  tab.set_storage_full(true)
  for button in ["Day 1, Butterhead", "Dismiss"] { tab.click(button) }
  tab.set_storage_full(false)
  second = open_puzzle("stroll-1")
  second.click("Day 1, Lollo")
  second.close()

  for day in 2..=5 { tab.click("Day {day}, {stroll_2[day - 1]}") }
  go_and_forget(tab, "Week no. 12")
  expect not tab.is_visible(notice)
  tab.reload()
  expect text_of(tab, ".carry-on a") == "Stroll no. 1 1 of 5"
  tab.visit("/?book=stroll")
  expect tab.is_visible("Stroll no. 2: Starred")
  tab.visit("/?book=week")
  expect tab.is_visible("Week no. 12: New")
}

test "a late save keeps a day that another tab has saved, and its own other days" {
  set_time_limit(120s)
  tab = open_puzzle("stroll-2")
  tab.set_storage_full(true)
  pick_all(tab, ["Lollo", "Lollo"])
  tab.set_storage_full(false)
  behind_its_back(tab, "/?puzzle=stroll-2", other => other.click("Day 2, Romaine"))
  tab.click("Day 3, Lollo")
  tab.reload()
  expect diary(tab, 3) == ["..O.", "O...", "..O."]
}

test "a puzzle that a late save finishes with another tab's marks has its star and its date" {
  set_time_limit(120s)
  (first, second) = (open_puzzle("stroll-940"), open_puzzle("stroll-940"))
  first.set_storage_full(true)
  pick_all(first, stroll_940[..4])
  first.set_storage_full(false)
  second.click("Day 5, Iceberg")
  first.click("Try again")
  second.click("All gardens")
  expect text_of(second, ".today .state, .run b") == "Stroll no. 940 Starred | Run: 1 day"
}

test "between a hint and a solve in two tabs, the one that's saved first decides the star" {
  set_time_limit(120s)
  (first, second) = (open_puzzle("stroll-2"), open_puzzle("stroll-2"))
  is_solve_late = each(true, false)
  first.set_storage_full(true)
  if is_solve_late { pick_all(first, stroll_2) } else { first.click("Hint") }
  first.set_storage_full(false)
  if is_solve_late { second.click("Hint") } else { pick_all(second, stroll_2) }
  first.click("Try again")
  first.reload()
  expect text_of(first, ".tally, .star")
    == "Solved | Star {if is_solve_late { "lost" } else { "won" }}"
}

test "a late solve keeps its star and its date, although it was started over and then hinted" {
  set_time_limit(120s)
  tab = open_puzzle("stroll-940")
  tab.set_storage_full(true)
  pick_all(tab, stroll_940)
  for button in ["Start over", "Hint"] { tab.click(button) }
  tab.set_storage_full(false)
  pick_all(open_puzzle("stroll-1"), stroll_1)
  tab.click("Try again")
  tab.reload()
  expect diary(tab, 5) == ["...."; 5] and text_of(tab, ".star") == "Star won"
  expect run_after_visit(tab) == "Run: 1 day"
  expect counts_in_book(tab, "stroll") == "2 starred | 0 solved | 0 begun | 997 new"
}

test "Carry on has a late save's garden behind one that another tab has changed since" {
  set_time_limit(120s)
  (first, second) = (open_puzzle("stroll-2"), open_puzzle("stroll-1"))
  first.set_storage_full(true)
  pick_all(first, ["Lollo", "Lollo"])
  first.set_storage_full(false)
  second.click("Day 1, Lollo")
  for button in ["All gardens", "Try again"] { first.click(button) }
  first.reload()
  expect text_of(first, ".carry-on a") == "Stroll no. 1 1 of 5 | Stroll no. 2 2 of 5"
}

test "whatever two tabs do as storage fills and empties, a reload finds all that they showed" {
  set_time_limit(240s)
  var rng = random.new(each(0..6))
  tabs = [open_page("/"), open_page("/")]
  var solved = Set<Text>(), hinted = Set<Text>()
  for _ in 0..12 {
    (tab, is_full) = (tabs[rng.below(2)], rng.chance(0.6))
    (move, slug) = (Move.all[rng.below(5) % 4], story_slugs[rng.below(3)])
    tab.set_storage_full(is_full)
    if not try_move(tab, move, slug, rng.between(1, 3)) { continue }

    // A second hint has nothing new to save, nor has a cross that takes an unsaved one back.
    if not is_full or move is :solve | :forget { expect tab.is_visible(notice) == is_full }
    if tab.is_visible(notice) { tab.click("Dismiss") }
    if move == :solve { solved.add(slug) }
    if move == :hint { hinted.add(slug) }
  }

  for tab in tabs {
    tab.set_storage_full(false)
    tab.click(css(".lessons a:last-child"))
    for button in [if rng.chance(0.5) { "Hint" } else { "Day 1, Lollo" }, "All gardens"] {
      tab.click(button)
    }

    expect not tab.is_visible(notice)
  }

  found = survey(open_page("/"))
  for tab in tabs { expect survey(tab) == found }
  expect found[0].contains("Run: 1 day") == solved.has("stroll-940")
  for i, slug in story_slugs[..2] {
    expect found[i + 1].contains("Star to win") == not (solved.has(slug) or hinted.has(slug))
    if not hinted.has(slug) { expect found[i + 1].contains("Star won") == solved.has(slug) }
  }
}

test "however little room there is, a garden's first mark doesn't cost its star" {
  set_time_limit(120s)
  tab = open_puzzle("stroll-2")
  tab.store(:local, "a", "x".repeat(capacity - each(100, 200, 300, 400, 600)))
  tab.click("Day 1, Lollo")
  is_kept = not tab.is_visible(notice)
  tab.reload()
  expect text_of(tab, ".star") == to_win
  expect (row(tab, 1) == "..O.") == is_kept
}

test "as room is made bit by bit, a solve is never saved without its star and its date" {
  set_time_limit(240s)
  (tab, watcher) = (open_puzzle("stroll-940"), open_page("/"))
  var spare = 2000
  tab.store(:local, "a", "x".repeat(capacity - spare - 2))
  tab.store(:local, "b", "x".repeat(spare))
  pick_all(tab, stroll_940)
  expect tab.is_visible(notice)

  while tab.is_visible(notice) {
    spare -= 20
    tab.store(:local, "b", "x".repeat(spare))
    tab.press_in("Day 1, Romaine", "x")
    expect text_of(watcher, ".today .state, .run b") is "Stroll no. 940 New | Run: 0 days"
      | "Stroll no. 940 Starred | Run: 1 day"
  }

  tab.reload()
  expect text_of(tab, ".tally, .star") == "Solved | Star won"
}
