import test_tabs { css, wait }
import ./helpers { answer_to, open_page, open_puzzle, pick_all, run_after_visit, solve, text_of }

with test_tabs

test "today's garden goes by the player's own calendar, and changes at their midnight" {
  (zone, to_midnight, before, after) = each(
    ("Europe/London", 15h, "Stroll no. 940", "Stroll no. 939"),
    ("Pacific/Honolulu", 1h, "Fortnight no. 941", "Stroll no. 940"),
    ("Asia/Kathmandu", 9h + 15m, "Stroll no. 940", "Stroll no. 939"),
  )
  tab = open_page("/", zone: zone)
  expect text_of(tab, ".today a b") == before
  wait(to_midnight - 5s)
  expect text_of(tab, ".today a b") == before
  wait(5s)
  expect text_of(tab, ".today a b") == after
}

test "today's garden is the ordinary one, and shows its state" {
  tab = open_page("/", zone: "UTC")
  expect text_of(tab, ".today .state") == "Stroll no. 940 New"
  tab.click(css(".today a"))
  expect tab.address() == "/?puzzle=stroll-940"
  tab.click("Day 1, Lollo")
  tab.click("All gardens")
  expect text_of(tab, ".today .state") == "Stroll no. 940 Begun, 1 of 5"
}

test "the run counts the dates in a row whose gardens were solved on the day" {
  set_time_limit(180s)
  tab = open_page("/", zone: "UTC")
  expect run_after_visit(tab) == "Run: 0 days"
  solve(tab, "stroll-940")
  expect run_after_visit(tab) == "Run: 1 day"
    and text_of(tab, ".today a small:has(svg)") == "Starred"
  wait(24h)
  expect text_of(tab, ".run b") == "Run: 1 day"
  solve(tab, "stroll-939")
  expect run_after_visit(tab) == "Run: 2 days"
  wait(48h)
  expect text_of(tab, ".run b") == "Run: 0 days"
  solve(tab, "week-938")
  expect run_after_visit(tab) == "Run: 0 days"
  solve(tab, "week-937")
  expect run_after_visit(tab) == "Run: 1 day"
}

test "a garden that was solved early counts once it's solved again, with or without hints" {
  set_time_limit(120s)
  tab = open_page("/", zone: "Pacific/Honolulu")
  solve(tab, "stroll-940")
  wait(1h)
  tab.right_click("Day 1, Romaine")
  expect text_of(tab, ".tally") == "Solved" and run_after_visit(tab) == "Run: 0 days"

  tab.click(css(".today a"))
  for button in ["Start over", "Hint", "Undo", "Start over"] { tab.click(button) }
  expect run_after_visit(tab) == "Run: 1 day"
}

test "a garden that's left open over midnight counts for the date of its last change" {
  set_time_limit(120s)
  (slug, expected) = each(("stroll-940", "Run: 0 days"), ("stroll-939", "Run: 1 day"))
  (tab, answer) = (open_puzzle(slug), answer_to(slug))
  pick_all(tab, answer[..4])
  wait(15h)
  tab.click("Day 5, {answer[4]}")
  expect run_after_visit(tab) == expected
}
