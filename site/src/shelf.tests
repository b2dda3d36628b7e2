import json
import test_tabs { BrowserTab, css, wait }
import ./helpers {
  answer_to, behind_its_back, counts_in_book, diary, forget_garden, ledger_key, notebook_key,
  notice, open_page, open_puzzle, pick_all, row, stroll_1, stroll_2, stroll_940, text_of,
}

with test_tabs

fn carry_on(tab: BrowserTab) -> List<Text> {
  tab.visit("/")
  tab.texts(css(".carry-on a"))
}

test "Carry on has the latest change first, and neither looking nor a hint is a change" {
  set_time_limit(120s)
  tab = open_puzzle("lesson-1")
  tab.click("Day 1, Lollo")
  expect carry_on(tab).is_empty() and not tab.is_visible("Carry on")

  tab.visit("/?puzzle=week-12")
  pick_all(tab, ["Romaine", "Iceberg", "Butterhead"])
  tab.visit("/?puzzle=stroll-2")
  tab.right_click("Day 1, Lollo")
  tab.visit("/?puzzle=week-12")
  tab.press("h")
  expect carry_on(tab) == ["Stroll no. 2 0 of 5", "Week no. 12 3 of 7"]
    and tab.is_visible("Carry on")
  expect counts_in_book(tab, "week") == "0 starred | 0 solved | 1 begun | 998 new"

  tab.visit("/?puzzle=week-12")
  tab.click("Day 4, Lollo")
  expect carry_on(tab) == ["Week no. 12 4 of 7", "Stroll no. 2 0 of 5"]
  tab.click(css(".carry-on > :first-child a"))
  tab.click("Start over")
  expect carry_on(tab) == ["Stroll no. 2 0 of 5"]
  expect counts_in_book(tab, "week") == "0 starred | 0 solved | 0 begun | 999 new"
}

test "Carry on stops at five, and has the changes that a tab hadn't heard of" {
  set_time_limit(120s)
  tab = open_puzzle("stroll-1")
  behind_its_back(tab, "/", other => {
    for number in [9, 3, 7, 5, 8] {
      other.visit("/?puzzle=stroll-{number}")
      other.click("Day 1, Lollo")
    }
  })

  tab.click("Day 1, Lollo")
  expect carry_on(tab) == [1, 8, 5, 7, 3].map(number => "Stroll no. {number} 1 of 5")
}

// This is as the page wrote it before there were stars.
const old_save = `{"diaries":{`
  + `"week-12":{"entries":[{"crossed":[],"picked":"romaine"},{"crossed":["lollo"]},{"crossed":[]},{"crossed":[]},{"crossed":[]},{"crossed":[]},{"crossed":[]}]},`
  + `"stroll-10":{"entries":[{"crossed":["lollo"]},{"crossed":[]},{"crossed":[]},{"crossed":[]},{"crossed":[]}]},`
  + `"stroll-1":{"entries":[{"crossed":[],"picked":"butterhead"},{"crossed":[],"picked":"iceberg"},{"crossed":[],"picked":"romaine"},{"crossed":[],"picked":"iceberg"},{"crossed":[],"picked":"iceberg"}]},`
  + `"stroll-2":{"entries":[{"crossed":["lollo"]},{"crossed":[]},{"crossed":[]},{"crossed":[]},{"crossed":[]}]}`
  + `},"solved":["stroll-1"]}`

test "a save from before there were stars opens, and its gardens come last, by level and number" {
  set_time_limit(120s)
  tab = open_page("/")
  tab.store(:local, notebook_key, old_save)
  expect carry_on(tab) == ["Stroll no. 2 0 of 5", "Stroll no. 10 0 of 5", "Week no. 12 1 of 7"]
  tab.click(css(".carry-on > :last-child a"))
  expect [row(tab, 1), row(tab, 2)] == ["O...", "..x."]

  tab.visit("/?puzzle=ramble-5")
  tab.click("Day 1, Lollo")
  tab.visit("/?puzzle=stroll-2")
  expect row(tab, 1) == "..x."
  pick_all(tab, stroll_2)
  expect carry_on(tab) == ["Ramble no. 5 1 of 10", "Stroll no. 10 0 of 5", "Week no. 12 1 of 7"]
  expect counts_in_book(tab, "stroll") == "0 starred | 2 solved | 1 begun | 996 new"
  expect tab.is_visible("Stroll no. 1: Solved") and text_of(tab, ".toast") == ""
}

test "today's garden goes by the player's own calendar, and changes at their midnight" {
  (zone, to_midnight, before, after) = each(
    ("Europe/London", 15h, "Stroll no. 940", "Stroll no. 939"),
    ("Pacific/Honolulu", 1h, "Fortnight no. 941", "Stroll no. 940"),
    ("Asia/Kathmandu", 9h + 15m, "Stroll no. 940", "Stroll no. 939"),
  )
  tab = open_page("/", zone: zone)
  expect text_of(tab, ".today a b") == before
  wait(to_midnight - 5s)
  expect text_of(tab, ".today a b") == before
  wait(5s)
  expect text_of(tab, ".today a b") == after
}

test "today's garden is the ordinary one, and shows its state" {
  tab = open_page("/", zone: "UTC")
  expect text_of(tab, ".today .state") == "Stroll no. 940 New"
  tab.click(css(".today a"))
  expect tab.address() == "/?puzzle=stroll-940"
  tab.click("Day 1, Lollo")
  tab.click("All gardens")
  expect text_of(tab, ".today .state") == "Stroll no. 940 Begun, 1 of 5"
}

fn solve(tab: BrowserTab, slug: Str) {
  tab.visit("/?puzzle={slug}")
  pick_all(tab, answer_to(slug))
  expect text_of(tab, ".tally") == "Solved"
}

fn run(tab: BrowserTab) -> Text {
  tab.visit("/")
  text_of(tab, ".run b")
}

test "the run counts the dates in a row whose gardens were solved on the day" {
  set_time_limit(180s)
  tab = open_page("/", zone: "UTC")
  expect run(tab) == "Run: 0 days"
  solve(tab, "stroll-940")
  expect run(tab) == "Run: 1 day" and text_of(tab, ".today a small:has(svg)") == "Starred"
  wait(24h)
  expect text_of(tab, ".run b") == "Run: 1 day"
  solve(tab, "stroll-939")
  expect run(tab) == "Run: 2 days"
  wait(48h)
  expect text_of(tab, ".run b") == "Run: 0 days"
  solve(tab, "week-938")
  expect run(tab) == "Run: 0 days"
  solve(tab, "week-937")
  expect run(tab) == "Run: 1 day"
}

test "a garden that was solved early counts once it's solved again, with or without hints" {
  set_time_limit(120s)
  tab = open_page("/", zone: "Pacific/Honolulu")
  solve(tab, "stroll-940")
  wait(1h)
  tab.right_click("Day 1, Romaine")
  expect text_of(tab, ".tally") == "Solved" and run(tab) == "Run: 0 days"

  tab.click(css(".today a"))
  for button in ["Start over", "Hint", "Undo", "Start over"] { tab.click(button) }
  expect run(tab) == "Run: 1 day"
}

test "a garden that's left open over midnight counts for the date of its last change" {
  set_time_limit(120s)
  (slug, expected) = each(("stroll-940", "Run: 0 days"), ("stroll-939", "Run: 1 day"))
  (tab, answer) = (open_puzzle(slug), answer_to(slug))
  pick_all(tab, answer[..4])
  wait(15h)
  tab.click("Day 5, {answer[4]}")
  expect run(tab) == expected
}

// What the page from before there were stars keeps of the saved text.
data OldProgress is json.Json { diaries: Map<Text, json.RawJson>, solved: Set<Text> }

test "no tab takes away a solve, a star, a date or a hint, even one that runs the old page" {
  set_time_limit(120s)
  tab = open_puzzle("week-1")
  behind_its_back(tab, "/?puzzle=stroll-1", other => {
    other.press("h")
    solve(other, "stroll-940")
  })

  if each(true, false) {
    tab.click("Day 1, Lollo")
  } else {
    kept = json.decode<OldProgress>(tab.stored(:local, notebook_key) else "")
    tab.store(:local, notebook_key, json.encode(kept))
  }

  tab.visit("/?puzzle=stroll-1")
  pick_all(tab, stroll_1)
  expect run(tab) == "Run: 1 day"
  expect counts_in_book(tab, "stroll") == "1 starred | 1 solved | 0 begun | 997 new"
}

// These read and use the first screen as it stands, without loading it again.
fn listed(tab: BrowserTab) -> List<Text> { tab.texts(css(".carry-on a")) }

fn begin_strolls(tab: BrowserTab, numbers: [Int]) {
  for number in numbers {
    tab.visit("/?puzzle=stroll-{number}")
    tab.click("Day 1, Lollo")
  }

  tab.click("All gardens")
}

fn strolls(numbers: [Int]) -> List<Text> { numbers.map(number => "Stroll no. {number} 1 of 5") }

test "Forget asks first, and then wipes that garden and no other" {
  set_time_limit(120s)
  tab = open_puzzle("week-12")
  pick_all(tab, ["Romaine", "Iceberg", "Butterhead"])
  tab.visit("/?puzzle=stroll-2")
  tab.right_click("Day 1, Lollo")
  tab.click("All gardens")
  saved = [notebook_key, ledger_key].map(key => tab.stored(:local, key))

  for is_by_key in [false, true] {
    tab.click("Forget Week no. 12")
    expect tab.is_visible("Forget Week no. 12?") and tab.is_visible("Its diary will be wiped.")
    expect tab.texts(css("dialog button")) == ["Cancel", "Forget"]
    if is_by_key { tab.press("escape") } else { tab.click("Cancel") }
    expect listed(tab) == ["Stroll no. 2 0 of 5", "Week no. 12 3 of 7"]
    expect [notebook_key, ledger_key].map(key => tab.stored(:local, key)) == saved
    expect tab.is_focused("Forget Week no. 12")
  }

  forget_garden(tab, "Week no. 12")
  expect listed(tab) == ["Stroll no. 2 0 of 5"] and tab.address() == "/"
  expect tab.is_focused("Forget Stroll no. 2") and tab.stored(:local, ledger_key) == saved[1]
  tab.reload()
  expect listed(tab) == ["Stroll no. 2 0 of 5"]
  expect counts_in_book(tab, "week") == "0 starred | 0 solved | 0 begun | 999 new"
  tab.visit("/?puzzle=week-12")
  expect diary(tab, 7) == ["...."; 7]
  tab.visit("/?puzzle=stroll-2")
  expect row(tab, 1) == "..x."
}

test "the keys alone forget a garden, and the next begun one takes the last place" {
  set_time_limit(120s)
  tab = open_page("/")
  begin_strolls(tab, [1, 2, 3, 4, 5, 6])
  expect listed(tab) == strolls([6, 5, 4, 3, 2])
  tab.focus(css(".today a"))
  for _ in 0..6 { tab.press("tab") }
  expect tab.is_focused("Forget Stroll no. 4")
  for key in ["enter", "tab", "enter"] { tab.press(key) }
  expect listed(tab) == strolls([6, 5, 3, 2, 1]) and tab.is_focused("Forget Stroll no. 3")

  tab.visit("/?puzzle=stroll-4")
  tab.click("Day 2, Romaine")
  expect carry_on(tab) == strolls([4, 6, 5, 3, 2])
}

test "Carry on goes with its last garden, which can still win its star" {
  set_time_limit(120s)
  tab = open_page("/")
  begin_strolls(tab, [2])
  forget_garden(tab, "Stroll no. 2")
  expect not tab.is_visible("Carry on") and tab.is_focused(css(".today a"))
  tab.visit("/?puzzle=stroll-2")
  pick_all(tab, stroll_2)
  expect text_of(tab, ".star") == "Star won"
}

test "today's garden is new once it's forgotten, and still counts toward the run" {
  set_time_limit(120s)
  tab = open_puzzle("stroll-940")
  tab.click("Day 1, Romaine")
  tab.click("All gardens")
  expect text_of(tab, ".today .state") == "Stroll no. 940 Begun, 1 of 5"
  forget_garden(tab, "Stroll no. 940")
  expect text_of(tab, ".today .state") == "Stroll no. 940 New"
  tab.click(css(".today a"))
  pick_all(tab, stroll_940)
  expect run(tab) == "Run: 1 day"
}

test "forgetting doesn't bring back a star that a hint or an old diary has cost, and says so" {
  set_time_limit(120s)
  tab = open_puzzle("stroll-2")
  if each(true, false) {
    for button in ["Day 1, Lollo", "Hint"] { tab.click(button) }
  } else {
    tab.store(:local, notebook_key, old_save)
  }

  tab.click("All gardens")
  tab.click("Forget Stroll no. 2")
  expect tab.is_visible("Its diary will be wiped, and its star stays lost.")
  tab.click(css("dialog button", text: "Forget"))
  tab.visit("/?puzzle=stroll-2")
  expect diary(tab, 5) == ["...."; 5]
  pick_all(tab, stroll_2)
  expect text_of(tab, ".tally") == "Solved" and text_of(tab, ".star") == "Star lost"
}

test "a tab that's behind forgets the marks that it hadn't heard of, in that garden alone" {
  set_time_limit(120s)
  tab = open_page("/")
  begin_strolls(tab, [1])
  behind_its_back(tab, "/?puzzle=stroll-1", other => {
    other.click("Day 2, Lollo")
    begin_strolls(other, [2])
  })

  forget_garden(tab, "Stroll no. 1")
  expect listed(tab) == strolls([2]) and carry_on(tab) == strolls([2])
}

test "a garden that another tab has solved meanwhile is kept" {
  set_time_limit(120s)
  tab = open_page("/")
  begin_strolls(tab, [1])
  behind_its_back(tab, "/?puzzle=stroll-1", other => pick_all(other, stroll_1))
  forget_garden(tab, "Stroll no. 1")
  expect tab.is_visible("Stroll no. 1 has been solved in another tab, so it was kept.")
  tab.visit("/?puzzle=stroll-1")
  expect text_of(tab, ".tally") == "Solved" and text_of(tab, ".star") == "Star won"
}

test "the question stays about its own garden while another tab changes the list" {
  set_time_limit(120s)
  (tab, other) = (open_page("/"), open_page("/"))
  begin_strolls(tab, [1, 2])
  tab.click("Forget Stroll no. 2")
  begin_strolls(other, [3])
  tab.click(css("dialog button", text: "Forget"))
  expect listed(tab) == strolls([3, 1]) and listed(other) == strolls([3, 1])

  tab.click("Forget Stroll no. 1")
  forget_garden(other, "Stroll no. 1")
  tab.click("Cancel")
  expect listed(tab) == strolls([3]) and tab.is_focused("Forget Stroll no. 3")
}

test "the player is told if forgetting can't be saved" {
  tab = open_page("/")
  begin_strolls(tab, [1])
  tab.set_storage_full(true)
  forget_garden(tab, "Stroll no. 1")
  expect tab.is_visible(notice)
}

test "on a phone, Forget fits beside the longest name, and a finger works it" {
  tab = open_page("/?puzzle=fortnight-999", is_touch: true, window: (340, 640))
  tab.tap("Day 1, Lollo")
  tab.tap("All gardens")
  button = tab.bounding_box("Forget Fortnight no. 999")
  expect button.height >= 24.0 and not button.overlaps(tab.bounding_box(css(".carry-on a")))
  expect not tab.overflows_horizontally(css("html"))
  tab.tap("Forget Fortnight no. 999")
  tab.tap(css("dialog button", text: "Forget"))
  expect listed(tab).is_empty() and tab.address() == "/"
}
