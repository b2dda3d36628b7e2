import json
import test_tabs { BrowserTab, TestColor, css, wait }
import ./helpers { color_at, notebook_key, open_puzzle, pick_all, row, stroll_1, stroll_2, text_of }

with test_tabs

fn solve_lesson_four() -> BrowserTab {
  tab = open_puzzle("lesson-4")
  pick_all(tab, ["Iceberg", "Butterhead", "Lollo", "Romaine", "Butterhead"])
  tab
}

// The shell is just west of the snail's place when it faces east, and the other way about.
fn has_snail(tab: BrowserTab, east: F64, north: F64) -> Bool {
  any shift in [-0.028, 0.028] {
    color_at(tab, east + shift, north + 0.01) == TestColor { r: 224, g: 138, b: 60, a: 255 }
  }
}

test "solving a puzzle replays its trail, with exact places and their witnesses" {
  tab = solve_lesson_four()
  expect text_of(tab, ".caption > *") == "At the flowerpot | 2/5 east, 1/5 north"
  wait(2500ms)
  expect text_of(tab, ".caption > *") == "Day 2: halfway to Butterhead | 17/20 east, 3/10 north"
  expect has_snail(tab, 0.85, 0.3) and not has_snail(tab, 0.4, 0.2)
  wait(10s)
  expect text_of(tab, ".caption span") == "97/160 east, 23/80 north, as Toad and Owl saw"
  expect has_snail(tab, 0.606, 0.2875) and not has_snail(tab, 0.85, 0.3)
  expect text_of(tab, ".sighting[aria-pressed=true]") == "Toad | Owl"
}

test "the slider stops the replay on a day, and lights that day's sighting" {
  tab = solve_lesson_four()
  tab.type("Day of the trail", "2")
  by_day = color_at(tab, 0.1, 0.8)
  tab.type("Day of the trail", "3")
  wait(10s)
  expect text_of(tab, ".caption b") == "Day 3: halfway to Lollo"
  expect text_of(tab, ".in-view th") == "1 | 2 | 3"
  expect color_at(tab, 0.1, 0.8).g < by_day.g - 20

  tab.click("From the pot")
  wait(1500ms)
  expect text_of(tab, ".caption b") == "Day 1: halfway to Iceberg"
}

// On day 5, Toad's stripe is from 1/2 to 3/4 east, and Owl's band has east + north from 7/8 to 1.
test "the shade dims neither of a day's sightings, nor a day's label" {
  tab = solve_lesson_four()
  tab.type("Day of the trail", "4")
  lawn = color_at(tab, 0.65, 0.9)
  tab.type("Day of the trail", "5")
  (in_stripe, in_band) = (color_at(tab, 0.65, 0.9), color_at(tab, 0.1, 0.83))
  expect in_stripe == in_band and in_stripe.g > lawn.g + 10
  expect color_at(tab, 0.1, 0.6).g < lawn.g - 20

  // This is the end of the tag that says "Day 5". Nothing lies over its yellow.
  expect color_at(tab, 0.805, 0.075) == TestColor { r: 255, g: 224, b: 102, a: 255 }
}

test "a sighting or Undo ends the replay" {
  tab = solve_lesson_four()
  tab.click(each("Robin’s bed on day 3", "Undo"))
  wait(5s)
  expect text_of(tab, ".caption b") == "Robin saw the snail in this bed on day 3"
}

test "the next puzzle starts afresh, and Back returns to the solved one" {
  tab = solve_lesson_four()
  tab.click("Next puzzle")
  wait(5s)
  expect text_of(tab, "h1") == "Stroll no. 1" and row(tab, 1) == "...."
  expect text_of(tab, ".caption b") == "Robin saw the snail in this bed on day 3"
  tab.back()
  expect text_of(tab, ".tally") == "Solved" and tab.is_visible("Snail tracked!")
}

test "the next puzzle is the next that has never been solved, even if it was started over" {
  set_time_limit(120s)
  tab = open_puzzle("stroll-2")
  pick_all(tab, stroll_2)
  for button in ["Start over", "Hint"] { tab.click(button) }
  tab.visit("/?puzzle=stroll-1")
  tab.press("h")
  tab.reload()
  pick_all(tab, stroll_1)
  expect text_of(tab, ".star") == "Star lost"
  tab.click("Next puzzle")
  expect text_of(tab, "h1") == "Stroll no. 3"
}

test "the next puzzle wraps round, and after a level's last solve it's the book" {
  (first_solved, heading) = each((3, "Stroll no. 1"), (1, "The Stroll book"))
  solved =
    List.filled_by(999, i => "stroll-{i + 1}")[first_solved - 1..].filter(it => it != "stroll-2")
  tab = open_puzzle("stroll-2")
  tab.store(:local, notebook_key, `{"solved":` + json.encode(solved) + `}`)
  pick_all(tab, stroll_2)
  tab.click("Next puzzle")
  expect text_of(tab, "h1") == heading
}

test "a full diary that's wrong is told so, and has a sighting marked" {
  tab = open_puzzle("lesson-4")
  pick_all(tab, ["Iceberg", "Butterhead", "Lollo", "Lollo", "Butterhead"])
  expect tab.has_text(css(".coach"), "a witness disagrees") and not tab.is_visible("Snail tracked!")
  expect text_of(tab, ".clashes .witness") == "Owl"
}
