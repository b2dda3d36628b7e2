import test_tabs { css, open_tab, role }
import ./helpers {
  counts_in_book, notebook_key, open_page, open_puzzle, pick_all, stroll_1, stroll_2, text_of,
}

with test_tabs

test "each garden is in one state, told by a sign or words, and the book counts them" {
  set_time_limit(120s)
  tab = open_puzzle("stroll-2")
  pick_all(tab, stroll_2)
  for button in ["Start over", "Hint", "Day 1, Lollo"] { tab.click(button) }
  tab.visit("/?puzzle=stroll-1")
  tab.press("h")
  expect counts_in_book(tab, "stroll") == "1 starred | 0 solved | 0 begun | 998 new"

  tab.click("Stroll no. 1: New")
  pick_all(tab, stroll_1)
  expect counts_in_book(tab, "stroll") == "1 starred | 1 solved | 0 begun | 997 new"
  tab.click("Stroll no. 4: New")
  pick_all(tab, ["Lollo", "Lollo"])
  tab.click("Stroll book")
  expect text_of(tab, ".counts li") == "1 starred | 1 solved | 1 begun | 996 new"
  expect tab.texts(css(".numbers a"))[..4] == ["1", "2", "3", "4 2 of 5"]
  for name in ["1: Solved", "2: Starred", "3: New", "4: Begun, 2 of 5"] {
    expect tab.is_visible("Stroll no. {name}")
  }

  expect tab.count(css(".numbers svg")) == 2 and tab.count(css(".numbers .starred .gold")) == 1
  tab.click("All gardens")
  expect tab.texts(css(".levels .words"))[0] == "Stroll no. 3 2 solved"
  expect counts_in_book(tab, "week") == "0 starred | 0 solved | 0 begun | 999 new"
}

test "the book follows another tab" {
  (tab, other) = (open_tab("/?book=week"), open_puzzle("week-12"))
  other.right_click("Day 1, Lollo")
  expect tab.is_visible("Week no. 12: Begun, 0 of 7")
  expect text_of(tab, ".counts li") == "0 starred | 0 solved | 1 begun | 998 new"
  other.click("Start over")
  expect tab.is_visible("Week no. 12: New")
}

test "the box opens any garden from 1 to 999" {
  (typed, number) = each(("999", 999), ("1", 1), (" 012 ", 12))
  tab = open_tab("/?book=week")
  tab.type("Go to garden", typed)
  tab.press("enter")
  expect text_of(tab, "h1") == "Week no. {number}"
}

test "anything else in the box gets a message, and opens no garden" {
  tab = open_tab("/?book=week")
  tab.type("Go to garden", each("0", "1000", "1.5", "abc", "", "-1", "1e2", "1 2", "9".repeat(30)))
  expect tab.count(role(:alert)) == 0
  tab.click("Go")
  expect tab.texts(role(:alert)) == ["Type a whole number from 1 to 999."]
  expect tab.address() == "/?book=week"
}

test "the pages have every number once, a hundred at a time" {
  tab = open_tab("/?book=week")
  var numbers = tab.texts(css(".numbers a"))
  expect numbers.size == 100
  for _ in 0..9 {
    tab.click("Next page")
    numbers.append(tab.texts(css(".numbers a")))
  }

  expect numbers == List.filled_by(999, i => "{i + 1}")
  expect text_of(tab, "h2") == "901 to 999" and tab.is_disabled("Next page")
}

test "a page that isn't in the book is taken as the first" {
  expect text_of(open_tab("/?book=week&page={each("0", "11", "x")}"), "h2") == "1 to 100"
}

test "the first screen leads to each book, and a garden to its own page, which Back returns to" {
  tab = open_page("/")
  expect text_of(tab, ".books a") == "Stroll book | Week book | Ramble book | Fortnight book"
  tab.click("Week book")
  expect tab.address() == "/?book=week" and text_of(tab, "h1") == "The Week book"

  tab.visit("/?puzzle=week-200")
  tab.click("Week book")
  expect text_of(tab, "h2") == "101 to 200"
  tab.click("Next page")
  tab.click("Week no. 201: New")
  tab.back()
  expect text_of(tab, "h2") == "201 to 300"

  tab.visit("/?puzzle=lesson-1")
  expect tab.count(css("header a")) == 1
}

// Setting a level's 999 puzzles would take minutes, so this runs out of time if the book does.
test "with every garden begun, the book opens, and fits a small phone" {
  var diaries = List<Text>()
  for level in Level.all {
    entries = List.filled(level.days(), `{"picked":"lollo"}`).join(",")
    for number in 1..=999 {
      diaries.push("\"{level.name}-{number}\":\{\"entries\":[{entries}]\}")
    }
  }

  notebook = `{"diaries":{` + diaries.join(",") + `}}`
  tab = open_page("/?book=fortnight&page=10", window: (340, 640), saved: [(notebook_key, notebook)])
  expect text_of(tab, ".counts li") == "0 starred | 0 solved | 999 begun | 0 new"
  expect tab.texts(css(".numbers a")).last() == "999 14 of 14"
  expect ["html", ".numbers a"].all(it => not tab.overflows_horizontally(css(it)))
}
