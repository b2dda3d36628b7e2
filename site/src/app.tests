import test_tabs { css }
import ./catalog { PuzzleId }
import ./helpers { open_puzzle, pick_all, point_at, row, text_of }
import ./setter { Level }
import ./wording

with test_tabs

test "every screen fits a small phone" {
  tab = open_puzzle(each("", "lesson-3", "fortnight-1"))
  tab.resize(340, 640)
  expect not tab.overflows_horizontally(css("html"))
  expect not tab.overflows_horizontally(css(".side"))
}

test "on a phone, the garden stays in view while the last day is marked" {
  tab = open_puzzle("fortnight-1")
  tab.resize(390, 800)
  before = tab.bounding_box(css("canvas"))
  tab.click("Day 14, Lollo")
  expect row(tab, 14) == "..O." and tab.bounding_box(css("canvas")) == before
}

test "on a phone that's held sideways, the garden is still large enough to read" {
  tab = open_puzzle("fortnight-1")
  tab.resize(667, 375)
  expect tab.bounding_box(css("canvas")).width >= 260.0
  expect not tab.overflows_horizontally(css("html"))
}

test "on a phone, each sighting's button has the name that hints use, and still fits" {
  (width, height) = each((340, 640), (667, 375))
  tab = open_puzzle("fortnight-1")
  tab.resize(width, height)
  expect tab.texts(css(".witness"))
    == ["Robin", "Toad", "Owl", "Mole", "Wren", "Fox", "Bee", "Cat", "Newt", "Moth"]
  expect ["html", ".side", ".witness"].all(it => not tab.overflows_horizontally(css(it)))
}

test "on a laptop, zooming all the way in doesn't push the garden over the diary" {
  tab = open_puzzle("fortnight-1")
  tab.resize(1280, 600)
  for key in ["n", "n", "q", "q", "q", "q"] { tab.press(key) }
  expect not tab.bounding_box(css("canvas")).overlaps(tab.bounding_box(css(".diary")))
}

// Newt's band is four deep, and its days have two digits, so it has the longest row of crumbs.
test "on any screen, pointing and zooming move nothing, and the crumbs fit under the garden" {
  set_time_limit(120s)
  (width, height) = each((340, 640), (390, 800), (667, 375), (1280, 600), (1366, 740))
  tab = open_puzzle("fortnight-1")
  tab.resize(width, height)
  for _ in 0..2 { tab.press("b") }

  // A test scrolls to what it points at, so measure after pointing at the hedge.
  point_at(tab, -0.05, 0.5)
  expect tab.count(css(".crumb")) == 0
  (garden, diary) = (tab.bounding_box(css("canvas")), tab.bounding_box(css(".diary")))

  point_at(tab, 0.3, 0.9)
  for _ in 0..=4 {
    expect tab.count(css(".crumb")) == 4
    expect tab.bounding_box(css("canvas")) == garden and tab.bounding_box(css(".diary")) == diary
    expect ["html", ".scene", ".crumbs"].all(it => not tab.overflows_horizontally(css(it)))
    tab.press("q")
  }
}

// The pins in test/gardens.stet are checked on native code, but a visitor's setter is JavaScript.
test "the browser sets the garden that's pinned" {
  set_time_limit(120s)
  id = PuzzleId.garden(each(Level.all), each(7, 999))
  (puzzle, tab) = (id.puzzle(), open_puzzle(id.slug()))
  expect tab.count(css(".sighting")) == puzzle.sightings.size
  for i, sighting in puzzle.sightings {
    tab.click("{wording.name_of(sighting, i)} on day {sighting.day}")
    expect text_of(tab, ".caption span") == wording.bounds(sighting)
    expect tab.count(css(".in-view")) == sighting.depth
  }

  pick_all(tab, puzzle.answer.map(lettuce => lettuce.title))
  expect text_of(tab, ".tally") == "Solved"
}

test "no run of clicks and keys makes the page panic" {
  set_time_limit(180s)
  tab = open_puzzle(each("lesson-1", "week-2"))
  tab.set_frame_rate(2)
  tab.run_random_steps(120)
}
