import test_tabs { BrowserTab, css, open_tab }
import ./catalog { PuzzleId }
import ./helpers { open_page, open_puzzle, pick_all, point_at, row, stroll_2, text_of }
import ./setter { Level }
import ./wording

with test_tabs

const no_puzzle = "That link doesn’t name a puzzle. Pick one from the list."

test "a link to no puzzle says so, and shows the list" {
  tab = open_puzzle("week-1000")
  expect tab.is_visible(no_puzzle)
  expect tab.count(css(".levels a")) == 4
}

test "a link's puzzle comes before its book, and may have zeros before its number" {
  tab = open_puzzle("week-012")
  expect text_of(tab, "h1") == "Week no. 12"
  tab.click("Day 1, Romaine")
  tab.visit("/?puzzle=week-12&book=stroll")
  expect text_of(tab, "h1, .tally, .toast") == "Week no. 12 | 1 of 7 days"
  tab.visit("/?puzzle=week-0&book=stroll")
  expect text_of(tab, "h1") == "The Stroll book" and tab.is_visible(no_puzzle)
  tab.visit("/?puzzle=")
  expect text_of(tab, "h1, .toast") == "Halfway to the Lettuce"
}

test "a link to no book says so, and shows the first screen" {
  tab = open_tab("/?book={each("month", "lesson", "")}")
  expect tab.is_visible("That link doesn’t name a book. Pick one from the list.")
  expect tab.count(css(".levels a")) == 4
}

fn fits_across(tab: BrowserTab, target: Str, width: Int) -> Bool {
  tab.bounding_boxes(target).all(box => 0.0 <= box.x and box.x + box.width <= F64(width))
}

test "on a small touch screen, the tools, a hint and Next puzzle all fit" {
  set_time_limit(120s)
  tab = open_page("/?puzzle=stroll-2", is_touch: true, window: (340, 640))
  for tool in ["Pick", "Cross out", "Undo", "Redo", "Start over", "Hint"] {
    box = tab.bounding_box(tool)
    expect fits_across(tab, tool, 340) and 0.0 <= box.y <= 640.0 - box.height
  }

  for _ in 0..2 { tab.tap("Hint") }
  expect text_of(tab, ".coach p").starts_with("Day 3 can’t be Romaine, Lollo or Butterhead")
  expect fits_across(tab, css(".coach p"), 340) and fits_across(tab, "Cross out for me", 340)
  pick_all(tab, stroll_2)
  expect fits_across(tab, "Next puzzle", 340)
}

// Real devices, and each side of the widths at which the layout changes, upright and sideways.
const windows: List<(Int, Int)> = [
  (340, 640), (360, 740), (375, 667), (390, 844), (412, 780), (425, 800), (504, 900), (505, 900),
  (521, 900), (640, 640), (641, 640), (667, 375), (667, 660), (720, 700), (820, 375), (820, 1180),
  (821, 375), (821, 1180), (834, 1194), (840, 1194), (900, 1200), (1024, 768), (1024, 1366),
  (1366, 640),
]

const boxes = "html, header, .heading, .scene, .under-stage, .crumbs, .side, .tools, .tools button, .diary, .coach"

// It's reached from its address by the keys and then the picks. If `is_begun`, Fortnight no. 999
// has a mark already, so it's under Carry on, and has other hints.
data Screen { address: Str, is_begun: Bool = false, keys: List<Str> = [], picks: List<Str> = [] }

test "with a finger or a mouse, every screen fits each window, and has controls to suit" {
  set_time_limit(180s)
  is_touch = each(true, false)
  screen = each(
    Screen { address: "/" },
    Screen { address: "/", is_begun: true },
    Screen { address: "/?book=fortnight&page=10", is_begun: true },
    Screen { address: "/?puzzle=lesson-1", keys: ["h", "h"] },
    Screen { address: "/?puzzle=lesson-3" },
    Screen { address: "/?puzzle=fortnight-1" },
    Screen { address: "/?puzzle=fortnight-1", keys: ["b", "b", "q", "q", "q", "q"] },
    Screen { address: "/?puzzle=fortnight-999" },
    Screen { address: "/?puzzle=fortnight-999", keys: ["h"] },
    Screen { address: "/?puzzle=fortnight-999", keys: ["h", "h"] },
    Screen { address: "/?puzzle=fortnight-999", is_begun: true, keys: ["h", "h"] },
    Screen { address: "/?puzzle=stroll-2", picks: stroll_2 },
  )
  tab = open_page("/?puzzle=fortnight-999", is_touch: is_touch, window: (340, 640))
  if screen.is_begun { tab.click("Day 1, Lollo") }
  tab.visit(screen.address)
  for key in screen.keys { tab.press(key) }
  pick_all(tab, screen.picks)

  for (width, height) in windows {
    tab.resize(width, height)
    expect not tab.overflows_horizontally(css(boxes))
    expect fits_across(tab, css("main :is(a, button, input, p, h1)"), width)
    expect tab.bounding_boxes(css("main :is(a, button)"))
      .all(it => min(it.width, it.height) >= 24.0)
    if is_touch and screen.address.contains("puzzle") {
      expect tab.bounding_boxes(css(".tools button"))
        .all(it => it.width >= 44.0 and it.height >= 38.0)
      expect tab.bounding_boxes(css(".diary button")).all(it => min(it.width, it.height) >= 32.0)
    }
  }
}

test "on a phone, the garden stays in view while the last day is marked" {
  tab = open_puzzle("fortnight-1")
  tab.resize(390, 800)
  before = tab.bounding_box(css("canvas"))
  tab.click("Day 14, Lollo")
  expect row(tab, 14) == "..O." and tab.bounding_box(css("canvas")) == before
}

test "on a phone that's held sideways, the garden is still large enough to read" {
  tab = open_puzzle("fortnight-1")
  tab.resize(667, 375)
  expect tab.bounding_box(css("canvas")).width >= 260.0
  expect not tab.overflows_horizontally(css("html"))
}

test "on a phone, each sighting's button has the name that hints use, and still fits" {
  (width, height) = each((340, 640), (667, 375))
  tab = open_puzzle("fortnight-1")
  tab.resize(width, height)
  expect tab.texts(css(".witness"))
    == ["Robin", "Toad", "Owl", "Mole", "Wren", "Fox", "Bee", "Cat", "Newt", "Moth"]
  expect ["html", ".side", ".witness"].all(it => not tab.overflows_horizontally(css(it)))
}

test "on a laptop, zooming all the way in doesn't push the garden over the diary" {
  tab = open_puzzle("fortnight-1")
  tab.resize(1280, 600)
  for key in ["n", "n", "q", "q", "q", "q"] { tab.press(key) }
  expect not tab.bounding_box(css("canvas")).overlaps(tab.bounding_box(css(".diary")))
}

// Newt's band is four deep, and its days have two digits, so it has the longest row of crumbs.
test "on any screen, pointing and zooming move nothing, and the crumbs fit under the garden" {
  set_time_limit(120s)
  (width, height) = each((340, 640), (390, 800), (667, 375), (1280, 600), (1366, 740))
  tab = open_puzzle("fortnight-1")
  tab.resize(width, height)
  for _ in 0..2 { tab.press("b") }

  // A test scrolls to what it points at, so measure after pointing at the hedge.
  point_at(tab, -0.05, 0.5)
  expect tab.count(css(".crumb")) == 0
  (garden, diary) = (tab.bounding_box(css("canvas")), tab.bounding_box(css(".diary")))

  point_at(tab, 0.3, 0.9)
  for _ in 0..=4 {
    expect tab.count(css(".crumb")) == 4
    expect tab.bounding_box(css("canvas")) == garden and tab.bounding_box(css(".diary")) == diary
    expect ["html", ".scene", ".crumbs"].all(it => not tab.overflows_horizontally(css(it)))
    tab.press("q")
  }
}

// The pins in test/gardens.stet are checked on native code, but a visitor's setter is JavaScript.
test "the browser sets the garden that's pinned" {
  set_time_limit(120s)
  id = PuzzleId.garden(each(Level.all), each(7, 999))
  (puzzle, tab) = (id.puzzle(), open_puzzle(id.slug()))
  expect tab.count(css(".sighting")) == puzzle.sightings.size
  for i, sighting in puzzle.sightings {
    tab.click("{wording.name_of(sighting, i)} on day {sighting.day}")
    expect text_of(tab, ".caption span") == wording.bounds(sighting)
    expect tab.count(css(".in-view")) == sighting.depth
  }

  pick_all(tab, puzzle.answer.map(lettuce => lettuce.title))
  expect text_of(tab, ".tally") == "Solved"
}

test "no run of clicks and keys makes the page panic" {
  set_time_limit(180s)
  tab = open_puzzle(each("lesson-1", "week-2"))
  tab.set_frame_rate(2)
  tab.run_random_steps(120)
}
