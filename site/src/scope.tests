import test_tabs { BrowserTab, TestColor, css }
import ./helpers { color_at, filled_squares, long_trail, open_puzzle, pick_all, text_of }

with test_tabs

test "a sighting is told in words, and the rows of its days are lit" {
  tab = open_puzzle("lesson-4")
  expect text_of(tab, ".caption > *")
    == "Robin saw the snail in this bed on day 3 | 3/8 to 1/2 east, 1/8 to 1/4 north"
  expect text_of(tab, ".in-view th") == "1 | 2 | 3"
  tab.click("Toad’s stripe on day 5")
  expect text_of(tab, ".caption > *")
    == "Toad saw the snail in this stripe on day 5 | 1/2 to 3/4 east"
  expect text_of(tab, ".in-view th") == "4 | 5"
  expect tab.bounding_boxes(css(".size")).map(box => box.width) == [12.0, 18.0]
  expect filled_squares(tab, 4) == ["..r.", "..l.", "..r.", "..l."]
}

test "a band fills in each square that it cuts" {
  tab = open_puzzle("lesson-4")
  tab.click("Owl’s band on day 5")
  expect filled_squares(tab, 8) == [
    "r.......",
    "lb......",
    ".ir.....",
    "..lb....",
    "...ir...",
    "....lb..",
    ".....ir.",
    "......lb",
  ]
}

test "quarters that the diary rules out turn to soil" {
  tab = open_puzzle("lesson-3")
  tab.click("Toad’s bed on day 5")
  expect filled_squares(tab, 8)[1..3] == ["...bl...", "...ir..."]
  lawn = color_at(tab, 0.06, 0.3)
  expect lawn.g > lawn.r

  tab.click("Day 3, Iceberg")
  expect filled_squares(tab, 8)[1..3] == ["........", "...i...."]
  soil = color_at(tab, 0.06, 0.3)
  expect soil.r > soil.g
}

test "a sighting says whether the diary agrees with it" {
  tab = open_puzzle("lesson-3")
  (robin, toad) = ("Robin’s bed on day 3", "Toad’s bed on day 5")
  expect tab.attribute(robin, "aria-description") is none
  for cell in ["Day 1, Butterhead", "Day 2, Lollo", "Day 3, Iceberg"] { tab.click(cell) }
  expect tab.attribute(robin, "aria-description") == "Agrees with your diary"
  expect tab.attribute(toad, "aria-description") is none

  tab.click("Day 5, Iceberg")
  tab.click(toad)
  expect tab.attribute(toad, "aria-description") == "Clashes with your diary"
  expect tab.is_visible("Your diary puts the snail somewhere else.")
}

// With Lollo on day 2, east + north is under 7/8 on day 5, whatever day 1 was.
test "a band has no tick when the diary leaves the snail no way to be in it" {
  tab = open_puzzle("lesson-4")
  for cell in ["Day 5, Butterhead", "Day 4, Romaine", "Day 3, Lollo", "Day 2, Lollo"] {
    tab.click(cell)
  }

  expect tab.attribute("Owl’s band on day 5", "aria-description") is none
  tab.click("Day 2, Iceberg")
  expect tab.attribute("Owl’s band on day 5", "aria-description") == "Agrees with your diary"
}

test "a sighting's button has a map of it, with north at the top" {
  tab = open_puzzle("lesson-1")
  expect tab.attribute(css(".map polygon"), "points") == "0.75,0.625 0.75,0.5 0.625,0.5 0.625,0.625"
}

// The snail's dot is on the exact place, and its neck is just east of that.
fn has_pinned_snail(tab: BrowserTab, east: F64, north: F64) -> Bool {
  color_at(tab, east + 0.028, north + 0.01) == TestColor { r: 246, g: 227, b: 189, a: 255 }
    and color_at(tab, east, north) == TestColor { r: 34, g: 48, b: 27, a: 255 }
}

test "once every day up to a sighting's is settled, the snail is drawn where the diary puts it" {
  tab = open_puzzle("week-1")
  owl = "Owl’s band on day 5"
  pick_all(tab, ["Romaine", "Romaine", "Lollo", "Iceberg", "Lollo"])
  tab.click(owl)
  expect tab.attribute(owl, "aria-description") == "Clashes with your diary"
  expect text_of(tab, ".place") == "Your snail: 21/80 east, 7/20 north"
  expect text_of(tab, ".caption span") == "east − north is −7/80, not 0 to 1/4"
  expect has_pinned_snail(tab, 0.2625, 0.35)

  tab.click("Day 2, Butterhead")
  expect tab.attribute(owl, "aria-description") == "Agrees with your diary"
  expect text_of(tab, ".place") == "Your snail: 13/40 east, 23/80 north"
  expect has_pinned_snail(tab, 0.325, 0.2875) and not has_pinned_snail(tab, 0.2625, 0.35)

  tab.click("Day 1, Romaine")
  expect text_of(tab, ".place") == "" and not has_pinned_snail(tab, 0.325, 0.2875)
}

test "the snail is on the chosen sighting's day, and follows the zoom" {
  tab = open_puzzle("week-1")
  pick_all(tab, ["Romaine", "Butterhead", "Lollo", "Iceberg", "Lollo"])
  expect text_of(tab, ".place") == "Your snail: 3/10 east, 3/20 north"
  tab.press("a")
  expect has_pinned_snail(tab, 0.6, 0.3)
  tab.click("Mole’s bed on day 7")
  expect text_of(tab, ".place") == ""
}

test "on a phone, the longest fractions fit, and move nothing" {
  tab = open_puzzle("fortnight-1")
  pick_all(tab, ["Iceberg"; 13])
  tab.resize(340, 640)
  tab.click("Newt’s band on day 14")
  garden = tab.bounding_box(css("canvas"))
  tab.click("Day 14, Iceberg")
  expect text_of(tab, ".place") == "81917/81920 east, 20479/20480 north"
  expect tab.bounding_box(css("canvas")) == garden
  expect tab.bounding_box(css(".place")).width < garden.width
}

test "on a phone, a missed band's caption gives the snail's own measure, on one line" {
  set_time_limit(120s)
  tab = open_puzzle("fortnight-999")
  pick_all(tab, long_trail)
  for (width, height) in [(340, 640), (667, 375)] {
    tab.resize(width, height)
    for (band, caption) in [
      ("Newt’s band on day 14", "east − north is −12061/20480, not −1/8 to −1/16"),
      ("Moth’s band on day 14", "east + north is 13807/20480, not 1/8 to 5/16"),
    ] {
      tab.click(band)
      expect text_of(tab, ".caption span") == caption
      expect tab.bounding_box(css(".caption span")).height < 20.0
      expect not tab.overflows_horizontally(css(".caption"))
    }
  }
}
