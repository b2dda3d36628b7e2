import test_tabs { css }
import ./helpers { color_at, filled_squares, open_puzzle, text_of }

with test_tabs

test "a sighting is told in words, and the rows of its days are lit" {
  tab = open_puzzle("lesson-4")
  expect text_of(tab, ".caption > *")
    == "Robin saw the snail in this bed on day 3 | 3/8 to 1/2 east, 1/8 to 1/4 north"
  expect text_of(tab, ".in-view th") == "1 | 2 | 3"
  tab.click("Toad’s stripe on day 5")
  expect text_of(tab, ".caption > *")
    == "Toad saw the snail in this stripe on day 5 | 1/2 to 3/4 east"
  expect text_of(tab, ".in-view th") == "4 | 5"
  expect tab.bounding_boxes(css(".size")).map(box => box.width) == [12.0, 18.0]
  expect filled_squares(tab, 4) == ["..r.", "..l.", "..r.", "..l."]
}

test "a band fills in each square that it cuts" {
  tab = open_puzzle("lesson-4")
  tab.click("Owl’s band on day 5")
  expect filled_squares(tab, 8) == [
    "r.......",
    "lb......",
    ".ir.....",
    "..lb....",
    "...ir...",
    "....lb..",
    ".....ir.",
    "......lb",
  ]
}

test "quarters that the diary rules out turn to soil" {
  tab = open_puzzle("lesson-3")
  tab.click("Toad’s bed on day 5")
  expect filled_squares(tab, 8)[1..3] == ["...bl...", "...ir..."]
  lawn = color_at(tab, 0.06, 0.3)
  expect lawn.g > lawn.r

  tab.click("Day 3, Iceberg")
  expect filled_squares(tab, 8)[1..3] == ["........", "...i...."]
  soil = color_at(tab, 0.06, 0.3)
  expect soil.r > soil.g
}

test "a sighting says whether the diary agrees with it" {
  tab = open_puzzle("lesson-3")
  (robin, toad) = ("Robin’s bed on day 3", "Toad’s bed on day 5")
  expect tab.attribute(robin, "aria-description") is none
  for cell in ["Day 1, Butterhead", "Day 2, Lollo", "Day 3, Iceberg"] { tab.click(cell) }
  expect tab.attribute(robin, "aria-description") == "Agrees with your diary"
  expect tab.attribute(toad, "aria-description") is none

  tab.click("Day 5, Iceberg")
  tab.click(toad)
  expect tab.attribute(toad, "aria-description") == "Clashes with your diary"
  expect tab.is_visible("Your diary puts the snail somewhere else.")
}

// With Lollo on day 2, east + north is under 7/8 on day 5, whatever day 1 was.
test "a band has no tick when the diary leaves the snail no way to be in it" {
  tab = open_puzzle("lesson-4")
  for cell in ["Day 5, Butterhead", "Day 4, Romaine", "Day 3, Lollo", "Day 2, Lollo"] {
    tab.click(cell)
  }

  expect tab.attribute("Owl’s band on day 5", "aria-description") is none
  tab.click("Day 2, Iceberg")
  expect tab.attribute("Owl’s band on day 5", "aria-description") == "Agrees with your diary"
}

test "a sighting's button has a map of it, with north at the top" {
  tab = open_puzzle("lesson-1")
  expect tab.attribute(css(".map polygon"), "points") == "0.75,0.625 0.75,0.5 0.625,0.5 0.625,0.625"
}
