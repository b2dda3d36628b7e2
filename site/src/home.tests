import test_tabs { css, open_tab, wait }
import ./helpers { color_at }

with test_tabs

test "the snail crawls halfway to the lettuce that's clicked, and its days are read back" {
  tab = open_tab("/")
  expect tab.texts(css(".under-stage p")) == ["Day 3 27/40 east, 31/40 north"]
  tab.click("Tempt the snail with Lollo")
  expect tab.texts(css(".under-stage p")) == ["Day 4 27/80 east, 31/80 north"]
  expect tab.texts(css(".reading li span")) == ["Day 4: Lollo", "Day 3: Iceberg", "Day 2: Romaine"]
}

test "the snail stops after a fortnight, and can be sent back to its pot" {
  tab = open_tab("/")
  for _ in 0..12 { tab.click("Tempt the snail with Lollo") }
  expect tab.texts(css(".under-stage b")) == ["Day 14"]
  expect tab.is_visible("That’s a fortnight.")

  tab.click("Back to the pot")
  expect tab.texts(css(".under-stage p")) == ["At the flowerpot 2/5 east, 1/5 north"]
  expect tab.texts(css(".reading li span")) == ["Not yet", "Not yet", "Not yet"]
  expect tab.is_disabled("Back to the pot")
}

test "once the snail has crawled, the largest quarter has the latest day's color" {
  tab = open_tab("/")
  tab.set_frame_rate(10)
  tab.click("Tempt the snail with Lollo")
  wait(5s)
  (lollo, iceberg, lawn) =
    (color_at(tab, 0.05, 0.4), color_at(tab, 0.27, 0.27), color_at(tab, 0.9, 0.6))
  expect lollo.r > lollo.g + 40
  expect iceberg.b > 170 and iceberg.g > iceberg.r + 40
  expect lawn.b < 100
}
