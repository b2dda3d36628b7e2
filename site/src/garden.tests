test "the snail crawls halfway to each day's lettuce" {
  trail: List<Lettuce> = [:iceberg, :lollo, :butterhead, :romaine]
  expect resting_place(trail, 0).describe() == "2/5 east, 1/5 north"
  expect resting_place(trail, 1).describe() == "7/10 east, 3/5 north"
  expect resting_place(trail, 2).describe() == "7/20 east, 3/10 north"
  expect resting_place(trail, 3).describe() == "27/40 east, 3/20 north"
  expect resting_place(trail, 4).describe() == "27/80 east, 23/40 north"
}

test "a fortnight of crawling toward one lettuce doesn't reach it" {
  trail = List.filled(max_days, Lettuce.iceberg)
  expect resting_place(trail, max_days).describe() == "81917/81920 east, 20479/20480 north"
}

test "fractions are written in their lowest terms" {
  expect fraction(6, 16) == "3/8"
  expect fraction(-8, 16) == "−1/2"
  expect fraction(20, 16) == "5/4"
  expect fraction(0, 16) == "0"
  expect fraction(16, 16) == "1"
}
