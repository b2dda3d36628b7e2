import ./sighting { bed, between }

const answer: List<Lettuce> = [:iceberg, :romaine, :butterhead]

test "true sightings that settle every day make a puzzle" {
  expect Puzzle.checked(answer, [bed(3, 3, (5, 6), (3, 4))])?.answer == answer
}

test "a false sighting is refused" {
  expect Puzzle.checked(answer, [bed(3, 3, (5, 6), (4, 5))]) is none
}

test "sightings that leave a day open are refused" {
  expect Puzzle.checked(answer, [bed(3, 3, (4, 6), (3, 4))]) is none
  expect Puzzle.checked(answer, []) is none
}

test "sightings on half of the days are too many" {
  four_days = answer + [:lollo]
  last = bed(4, 4, (5, 6), (3, 4))
  expect Puzzle.checked(four_days, [last]) is not none
  expect Puzzle.checked(four_days, [last, between(4, 1, :eastward, 0, 1)]) is not none
  expect Puzzle.checked(four_days, [last, between(1, 1, :eastward, 1, 2)]) is none
}

test "a thirteenth sighting is refused, since it would have no witness" {
  sighting = bed(3, 3, (5, 6), (3, 4))
  expect Puzzle.checked(answer, List.filled(12, sighting)) is not none
  expect Puzzle.checked(answer, List.filled(13, sighting)) is none
}

test "a trail has to have from one to fourteen days" {
  expect Puzzle.checked([], []) is none
  expect Puzzle.checked(List.filled(15, Lettuce.lollo), []) is none
}
