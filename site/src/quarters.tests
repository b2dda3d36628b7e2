import ./garden { resting_place }

test "a path names a square, from the largest quarter down" {
  eighth = side / 8
  expect square_at([]) == whole_garden
  expect square_at([:butterhead, :romaine, :iceberg])
    == Square { x: 5 * eighth, y: 3 * eighth, size: eighth }
}

test "the snail rests in the square that its trail names, read backward" (trail: List<Lettuce>) {
  days = min(trail.size, max_days)
  square = square_at(trail[..days].reversed())
  place = resting_place(trail, days)
  expect place.x * side / place.scale / square.size == square.x / square.size
  expect place.y * side / place.scale / square.size == square.y / square.size
}
