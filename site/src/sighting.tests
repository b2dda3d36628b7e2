import ./quarters { square_at }

// This snail rests at (7/20, 3/10) on day 2, and at (27/40, 3/20) on day 3.
const trail: List<Lettuce> = [:iceberg, :lollo, :butterhead]

test "a sighting is true only if the snail rested there on its day" {
  expect between(3, 3, :eastward, 5, 6).is_true_of(trail)
  expect not between(3, 3, :eastward, 4, 5).is_true_of(trail)
  expect between(3, 2, :sum, 3, 4).is_true_of(trail)
  expect between(3, 2, :difference, 2, 3).is_true_of(trail)
  expect not between(3, 2, :difference, -3, -2).is_true_of(trail)
  expect bed(2, 2, (1, 2), (1, 2)).is_true_of(trail)
  expect not bed(3, 2, (1, 2), (1, 2)).is_true_of(trail)
  expect not bed(2, 2, (1, 2), (2, 3)).is_true_of(trail)
  expect not between(4, 1, :eastward, 0, 2).is_true_of(trail)
}

test "a band touches the quarters that it cuts, but not one that it meets at a corner" {
  band = between(2, 1, :sum, 0, 2)
  expect Lettuce.all.filter(it => band.touches(square_at([it]))) == [:romaine, :lollo, :butterhead]
  other = between(2, 1, :difference, 0, 2)
  expect Lettuce.all.filter(it => other.touches(square_at([it]))) == [:iceberg, :lollo, :butterhead]
}

test "a stripe doesn't touch a quarter that it only borders" {
  stripe = between(2, 2, :northward, 2, 3)
  expect Lettuce.all.filter(it => stripe.touches(square_at([it]))) == [:romaine, :iceberg]
}

test "each sighting knows its shape, and how far back it speaks" {
  expect between(5, 3, :northward, 2, 3).shape() == :stripe
  expect between(5, 3, :difference, 2, 3).shape() == :band
  expect bed(5, 3, (1, 2), (1, 2)).shape() == :bed
  expect bed(5, 3, (1, 2), (1, 2)).first_day() == 3
}
