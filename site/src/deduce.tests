import ./sighting { bed, between }

test "a small bed spells out its days, with the latest as the largest quarter" {
  expect deduce([bed(3, 3, (5, 6), (3, 4))], 3) == [[:iceberg], [:romaine], [:butterhead]]
}

test "a stripe tells east from west, and nothing of north or south" {
  options = deduce([between(3, 2, :eastward, 1, 2)], 3)
  expect options[0].size == 4
  expect options[1..] == [[:iceberg, :butterhead], [:romaine, :lollo]]
}

test "a stripe across the middle says nothing until an earlier day is known" {
  middle = between(2, 2, :eastward, 1, 3)
  expect deduce([middle], 2) == all_open(2)

  // This needs a second round, since the sighting that helps comes later in the list.
  expect deduce([middle, bed(1, 1, (0, 1), (0, 1))], 2) == [[:lollo], [:iceberg, :butterhead]]
}

test "a sighting has no room once the options lead elsewhere" {
  middle = between(2, 2, :eastward, 1, 3)
  expect has_room(middle, [[:lollo], [:iceberg]])
  expect not has_room(middle, [[:lollo], [:romaine]])
}
