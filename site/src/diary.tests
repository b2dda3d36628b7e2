test "three crosses settle a day, and a fourth leaves it with nothing" {
  var entry = Entry {}
  for lettuce in [Lettuce.romaine, Lettuce.iceberg, Lettuce.lollo] {
    expect entry.settled() is none
    entry.toggle_cross(lettuce)
  }

  expect entry.settled() == :butterhead
  entry.toggle_cross(:butterhead)
  expect entry.open().is_empty() and entry.settled() is none
}

test "taking back a pick brings back the crosses under it" {
  var entry = Entry { crossed: [:romaine] }
  entry.toggle_pick(:lollo)
  expect entry.open() == [:lollo]
  entry.toggle_pick(:lollo)
  expect entry.open() == [:iceberg, :lollo, :butterhead]
}

test "a pick and a cross on the same lettuce replace each other" {
  var entry = Entry { crossed: [:romaine] }
  entry.toggle_pick(:romaine)
  expect entry == Entry { picked: :romaine }
  entry.toggle_cross(:romaine)
  expect entry == Entry { crossed: [:romaine] }
}

test "the trail stops at the first day that's open" {
  diary = Diary { entries: [Entry { picked: :lollo }, Entry {}, Entry { picked: :iceberg }] }
  expect diary.trail() == [:lollo] and diary.settled_days() == 2
}
