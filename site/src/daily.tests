test "each date has its garden" {
  (text, title) = each(
    ("2026-12-31", "Week no. 1"),
    ("2027-01-01", "Ramble no. 999"),
    ("2027-01-02", "Ramble no. 998"),
    ("2027-02-28", "Fortnight no. 941"),
    ("2027-03-01", "Stroll no. 940"),
    ("2029-09-25", "Stroll no. 1"),
    ("2029-09-26", "Week no. 999"),
  )
  date = Date.parse(text) else panic("not a date")
  expect garden_on(date).id().title() == title
}

test "a run ends today or yesterday, stops at a gap, and leaves out dates to come" {
  counted = Set.of([12, 7, 10, 9, 13, 11])
  expect [6, 7, 8, 9, 11, 13, 14, 15].map(today => run_of(counted, today))
    == [0, 1, 1, 1, 3, 5, 5, 0]
  expect run_of(Set<Int>(), 0) == 0
}
