import ./quarters { side }

// A plain model that shares nothing with the solver. Floats are exact enough here, since a snail
// is always at least 1/81920 from an edge.
fn is_seen(sighting: Sighting, trail: [Lettuce]) -> Bool {
  var x = 0.4, y = 0.2
  for lettuce in trail[..sighting.day] {
    x = (x + if lettuce is :iceberg | :butterhead { 1.0 } else { 0.0 }) / 2.0
    y = (y + if lettuce is :iceberg | :romaine { 1.0 } else { 0.0 }) / 2.0
  }

  sighting.strips.all(strip => {
    value = match strip.measure {
      :eastward => x
      :northward => y
      :sum => x + y
      :difference => x - y
    }

    F64(strip.low) <= value * F64(side) <= F64(strip.high)
  })
}

// Tries every lettuce on every day, and gives up on a trail only when a witness contradicts it.
fn trails_that_fit(sightings: [Sighting], days: Day) -> List<List<Lettuce>> {
  var trails: List<List<Lettuce>> = [[]]
  for day in 1..=days {
    trails = trails.flat_map(trail => Lettuce.all.map(lettuce => trail + [lettuce]))
    trails.retain(trail => sightings.all(it => it.day != day or is_seen(it, trail)))
  }

  trails
}

test "a search of every trail finds just the answer" (level: Level, number: u16) {
  set_time_limit(120s)
  puzzle = set_puzzle(level, number)
  expect trails_that_fit(puzzle.sightings, level.days()) == [puzzle.answer]
}

test "sightings are in order, never on neighboring days, and the solver needs them all" {
  level = each(Level.all)
  puzzle = set_puzzle(level, each(1..=8))
  expect puzzle.days() == level.days()
  expect without_spares(puzzle.sightings, level.days()) == puzzle.sightings

  var last_day = 0
  for sighting in puzzle.sightings {
    // A gap can outgrow the level's own, when a deep sighting makes the ones before it spare.
    expect sighting.day == last_day or 2 <= sighting.day - last_day <= level.deepest
    expect puzzle.sightings.count(it => it.day == sighting.day) <= 2
    expect sighting.depth <= level.deepest and level.shapes.has(sighting.shape())
    last_day = sighting.day
  }
}

test "a sighting that the solver needs may be spare to someone who tries whole trails" {
  puzzle = set_puzzle(:week, 7)
  expect not settles(puzzle.sightings[1..], 7)
  expect trails_that_fit(puzzle.sightings[1..], 7) == [puzzle.answer]
}

test "beyond a stroll, some sighting can only be read with another's help" {
  level = each(Level.week, Level.ramble, Level.fortnight)
  puzzle = set_puzzle(level, each(1..=8))
  alone = puzzle.sightings.map(sighting => deduce([sighting], level.days()))
  expect any i in 0..level.days() {
    Lettuce.all.count(it => alone.all(open => open[i].has(it))) > 1
  }
}

// Saved diaries and shared links name a puzzle by its number, so a number has to keep its puzzle.
// This is the quick check. test/gardens.stet pins them all.
test "a numbered puzzle stays the same" {
  firsts = Level.all.map(level => set_puzzle(level, 1))
  initials = firsts.map(puzzle => puzzle.answer.map(it => it.name.first_bytes(1)).join(""))
  expect initials == ["birii", "rblilrr", "rbrbbibili", "lbrbrlblriirlr"]

  edges =
    firsts.map(puzzle => puzzle.sightings.flat_map(it => it.strips).sum(it => it.low + 3 * it.high))
  expect edges == [268288, 141312, 355328, 313344]
}
