import ./catalog { PuzzleId }
import ./deduce { all_open, ruled_out }
import ./quarters { square_at }

// The lettuces of `day` that a player can read off the lens: those of the quarters that have an
// open, lit, smallest square in them.
fn readable(sighting: Sighting, options: Options, day: Day) -> List<Lettuce> {
  all = tiles(sighting, options)
  smallest = all.filter(it => it.day == sighting.first_day() and it.is_open and it.is_lit)
  Lettuce.all.filter(
    lettuce => all.any(
      tile => tile.day == day
        and tile.lettuce == lettuce
        and smallest.any(it => is_inside(it.square, tile.square))
    )
  )
}

fn is_inside(inner: Square, outer: Square) -> Bool {
  inner.x / outer.size == outer.x / outer.size and inner.y / outer.size == outer.y / outer.size
}

test "the lens shows all that the solver uses" (number: u8, crosses: List<(u8, Lettuce)>) {
  set_time_limit(120s)
  puzzle = PuzzleId.garden(:week, Int(number) + 1).puzzle()
  var options = all_open(7)
  for (at, lettuce) in crosses[..min(crosses.size, 8)] {
    options[Int(at) % 7].retain(it => it != lettuce)
  }

  for sighting in puzzle.sightings {
    for day in sighting.first_day()..=sighting.day {
      wrong = ruled_out(sighting, options, day)
      expect readable(sighting, options, day) == options[day - 1].filter(it => not wrong.has(it))
    }
  }
}

test "a small bed lights one quarter for each of its days" {
  sighting = PuzzleId.lesson(:bed).puzzle().sightings[0]
  lit = tiles(sighting, all_open(3)).filter(tile => tile.is_lit)
  expect lit.map(tile => (tile.day, tile.lettuce))
    == [(3, :butterhead), (2, :romaine), (1, :iceberg)]
  expect lit[2].square == square_at([:butterhead, :romaine, :iceberg])
}
