import ./catalog { PuzzleId }
import ./diary { Entry }
import ./sighting { between }

fn picking(trail: [Lettuce]) -> Diary { Diary { entries: trail.map(it => Entry { picked: it }) } }

test "hints finish any puzzle, from any right marks" (id: PuzzleId, marks: List<(u8, Lettuce)>) {
  set_time_limit(120s)
  puzzle = id.puzzle()
  var diary = Diary.blank(puzzle.days())
  for (at, lettuce) in marks {
    i = Int(at) % puzzle.days()
    if lettuce == puzzle.answer[i] {
      diary.entries[i].pick(lettuce)
    } else {
      diary.entries[i].cross_out(lettuce)
    }
  }

  while hint(puzzle, diary) is some(:step(step)) {
    for lettuce in step.ruled_out { diary.entries[step.day - 1].cross_out(lettuce) }
  }

  expect is_solved(puzzle, diary)
  expect puzzle.sightings.all(sighting => standing(sighting, diary) == :agrees)
}

test "hints finish a puzzle from any marks, right or wrong" (
  number: u8,
  marks: List<(u8, Lettuce, Bool)>,
) {
  puzzle = PuzzleId.garden(:stroll, Int(number) + 1).puzzle()
  var diary = Diary.blank(5)
  for (at, lettuce, is_pick) in marks {
    edit entry = diary.entries[Int(at) % 5]
    if is_pick { entry.toggle_pick(lettuce) } else { entry.toggle_cross(lettuce) }
  }

  for _ in 0..4 * 5 { diary = followed(diary, hint(puzzle, diary) else break) }
  expect diary.trail() == puzzle.answer
}

test "a full diary with one wrong day clashes with some sighting, and the hint names that day" {
  puzzle = PuzzleId.garden(:fortnight, 1).puzzle()
  (day, lettuce) = (each(1..=14), each(Lettuce.all))
  if puzzle.answer[day - 1] == lettuce { return }

  var diary = picking(puzzle.answer)
  diary.entries[day - 1].pick(lettuce)
  expect not is_solved(puzzle, diary)
  expect puzzle.sightings.any(sighting => standing(sighting, diary) == :clashes)
  expect hint(puzzle, diary) == :mistake(day)
}

test "the first hint is about a sighting's largest quarters" {
  step = Step { sighting: 0, day: 3, ruled_out: [:iceberg, :butterhead] }
  expect hint(PuzzleId.lesson(:stripes).puzzle(), Diary.blank(3)) == :step(step)
}

test "a band that cuts the snail's square is judged by the snail's exact place, once that's known" {
  band = between(2, 1, :sum, 0, 2)
  expect standing(band, Diary.blank(2)) == :open
  expect standing(band, Diary { entries: [Entry {}, Entry { picked: :romaine }] }) == :open
  expect standing(band, picking([:lollo, :romaine])) == :agrees
  expect standing(band, picking([:iceberg, :romaine])) == :clashes
}

test "a band has its tick as soon as no lettuce that's left could take the snail out of it" {
  band = between(2, 1, :sum, 0, 2)
  expect standing(band, Diary { entries: [Entry {}, Entry { picked: :lollo }] }) == :agrees

  // In Romaine's quarter, only Iceberg on day 1 takes the snail over the edge.
  for (crossed, expected) in [(Lettuce.iceberg, Standing.agrees), (Lettuce.lollo, Standing.open)] {
    diary = Diary { entries: [Entry { crossed: [crossed] }, Entry { picked: :romaine }] }
    expect standing(band, diary) == expected
  }
}

test "no sighting has a tick while an earlier day has no lettuce left" {
  stripe = between(2, 1, :eastward, 0, 1)
  var diary = Diary { entries: [Entry {}, Entry { picked: :lollo }] }
  expect standing(stripe, diary) == :agrees
  for lettuce in Lettuce.all { diary.entries[0].cross_out(lettuce) }
  expect standing(stripe, diary) == :open
}
