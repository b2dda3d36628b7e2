// Sets puzzles. It starts with sightings that give the trail away, and keeps swapping them for ones
// that lean harder on each other, for as long as every day can still be deduced.
import random { Rng }
import ./deduce { all_open, deduce }
import ./garden { Day, Lettuce }
import ./puzzle { Puzzle }
import ./sighting { Measure, Shape, Sighting }
import ./witness { any_sighting, needs_its_depth, strip_around }

// `gaps` are the numbers of days from one sighted day to the next, in any order. `deepest` is the
// most days that a sighting speaks of, and `swaps` is how many swaps the setter tries.
pub table Level | title: Str  | gaps: List<Int>    | deepest: Day | shapes: List<Shape>    | swaps: Int {
  stroll        | "Stroll"    | [2, 3]             | 3            | [:stripe, :bed]        | 60
  week          | "Week"      | [2, 2, 3]          | 3            | [:stripe, :bed, :band] | 100
  ramble        | "Ramble"    | [2, 2, 3, 3]       | 4            | [:stripe, :bed, :band] | 400
  fortnight     | "Fortnight" | [2, 2, 2, 2, 3, 3] | 4            | [:stripe, :bed, :band] | 1000
}

pub fn Level.days(self) -> Day {
  claim never panics
  claim terminates

  @gaps.sum()
}

// The same level and number always give the same puzzle.
pub fn set_puzzle(level: Level, number: Int) -> Puzzle {
  var rng = random.stream(number, level.days())
  var answer = List<Lettuce>()
  for _ in 0..level.days() { answer.push(Lettuce.all[rng.below(4)]) }

  var sightings = giveaways(edit rng, level, answer)
  var best = intrigue(sightings, level.days())
  for _ in 0..level.swaps {
    swapped = with_swap(edit rng, level, answer, sightings)
    score = intrigue(swapped, level.days())
    if score >= best and settles(swapped, level.days()) {
      sightings = without_spares(swapped, level.days())
      best = intrigue(sightings, level.days())
    }
  }

  sightings.sort_by(sighting => sighting.day)
  Puzzle.checked(answer, sightings)
    else panic("the setter only keeps sightings that settle the trail")
}

// Two narrow stripes on each sighted day, which between them spell out every day since the last.
fn giveaways(edit rng: Rng, level: Level, answer: [Lettuce]) -> List<Sighting> {
  var gaps = copy level.gaps
  rng.shuffle(edit gaps)

  var sightings = List<Sighting>(), day = 0
  for gap in gaps {
    day += gap
    for measure in [Measure.eastward, Measure.northward] {
      strips = [strip_around(answer, day, gap, measure, 1, 0)]
      sightings.push(Sighting(day, gap, strips))
    }
  }

  sightings
}

// Drops one or both of a day's sightings, and makes up others until that day has two again.
fn with_swap(
  edit rng: Rng,
  level: Level,
  answer: [Lettuce],
  take sightings: List<Sighting>,
) -> List<Sighting> {
  day = sightings.swap_remove(rng.below(sightings.size)).day
  if rng.chance(0.3) { sightings.retain(other => other.day != day) }

  while sightings.count(other => other.day == day) < 2 {
    depth = rng.between(2, min(day, level.deepest))
    shape = level.shapes[rng.below(level.shapes.size)]
    sighting = any_sighting(edit rng, answer, day, depth, shape)
    if needs_its_depth(sighting) { sightings.push(sighting) }
  }

  sightings
}

fn settles(sightings: [Sighting], days: Day) -> Bool {
  deduce(sightings, days).all(open => open.size == 1)
}

// Leaves out each sighting that the solver can do without.
fn without_spares(take sightings: List<Sighting>, days: Day) -> List<Sighting> {
  for i in reverse 0..sightings.size {
    spare = sightings.remove(i)
    if not settles(sightings, days) { sightings.insert(i, spare) }
  }

  sightings
}

// A puzzle is more intriguing the more it leaves open when each sighting is read by itself, and the
// more shapes it has.
fn intrigue(sightings: [Sighting], days: Day) -> Int {
  var left_open = all_open(days)
  for sighting in sightings {
    for i, open in deduce([sighting], days) { left_open[i].retain(it => open.has(it)) }
  }

  shapes = Shape.all.count(shape => sightings.any(it => it.shape() == shape))
  left_open.sum(open => open.size) + 2 * shapes
}
