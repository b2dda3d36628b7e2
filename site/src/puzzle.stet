// A puzzle, and the rules that every puzzle keeps, whoever set it.
import ./deduce { Options, deduce, is_filled, is_stuck }
import ./garden { Day, Lettuce, max_days }
import ./sighting { Sighting, fits, lights_the_snail }

pub const most_sightings = 12

pub type Puzzle { pub readonly answer: List<Lettuce>, pub readonly sightings: List<Sighting> }
  claim 1 <= @answer.size <= max_days
  // There's a sighting to show first, and a witness to name for each.
  claim 1 <= @sightings.size <= most_sightings
  // Every witness tells the truth.
  claim every sighting in @sightings { fits(sighting, @answer) }
  // No other trail fits all that they say, so every day has a single answer.
  claim every trail: List<Lettuce> {
    if trail.size == @answer.size and every sighting in @sightings { fits(sighting, trail) } {
      trail == @answer
    }
  }
  // Nobody has to guess. Deductions only run out when no wrong lettuce is left.
  claim every left: Options {
    if left.size == @answer.size and is_stuck(@sightings, left) {
      every i in 0..left.size {
        every lettuce: Lettuce {
          if left[i].has(lettuce) { lettuce == @answer[i] }
        }
      }
    }
  }
  // On most days nobody saw the snail, so those have to be deduced from later ones.
  claim 2 * unseen_days(@sightings, @answer.size) > @answer.size

// How many of the days have no sighting of their own.
pub fn unseen_days(sightings: [Sighting], days: Day) -> Int {
  claim result
    == range_list(1, days + 1).count(day => every sighting in sightings { sighting.day != day })

  var count = 0
  for day in 1..=days {
    if sightings.all(sighting => sighting.day != day) { count += 1 }
  }

  count
}

// Returns none unless the sightings are few, true and well spaced, and settle every day by
// deduction.
pub fn Puzzle.checked(answer: [Lettuce], sightings: [Sighting]) -> Puzzle? {
  claim if result is some(puzzle) { puzzle.answer == answer and puzzle.sightings == sightings }

  days = try Day.of(answer.size)
  if not (1 <= sightings.size <= most_sightings) { return none }
  if 2 * unseen_days(sightings, days) <= days { return none }
  if not sightings.all(sighting => sighting.is_true_of(answer)) { return none }
  if not deduce(sightings, days).all(open => open.size == 1) { return none }
  Puzzle { answer, sightings }
}

pub fn Puzzle.days(self) -> Day { @answer.size }

// If no sighting spoke of a day, a player could be stuck with that day still open.
pub proof fn every_day_is_spoken_of(puzzle: Puzzle, day: Day) {
  require 1 <= day <= puzzle.answer.size
  claim any sighting in puzzle.sightings { sighting.first_day() <= day <= sighting.day }

  if every sighting in puzzle.sightings { day < sighting.first_day() or sighting.day < day } {
    spec left: Options = puzzle.answer
      .map(lettuce => List.filled(1, lettuce))
      .with_item_at(day - 1, [:romaine, :lollo])
    prove every sighting in puzzle.sightings { is_filled(sighting, left, puzzle.answer) } by {
      lights_the_snail(sighting, puzzle.answer)
    }

    // That's stuck with two lettuces on a day, which a Puzzle rules out.
    prove is_stuck(puzzle.sightings, left)
  }
}
