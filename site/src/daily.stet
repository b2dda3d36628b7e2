// Each date has a garden, and dates on which that was solved make a run.
import time { Date }
import ./catalog { Number, PuzzleId, gardens_per_level }
import ./setter { Level }

// It has the last number.
const first_date = Date { year: 2027, month: 1, day: 1 }

// From Monday to Sunday.
const levels: List<Level> = [:stroll, :stroll, :week, :week, :ramble, :ramble, :fortnight]

pub data DailyGarden { level: Level, number: Number }

pub fn DailyGarden.id(self) -> PuzzleId { :garden(@level, @number) }

pub fn garden_on(date: Date) -> DailyGarden {
  DailyGarden { level: level_on(date), number: number_on(date) }
}

pub fn level_on(date: Date) -> Level {
  claim (result == :stroll) == (date.weekday() <= 2)
  claim (result == :week) == (3 <= date.weekday() <= 4)
  claim (result == :ramble) == (5 <= date.weekday() <= 6)

  levels[date.weekday() - 1]
}

pub fn number_on(date: Date) -> Number {
  claim if date == (Date { year: 2027, month: 1, day: 1 }) { result == 999 }

  gardens_per_level - (date.day_number() - first_date.day_number()).floor_mod(gardens_per_level)
}

pub proof fn the_number_falls_by_one_each_day(date: Date, next: Date) {
  require next.day_number() == date.day_number() + 1
  claim number_on(next) == if number_on(date) == 1 { 999 } else { number_on(date) - 1 }
}

// How many dates in a row count, ending today, or yesterday if today doesn't count yet. Each is
// given by its day number.
pub fn run_of(counted: Set<Int>, today: Int) -> Int {
  spec end = if counted.has(today) { today } else { today - 1 }
  claim result >= 0 and not counted.has(end - result)
  claim every date in end - result + 1..=end { counted.has(date) }

  last = if counted.has(today) { today } else { today - 1 }
  var run = 0
  while counted.has(last - run) { run += 1 }
  run
}
