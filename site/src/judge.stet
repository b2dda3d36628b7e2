// What the page may tell a player about their diary: that it's solved, that it clashes with a
// sighting, or where to look next.
import ./certainty { a_sure_sighting_has_a_filled_square, holds_every_trail, is_sure }
import ./deduce { allows, has_filled_square, has_no_news, has_room, is_filled, is_stuck, ruled_out }
import ./diary { Diary, Entry }
import ./garden { Day, Lettuce, later_days_leave_no_trace }
import ./puzzle { Puzzle, every_day_is_spoken_of }
import ./sighting { Sighting, fits }

pub type Standing = open | agrees | clashes

// A sighting, by its place in the puzzle's list, rules out these lettuces on a day.
pub data Step { sighting: Size, day: Day, ruled_out: List<Lettuce> }

pub type Hint = mistake(Day) | step(Step)

fn Hint.day(self) -> Day {
  match self {
    :mistake(day) => day
    :step(step) => step.day
  }
}

// The diary has ruled out no day's true lettuce.
pub spec fn is_faultless(diary: Diary, answer: [Lettuce]) -> Bool {
  diary.entries.size == answer.size
    and every i in 0..answer.size { diary.entries[i].allows(answer[i]) }
}

// The diary has left each day its true lettuce, and no other.
pub spec fn is_finished(diary: Diary, answer: [Lettuce]) -> Bool {
  diary.entries.size == answer.size
    and every i in 0..answer.size { diary.entries[i].leaves_only(answer[i]) }
}

pub fn is_solved(puzzle: Puzzle, diary: Diary) -> Bool {
  require diary.entries.size == puzzle.answer.size
  claim result == is_finished(diary, puzzle.answer)

  diary.trail() == puzzle.answer
}

// Each day from `first` to `last` has just one lettuce left.
spec fn has_settled(diary: Diary, first: Int, last: Int) -> Bool {
  every i in first - 1..last { diary.entries[i].settled() is not none }
}

// This goes by the sighting and the diary alone, so it gives nothing of the answer away.
pub fn standing(sighting: Sighting, diary: Diary) -> Standing {
  require sighting.day <= diary.entries.size

  // A player who has made no mistake is never told of one.
  claim every answer: List<Lettuce> {
    if fits(sighting, answer) and is_faultless(diary, answer) { result != :clashes }
  }

  // Once the diary has every day up to the sighting's, the snail's exact place decides.
  claim every trail: List<Lettuce> {
    if sighting.day <= trail.size
        and every i in 0..sighting.day { diary.entries[i].leaves_only(trail[i]) } {
      result == if fits(sighting, trail) { :agrees } else { :clashes }
    }
  }

  // Until then, a red mark goes by the lens. A tick means that its days are settled, and that
  // nothing which the diary allows on the days before can take the snail out of it.
  spec is_any_filled = any trail: List<Lettuce> { is_filled(sighting, diary.options(), trail) }
  claim if not has_settled(diary, 1, sighting.day) {
    (result == :clashes) == not is_any_filled
      and (result == :agrees)
        == (has_settled(diary, sighting.first_day(), sighting.day)
          and is_sure(sighting, diary.options()))
  }

  // A tick never misleads: it's true of every trail that the diary still allows.
  claim every trail: List<Lettuce> {
    if result == :agrees and is_faultless(diary, trail) { fits(sighting, trail) }
  }

  trail = diary.trail()
  if trail.size >= sighting.day {
    prove every other: List<Lettuce> {
      if sighting.day <= other.size
          and every i in 0..sighting.day { diary.entries[i].allows(other[i]) } {
        fits(sighting, other) == fits(sighting, trail)
      }
    } by {
      later_days_leave_no_trace(trail, other, sighting.day)
    }

    return if sighting.is_true_of(trail) { :agrees } else { :clashes }
  }

  proof a_sure_sighting_has_a_filled_square(sighting, diary.options())
  if not has_room(sighting, diary.options()) { return :clashes }
  its_days = diary.entries[sighting.first_day() - 1..sighting.day]
  if not its_days.all(entry => entry.settled() is not none) { return :open }
  if holds_every_trail(sighting, diary.options()) { :agrees } else { :open }
}

// The card under a full diary that isn't solved says to look for a red mark, and there always is
// one.
pub proof fn a_full_wrong_diary_clashes(puzzle: Puzzle, diary: Diary) {
  require diary.entries.size == puzzle.answer.size
  require diary.settled_days() == puzzle.days() and not is_finished(diary, puzzle.answer)
  claim any sighting in puzzle.sightings { standing(sighting, diary) == :clashes }

  trail = diary.trail()
  prove trail.size == puzzle.answer.size and trail != puzzle.answer
}

// Nobody is left with a tick on every sighting, and a puzzle that isn't solved.
pub proof fn all_ticks_mean_solved(puzzle: Puzzle, diary: Diary) {
  require diary.entries.size == puzzle.answer.size
  claim is_finished(diary, puzzle.answer)
    == every sighting in puzzle.sightings { standing(sighting, diary) == :agrees }

  if every sighting in puzzle.sightings { standing(sighting, diary) == :agrees } {
    prove every i in 0..puzzle.answer.size { diary.entries[i].settled() is not none } by {
      every_day_is_spoken_of(puzzle, i + 1)
    }

    if not is_finished(diary, puzzle.answer) { a_full_wrong_diary_clashes(puzzle, diary) }
  }
}

// The step crosses out something, and just those lettuces of its day that are still open, but whose
// quarters hold none of its sighting's filled squares.
spec fn is_read_off_the_lens(step: Step, puzzle: Puzzle, diary: Diary) -> Bool {
  if step.sighting >= puzzle.sightings.size { return false }
  sighting = puzzle.sightings[step.sighting]
  sighting.first_day() <= step.day <= sighting.day
    and not step.ruled_out.is_empty()
    and every lettuce: Lettuce {
      step.ruled_out.has(lettuce)
        == (diary.entries[step.day - 1].allows(lettuce)
          and not has_filled_square(sighting, diary.options(), step.day, lettuce))
    }
}

// The step's own sighting is reason enough: no trail that fits it and the diary has those lettuces.
spec fn follows_from_its_sighting(step: Step, puzzle: Puzzle, diary: Diary) -> Bool {
  every trail: List<Lettuce> {
    if fits(puzzle.sightings[step.sighting], trail) and is_faultless(diary, trail) {
      not step.ruled_out.has(trail[step.day - 1])
    }
  }
}

// Points out the first mistake, or else the next deduction. It's none once the puzzle is solved.
pub fn hint(puzzle: Puzzle, diary: Diary) -> Hint? {
  require diary.entries.size == puzzle.answer.size
  claim never panics except ["deep recursion"]
  claim terminates

  // There's always a next hint, until the diary is finished.
  claim (result is none) == is_finished(diary, puzzle.answer)
  claim if result is some(given) { 1 <= given.day() <= puzzle.answer.size }
  claim (result is some(:mistake(_))) == not is_faultless(diary, puzzle.answer)
  claim if result is some(:mistake(day)) {
    not diary.entries[day - 1].allows(puzzle.answer[day - 1])
      and every i in 0..day - 1 { diary.entries[i].allows(puzzle.answer[i]) }
  }

  claim if result is some(:step(step)) {
    is_read_off_the_lens(step, puzzle, diary) and follows_from_its_sighting(step, puzzle, diary)
  }

  // Following a hint never crosses out the true lettuce.
  claim if result is some(:step(step)) { not step.ruled_out.has(puzzle.answer[step.day - 1]) }

  for i, entry in diary.entries {
    if not entry.allows(puzzle.answer[i]) { return :mistake(i + 1) }
  }

  :step(try easiest_step(puzzle, diary))
}

// Larger quarters are easier to see, so this tries every sighting's own day before the day before.
fn easiest_step(puzzle: Puzzle, diary: Diary) -> Step? {
  proved require is_faultless(diary, puzzle.answer)
  claim if result is none { is_stuck(puzzle.sightings, diary.options()) }
  claim if result is some(step) {
    is_read_off_the_lens(step, puzzle, diary) and follows_from_its_sighting(step, puzzle, diary)
  }

  options = diary.options()
  for days_back in 0..puzzle.days() {
    invariant every it in puzzle.sightings {
      every day in max(it.first_day(), it.day - days_back + 1)..=it.day {
        has_no_news(it, options, day)
      }
    }

    for i, sighting in puzzle.sightings {
      invariant every it in puzzle.sightings[..i] {
        days_back >= it.depth or has_no_news(it, options, it.day - days_back)
      }

      if days_back >= sighting.depth { continue }
      day = sighting.day - days_back
      wrong = ruled_out(sighting, options, day)
      if not wrong.is_empty() { return Step { sighting: i, day, ruled_out: wrong } }
    }
  }

  none
}

// Clears the day that a hint says is wrong, or crosses out the lettuces that it rules out.
pub fn followed(take diary: Diary, given: Hint) -> Diary {
  require 1 <= given.day() <= diary.entries.size
  claim never panics
  claim terminates

  spec at = given.day() - 1
  claim result.entries == (old diary).entries.with_item_at(at, result.entries[at])
  claim if given is :mistake(_) { result.entries[at] == Entry {} }
  claim if given is :step(step) and (old diary).entries[at].picked is none {
    every lettuce: Lettuce {
      result.entries[at].allows(lettuce)
        == ((old diary).entries[at].allows(lettuce) and not step.ruled_out.has(lettuce))
    }
  }

  match given {
    :mistake(day) => diary.entries[day - 1] = Entry {}
    :step(step) => for lettuce in step.ruled_out { diary.entries[step.day - 1].cross_out(lettuce) }
  }

  diary
}

// A hint for each wrong lettuce that's still open. A day with a mistake has to be cleared first.
spec fn hints_for_day(entry: Entry, truth: Lettuce) -> Int {
  claim 0 <= result <= 4

  if not entry.allows(truth) { return 4 }
  Lettuce.all.count(lettuce => entry.allows(lettuce)) - 1
}

spec fn hints_to_go(diary: Diary, answer: [Lettuce]) -> Int {
  require diary.entries.size == answer.size
  claim 0 <= result <= 4 * answer.size

  range_list(0, answer.size).sum(i => hints_for_day(diary.entries[i], answer[i]))
}

// So from any diary, right or wrong, four hints for each day are enough to finish.
pub proof fn each_hint_brings_the_end_closer(puzzle: Puzzle, diary: Diary) {
  require diary.entries.size == puzzle.answer.size
  claim if hint(puzzle, diary) is some(given) and followed(diary, given) returns after {
    hints_to_go(after, puzzle.answer) < hints_to_go(diary, puzzle.answer)
  }

  if hint(puzzle, diary) is some(given) and followed(diary, given) returns after {
    at = given.day() - 1
    (before, truth) = (diary.entries[at], puzzle.answer[at])
    if given is :step(step) {
      prove step.ruled_out.has(step.ruled_out[0])
      a_cross_saves_a_hint(before, after.entries[at], truth, step.ruled_out[0])
    }

    sum_differs_at(
      range_list(0, puzzle.answer.size),
      at,
      i => hints_for_day(after.entries[i], puzzle.answer[i]),
      i => hints_for_day(diary.entries[i], puzzle.answer[i]),
    )
  }
}

proof fn a_cross_saves_a_hint(before: Entry, after: Entry, truth: Lettuce, crossed: Lettuce) {
  require every lettuce: Lettuce {
    if after.allows(lettuce) { before.allows(lettuce) }
  }

  require after.allows(truth) and before.allows(crossed) and not after.allows(crossed)
  claim hints_for_day(after, truth) < hints_for_day(before, truth)
}
