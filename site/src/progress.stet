// What the browser remembers: each puzzle's diary, and which puzzles have been solved.
import storage
import ./catalog { PuzzleId, gardens_per_level }
import ./diary { Diary }
import ./garden { Day }
import ./notebook { Notebook }
import ./puzzle { Puzzle }
import ./setter { Level }

live saved = storage.slot("halfway-to-the-lettuce", Notebook())

// A save has set aside text that it couldn't read.
var has_set_aside = false

pub live is_unreadable = @has_set_aside or @saved.is_unreadable

// A tab that's behind may not have heard of the damage, and its save would hide it.
fn check_for_damage() {
  @saved.read_again()
  @has_set_aside = @is_unreadable
}

pub fn diary_of(id: PuzzleId, days: Day) -> Diary { @saved.value.diary_of(id, days) }

pub fn is_passed_over(id: PuzzleId, days: Day) -> Bool {
  @saved.value.diaries.get(id.slug()) is some(diary) and diary.entries.size != days
}

// `edited` is what this tab has made of the diary that it `saw`.
pub fn save(id: PuzzleId, puzzle: Puzzle, saw: Diary, edited: Diary) {
  check_for_damage()
  @saved.change(it => it.write(id, puzzle, saw, edited))
}

pub fn is_solved(id: PuzzleId) -> Bool { @saved.value.solved.has(id.slug()) }

pub fn solved_count(level: Level) -> Int {
  @saved.value.solved.count(
    slug => PuzzleId.parse(slug) is some(:garden(its_level, _)) and its_level == level
  )
}

// The level's lowest number that hasn't been solved, or its first if they all have.
pub fn first_unsolved(level: Level) -> PuzzleId {
  for number in 1..=gardens_per_level {
    if not is_solved(:garden(level, number)) { return :garden(level, number) }
  }

  :garden(level, 1)
}
