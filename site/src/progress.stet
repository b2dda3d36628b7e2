// What the browser remembers: each puzzle's diary, and which puzzles have been solved.
import json { Json }
import storage
import ./catalog { PuzzleId, gardens_per_level }
import ./diary { Diary }
import ./garden { Day }
import ./setter { Level }

// Both go by a puzzle's slug. A puzzle stays solved even if its diary is rubbed out.
data Progress { diaries: Map<Text, Diary> = Map(), solved: Set<Text> = Set() }
Progress is Json

live saved = storage.slot("halfway-to-the-lettuce", Progress {})

// A saved diary with the wrong number of days can't be this puzzle's, so it's passed over.
pub fn diary_of(id: PuzzleId, days: Day) -> Diary {
  if @saved.value.diaries.get(id.slug()) is some(diary) and diary.entries.size == days {
    return diary
  }

  Diary.blank(days)
}

pub fn save(id: PuzzleId, diary: Diary, is_solved: Bool) {
  @saved.change(it => {
    it.diaries[id.slug()] = diary
    if is_solved { it.solved.add(id.slug()) }
  })
}

pub fn is_solved(id: PuzzleId) -> Bool { @saved.value.solved.has(id.slug()) }

pub fn solved_count(level: Level) -> Int {
  @saved.value.solved.count(
    slug => PuzzleId.parse(slug) is some(:garden(its_level, _)) and its_level == level
  )
}

// The level's lowest number that hasn't been solved, or its first if they all have.
pub fn first_unsolved(level: Level) -> PuzzleId {
  for number in 1..=gardens_per_level {
    if not is_solved(:garden(level, number)) { return :garden(level, number) }
  }

  :garden(level, 1)
}
