import ./catalog { Number }
import ./diary { Diary, Entry }
import ./notebook { Notebook }
import ./states { State, carry_on, state_of }

type Index = Int where 0 <= it <= 1

// Two tabs play two gardens, and each only hears of the other's work when it next saves or reloads.
type Step =
  | fill_in(tab: Index, garden: Index)
  | cross(tab: Index, garden: Index)
  | start_over(tab: Index, garden: Index)
  | hint(garden: Index)
  | forget(garden: Index)
  | reload(tab: Index)
  | midnight

// What has happened in a garden, as a player would tell it.
data Story {
  is_hinted: Bool = false,
  is_old: Bool = false,
  is_solved: Bool = false,
  has_star: Bool = false,
}

// These are the gardens of 1 and 2 March 2027.
const numbers: List<Number> = [940, 939]

test "stars, states, dates and Carry on agree with the story of two tabs" (
  has_old_diary: Bool,
  steps: List<Step>,
) {
  // The notebook takes any puzzle of five days for a stroll, and a lesson is quick to set.
  puzzle = PuzzleId.lesson(:overlap).puzzle()
  (blank, full) = (Diary.blank(5), Diary { entries: puzzle.answer.map(it => Entry { picked: it }) })
  ids = numbers.map(number => PuzzleId.garden(:stroll, number))
  march_1 = Date { year: 2027, month: 3, day: 1 }

  var notebook = Notebook(), ledger = Ledger(), day = 0
  if has_old_diary { notebook.open(ids[0], 5) }
  var seen = [notebook, notebook]
  var stories = [Story { is_old: has_old_diary }, Story {}]
  var counted = Set<Int>(), latest_first = List<Int>()

  for step in steps {
    match step {
      :midnight => day += 1
      :reload(tab) => seen[tab] = notebook
      :hint(garden) => {
        ledger.note_hint(ids[garden])
        notebook.open(ids[garden], 5)
        stories[garden].is_hinted = true
      }
      :forget(garden) => {
        (id, other) = (ids[garden], ids[1 - garden])
        (before, beside) = (notebook.diary_of(id, 5), notebook.diary_of(other, 5))
        is_solved = stories[garden].is_solved
        expect notebook.forget(id) == not is_solved
        expect notebook.diary_of(id, 5) == if is_solved { before } else { blank }
        expect notebook.diary_of(other, 5) == beside
      }
      :fill_in(tab, garden) | :cross(tab, garden) | :start_over(tab, garden) => {
        (id, today) = (ids[garden], march_1.plus_days(day) else panic("too late"))
        (saw, before) = (seen[tab].diary_of(id, 5), notebook.diary_of(id, 5))
        var edited = copy saw
        match step {
          :fill_in(_, _) => edited = copy full
          :cross(_, _) => edited.entries[0].toggle_cross(:lollo)
          else => edited = copy blank
        }

        ledger.note_write(id, notebook.write(id, puzzle, saw, edited), today)
        seen[tab] = notebook

        after = notebook.diary_of(id, 5)
        if after != before {
          latest_first = [garden] + latest_first.filter(it => it != garden)
        }

        if after.trail() == puzzle.answer and before.trail() != puzzle.answer {
          edit story = stories[garden]
          if not (story.is_solved or story.is_hinted or story.is_old) { story.has_star = true }
          story.is_solved = true
          if day == garden { counted.add(today.day_number()) }
        }
      }
    }

    states = List.filled_by(2, i => state_of(notebook, ledger, :stroll, numbers[i]))
    for i, story in stories {
      diary = notebook.diary_of(ids[i], 5)
      expected: State = if story.has_star {
        :starred
      } else if story.is_solved {
        :solved
      } else if diary != blank {
        :begun(diary.settled_days())
      } else {
        :new
      }

      expect states[i] == expected
      expect (ledger.star_of(ids[i], notebook.past_of(ids[i])) == :to_win)
        == not (story.is_solved or story.is_hinted or story.is_old)
    }

    expect ledger.dates == counted
  }

  begun =
    latest_first.filter(i => not stories[i].is_solved and notebook.diary_of(ids[i], 5) != blank)
  expect carry_on(notebook, ledger).map(it => it.number) == begun.map(i => numbers[i])
}
