// Which state each garden is in. None of this sets a puzzle, so it's quick for a whole level.
import ./catalog { Number, PuzzleId, a_slug_names_its_puzzle, gardens_per_level }
import ./ledger { Ledger }
import ./notebook { Notebook }
import ./setter { Level }

pub type State = starred | solved | begun(settled_days: Int) | new

pub fn State.is_solved(self) -> Bool {
  claim result == (self == :starred or self == :solved)

  self is :starred | :solved
}

pub fn state_of(notebook: Notebook, ledger: Ledger, level: Level, number: Number) -> State {
  spec slug = PuzzleId.garden(level, number).slug()
  spec entries = notebook.diary_of(:garden(level, number), level.days()).entries
  claim (result == :starred) == (ledger.stars.get(slug) == :won)
  claim result.is_solved() == (result == :starred or notebook.solved.has(slug))
  claim (result is :begun(_))
    == (not result.is_solved()
      and any entry in entries { entry.picked is not none or not entry.crossed.is_empty() })
  claim if result is :begun(days) { days == entries.count(entry => entry.settled() is not none) }
  claim never panics
  claim terminates

  id = PuzzleId.garden(level, number)
  past = notebook.past_of(id)
  if ledger.star_of(id, past) == :won { return :starred }
  match past {
    :solved => :solved
    :unplayed => :new
    :played => {
      diary = notebook.diary_of(id, level.days())
      if diary.has_a_mark() { :begun(diary.settled_days()) } else { :new }
    }
  }
}

spec fn forgotten(notebook: Notebook, id: PuzzleId) -> Notebook {
  var after = copy notebook
  _ = after.forget(id)
  after
}

pub proof fn a_forgotten_garden_is_new(notebook: Notebook, ledger: Ledger, garden: Begun) {
  require is_begun(garden, notebook, ledger)
  claim state_of(forgotten(notebook, garden.id()), ledger, garden.level, garden.number) == :new
}

// Nobody gets round a hint by forgetting, and nobody loses a star that's won or still to win.
pub proof fn forgetting_changes_no_star(
  notebook: Notebook,
  ledger: Ledger,
  id: PuzzleId,
  any_id: PuzzleId,
) {
  claim ledger.star_of(any_id, forgotten(notebook, id).past_of(any_id))
    == ledger.star_of(any_id, notebook.past_of(any_id))
}

pub proof fn forgetting_changes_no_other_garden(
  notebook: Notebook,
  ledger: Ledger,
  id: PuzzleId,
  level: Level,
  number: Number,
) {
  spec other = PuzzleId.garden(level, number)

  require other != id

  spec after = forgotten(notebook, id)
  claim after.diaries.get(other.slug()) == notebook.diaries.get(other.slug())
  claim state_of(after, ledger, level, number) == state_of(notebook, ledger, level, number)

  a_slug_names_its_puzzle(id)
  a_slug_names_its_puzzle(other)
}

// The states of a level's gardens, from no. 1.
pub fn states_of(notebook: Notebook, ledger: Ledger, level: Level) -> List<State> {
  claim result.size == gardens_per_level
  claim every i, state in result { state == state_of(notebook, ledger, level, i + 1) }

  List.filled_by(gardens_per_level, i => state_of(notebook, ledger, level, i + 1))
}

// The next number that has never been solved, going round to 1 after the last.
pub fn next_unsolved(states: [State], after: Number) -> Number? {
  require states.size == gardens_per_level
  claim (result is none) == every state in states { state.is_solved() }
  claim if result is some(next) { not states[next - 1].is_solved() }

  // It skips nothing but solved gardens.
  claim if result is some(next) {
    every i, state in states {
      is_skipped = if after < next { after < i + 1 < next } else { after < i + 1 or i + 1 < next }
      state.is_solved() or not is_skipped
    }
  }

  if states[after..].find_where(state => not state.is_solved()) is some(i) { return after + i + 1 }
  (try states.find_where(state => not state.is_solved())) + 1
}

pub data Counts { starred: Int, solved: Int, begun: Int, new: Int }

pub fn counts_of(states: [State]) -> Counts {
  claim result.starred == states.count(state => state == :starred)
  claim result.solved == states.count(state => state == :solved)
  claim result.begun == states.count(state => state is :begun(_))
  claim result.new == states.count(state => state == :new)

  // Each garden is counted once.
  claim result.starred + result.solved + result.begun + result.new == states.size

  var counts = Counts { starred: 0, solved: 0, begun: 0, new: 0 }
  for state in states {
    match state {
      :starred => counts.starred += 1
      :solved => counts.solved += 1
      :begun(_) => counts.begun += 1
      :new => counts.new += 1
    }
  }

  counts
}

const most_listed = 5

pub data Begun { level: Level, number: Number, settled_days: Int }

pub fn Begun.id(self) -> PuzzleId { :garden(@level, @number) }

spec fn is_begun(garden: Begun, notebook: Notebook, ledger: Ledger) -> Bool {
  state_of(notebook, ledger, garden.level, garden.number) == :begun(garden.settled_days)
}

// It was changed later. Gardens with no change on record go by level, and then by number.
spec fn comes_before(one: Begun, other: Begun, ledger: Ledger) -> Bool {
  (turn, other_turn) = (ledger.turn_of(one.id()), ledger.turn_of(other.id()))
  if turn != other_turn { return turn > other_turn }
  if one.level != other.level {
    Int(one.level) < Int(other.level)
  } else {
    one.number < other.number
  }
}

fn all_begun(notebook: Notebook, ledger: Ledger) -> List<Begun> {
  claim every garden: Begun { result.has(garden) == is_begun(garden, notebook, ledger) }
  claim result.all_distinct(garden => garden)

  var begun = List<Begun>()
  for rank, level in Level.all {
    invariant begun.all_distinct(garden => garden)
    invariant every garden: Begun {
      begun.has(garden) == (Int(garden.level) < rank and is_begun(garden, notebook, ledger))
    }

    for i, state in states_of(notebook, ledger, level) {
      invariant every garden: Begun {
        is_passed = Int(garden.level) < rank or (garden.level == level and garden.number <= i)
        begun.has(garden) == (is_passed and is_begun(garden, notebook, ledger))
      }

      if state is :begun(settled_days) { begun.push(Begun { level, number: i + 1, settled_days }) }
    }
  }

  begun
}

// The begun gardens that the first screen lists.
pub fn carry_on(notebook: Notebook, ledger: Ledger) -> List<Begun> {
  claim result.size <= 5
  claim every garden in result { is_begun(garden, notebook, ledger) }
  claim every i in 1..result.size { comes_before(result[i - 1], result[i], ledger) }

  // A begun garden is only left out for five that come before it.
  claim every garden: Begun {
    if is_begun(garden, notebook, ledger) and not result.has(garden) {
      result.size == 5 and comes_before(result[4], garden, ledger)
    }
  }

  var begun = all_begun(notebook, ledger)
  begun.sort_by(garden => (-ledger.turn_of(garden.id()), Int(garden.level), garden.number))
  begun.truncate(most_listed)
  begun
}
