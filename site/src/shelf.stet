// The first screen's links to the lessons, to a garden of each level, and to the books.
import icons { Icon }
import ./book { book_address }
import ./card { Card, DaysToken, Token }
import ./catalog { Lesson, PuzzleId }
import ./progress
import ./setter { Level }

table blurb(level: Level) -> Str {
  :stroll    => "Stripes and beds"
  :week      => "Adds diagonal bands"
  :ramble    => "Quarters four deep"
  :fortnight => "A long chain of clues"
}

pub view Shelf() {
  live next_lesson = Lesson.all.first_where(lesson => not progress.is_solved(lesson))

  <h2>"Learn to track it"</h2>
  <nav class="lessons" aria-label="Lessons">
    for lesson in Lesson.all {
      id = PuzzleId.lesson(lesson)
      <Card href={id.address()} class.next={@next_lesson == lesson}>
        <Token class.done={progress.is_solved(lesson)}>
          if progress.is_solved(lesson) {
            <Icon name={icons.check}/><span class="sr-only">"Solved:"</span>
          } else {
            "{Int(lesson) + 1}"
          }
        </Token>
        <b>{lesson.title}</b>
      </Card>
    }
  </nav>
  <h2>"Then pick a garden"</h2>
  <nav class="levels" aria-label="Gardens">
    for level in Level.all { <LevelCard level={level}/> }
  </nav>
  <h2>"Or leaf through a book"</h2>
  <nav class="books" aria-label="Books">
    for level in Level.all {
      <Card href={book_address(level)}>
        <Icon name={icons.book_open}/><b>"{level.title} book"</b>
      </Card>
    }
  </nav>
}

// It offers the level's lowest number that hasn't been solved, or its first if they all have.
view LevelCard(level: Level) {
  live states = progress.states_of(level)
  live id = PuzzleId.garden(level, (@states.find_where(state => not state.is_solved()) else 0) + 1)
  live solved = @states.count(state => state.is_solved())

  <Card href={@id.address()}>
    <DaysToken level={level}/>
    <span class="words">
      <b>{@id.title()}</b>
      <small>
        if @solved > 0 { "{@solved} solved" } else { {blurb(level)} }
      </small>
    </span>
  </Card>
}
