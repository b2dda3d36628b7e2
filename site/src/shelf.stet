// The list of puzzles on the first screen.
import icons { Icon }
import ./catalog { Lesson, PuzzleId }
import ./progress
import ./setter { Level }

table blurb(level: Level) -> Str {
  :stroll    => "Stripes and beds"
  :week      => "Adds diagonal bands"
  :ramble    => "Quarters four deep"
  :fortnight => "A long chain of clues"
}

pub view Shelf() {
  live next_lesson = Lesson.all.first_where(lesson => not progress.is_solved(:lesson(lesson)))

  <h2>"Learn to track it"</h2>
  <nav class="lessons" aria-label="Lessons">
    for lesson in Lesson.all {
      id = PuzzleId.lesson(lesson)
      <a href="?puzzle={id.slug()}" class.next={@next_lesson == lesson}>
        <span class="token" class.done={progress.is_solved(id)}>
          if progress.is_solved(id) {
            <Icon name={icons.check}/><span class="sr-only">"Solved:"</span>
          } else {
            "{Int(lesson) + 1}"
          }
        </span>
        <b>{lesson.title}</b>
      </a>
    }
  </nav>
  <h2>"Then pick a garden"</h2>
  <nav class="levels" aria-label="Gardens">
    for level in Level.all {
      id = progress.first_unsolved(level)
      solved = progress.solved_count(level)
      <a href="?puzzle={id.slug()}">
        <span class="token days">"{level.days()}" <small>"days"</small></span>
        <span class="words">
          <b>{id.title()}</b>
          <small>
            if solved > 0 { "{solved} solved" } else { {blurb(level)} }
          </small>
        </span>
      </a>
    }
  </nav>
}
