// The list of puzzles on the first screen.
import icons { Icon }
import widgets/dialog
import widgets/toasts
import ./book { book_address }
import ./calendar { today }
import ./catalog { Lesson, PuzzleId }
import ./daily { garden_on }
import ./progress
import ./setter { Level }
import ./state_label { StateIcon, state_words }

table blurb(level: Level) -> Str {
  :stroll    => "Stripes and beds"
  :week      => "Adds diagonal bands"
  :ramble    => "Quarters four deep"
  :fortnight => "A long chain of clues"
}

pub view Shelf() {
  live next_lesson = Lesson.all.first_where(lesson => not progress.is_solved(lesson))

  <Today/>
  <CarryOn/>
  <h2>"Learn to track it"</h2>
  <nav class="lessons" aria-label="Lessons">
    for lesson in Lesson.all {
      id = PuzzleId.lesson(lesson)
      <a href={id.address()} class.next={@next_lesson == lesson}>
        <span class="token" class.done={progress.is_solved(lesson)}>
          if progress.is_solved(lesson) {
            <Icon name={icons.check}/><span class="sr-only">"Solved:"</span>
          } else {
            "{Int(lesson) + 1}"
          }
        </span>
        <b>{lesson.title}</b>
      </a>
    }
  </nav>
  <h2>"Then pick a garden"</h2>
  <nav class="levels" aria-label="Gardens">
    for level in Level.all { <LevelCard level={level}/> }
  </nav>
  <h2>"Or leaf through a book"</h2>
  <nav class="books" aria-label="Books">
    for level in Level.all {
      <a href={book_address(level)}><Icon name={icons.book_open}/><b>"{level.title} book"</b></a>
    }
  </nav>
}

view Today() {
  var date = today()
  live garden = garden_on(@date)
  live state = progress.state_of(@garden.level, @garden.number)

  // It looks on each minute, since one long sleep would miss midnight if the device slept too, or
  // changed its zone.
  task follow_calendar {
    loop {
      await sleep(1m - Duration.from_ms(Clock.now().ms().floor_mod(1m.ms())))
      @date = today()
    }
  }

  <h2>"Today’s garden"</h2>
  <div class="today">
    <a id="todays-garden" href={@garden.id().address()}>
      <span class="token days">"{@garden.level.days()}" <small>"days"</small></span>
      <span class="state">
        <b>{@garden.id().title()}</b>
        <small><StateIcon state={@state}/>{state_words(@state, @garden.level)}</small>
      </span>
    </a>
    <p class="run">
      <b>"Run: {progress.run_on(@date).with_noun("day", "days")}"</b>
      <small>"Solve each on its own day."</small>
    </p>
  </div>
}

view CarryOn() {
  live begun = progress.carry_on()

  action ask_to_forget(id: PuzzleId) {
    skip if running

    is_sure = await dialog.confirm(
      "Forget {id.title()}?",
      detail: if progress.star_of(id) == :lost {
        "Its diary will be wiped, and its star stays lost."
      } else {
        "Its diary will be wiped."
      },
      accept: "Forget",
      is_destructive: true,
    )

    // Another tab may have moved the garden meanwhile, or taken it off the list.
    position = @begun.find_where(garden => garden.id() == id) else 0
    if is_sure and not progress.forget(id) {
      toasts.show("{id.title()} has been solved in another tab, so it was kept.")
    }

    if not @begun.any(garden => garden.id() == id) { focus_near(position) }
  }

  fn focus_near(position: Size) {
    nearest = @begun.get(min(position, @begun.size - 1)) else return Window.focus("todays-garden")
    Window.focus("forget-{nearest.id().slug()}")
  }

  if not @begun.is_empty() {
    <h2>"Carry on"</h2>
    <nav class="carry-on" aria-label="Carry on">
      for garden in @begun key garden.id().slug() {
        id = garden.id()
        <div>
          <a href={id.address()}>
            <span class="state">
              <b>{id.title()}</b>
              <small>"{garden.settled_days} of {garden.level.days()}"</small>
            </span>
          </a>
          <button
            id="forget-{id.slug()}"
            class="small"
            aria-label="Forget {id.title()}"
            on.click={ask_to_forget(id)}
          >
            "Forget"
          </button>
        </div>
      }
    </nav>
  }
}

// It offers the level's lowest number that hasn't been solved, or its first if they all have.
view LevelCard(level: Level) {
  live states = progress.states_of(level)
  live id = PuzzleId.garden(level, (@states.find_where(state => not state.is_solved()) else 0) + 1)
  live solved = @states.count(state => state.is_solved())

  <a href={@id.address()}>
    <span class="token days">"{level.days()}" <small>"days"</small></span>
    <span class="words">
      <b>{@id.title()}</b>
      <small>
        if @solved > 0 { "{@solved} solved" } else { {blurb(level)} }
      </small>
    </span>
  </a>
}
