// A level's book, which has all of its gardens, a hundred to a page.
import icons { Icon }
import router
import unicode
import extra/data_table/pagination { Pagination }
import ./catalog { Number, PuzzleId, gardens_per_level }
import ./progress
import ./setter { Level }
import ./state_label { StateIcon, state_words }
import ./states { State, counts_of }

const page_size = 100
const page_count = gardens_per_level.ceil_div(page_size)

type PageNumber = Int where 1 <= it <= page_count

// The address of the page that a garden is on.
pub fn book_address(level: Level, number: Number = 1) -> Href {
  page_address(level, number.ceil_div(page_size))
}

fn page_address(level: Level, page: Int) -> Href {
  if page == 1 { "?book={level.name}" } else { "?book={level.name}&page={page}" }
}

pub view Book(level: Level) {
  live page = PageNumber.of(router.query("page")?.to_int() else 1) else 1
  live first = (@page - 1) * page_size + 1
  live last = min(@page * page_size, gardens_per_level)
  live states = progress.states_of(level)
  live counts = counts_of(@states)

  <title>"The {level.title} book · Halfway to the Lettuce"</title>
  <main class="book">
    <header>
      <a class="button ghost" href="/" aria-label="All gardens">
        <Icon name={icons.arrow_left}/><span class="wide-only">"All gardens"</span>
      </a>
      <h1>"The {level.title} book"</h1>
    </header>
    <div class="top">
      <ul class="counts" aria-label="Gardens in each state">
        <li class="starred"><StateIcon state={:starred}/>"{@counts.starred} starred"</li>
        <li class="solved"><StateIcon state={:solved}/>"{@counts.solved} solved"</li>
        <li class="begun">"{@counts.begun} begun"</li>
        <li class="new">"{@counts.new} new"</li>
      </ul>
      <GoTo level={level}/>
    </div>
    <div class="top">
      <h2>"{@first} to {@last}"</h2>
      <Pagination
        page={@page}
        page_count={page_count}
        on.change={router.replace(page_address(level, value))}
      />
    </div>
    <nav class="numbers" aria-label="Gardens {@first} to {@last}">
      for number in @first..=@last {
        <Plot level={level} number={number} state={@states[number - 1]}/>
      }
    </nav>
  </main>
}

view GoTo(level: Level) {
  var typed = ""
  var is_refused = false

  fn go() {
    number = Number.of(unicode.trim(@typed).parse_digits(10) else 0) else {
      @is_refused = true
      return
    }

    router.push(PuzzleId.garden(level, number).address())
  }

  <form on.submit={go()}>
    <label>
      "Go to garden"
      <input
        inputmode="numeric"
        autocomplete="off"
        aria-invalid={@is_refused}
        value={edit @typed}
        on.input={@is_refused = false}
      />
    </label>
    <button>"Go"</button>
    if @is_refused {
      <p class="danger" role="alert">"Type a whole number from 1 to {gardens_per_level}."</p>
    }
  </form>
}

view Plot(level: Level, number: Number, state: State) {
  live id = PuzzleId.garden(level, number)
  live words = state_words(state, level)

  <a class={class_of(state)} href={@id.address()} aria-label="{@id.title()}: {@words}">
    <b>"{number}"</b>
    if state is :begun(days) { <small>"{days} of {level.days()}"</small> }
    <StateIcon state={state}/>
  </a>
}

table class_of(state: State) -> Literal {
  :starred  => "starred"
  :solved   => "solved"
  :begun(_) => "begun"
  :new      => "new"
}
