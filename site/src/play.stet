// The screen for one puzzle.
import icons { Icon }
import widgets/shortcuts
import widgets/toasts
import ./book { book_address }
import ./catalog { PuzzleId }
import ./coach { Coach, give_hint }
import ./commands { Help, Order, commands }
import ./game { game }
import ./grid { Grid }
import ./icon_button { IconButton }
import ./progress
import ./replay { Replay }
import ./scope { Scope }
import ./star { StarNote }
import ./tools { Tools }
import ./viewer { viewer }

pub view Play(id: PuzzleId) {
  live playing = game(id)
  live looking = viewer(@playing.puzzle.sightings, @playing.diary, @playing.spelled_out)
  var listener = shortcuts.Listener()
  var is_helping = false

  task replay_when_solved {
    restart on @playing.is_solved

    if @playing.is_solved { @looking.replay() } else { @looking.stop_at(none) }
  }

  task report_passed_over_diary {
    run while progress.is_passed_over(id, @playing.puzzle.days())

    toasts.show("This puzzle’s saved diary couldn’t be read.", kind: :warning, duration: 0s)
  }

  fn obey(order: Order) {
    match order {
      :zoom(lettuce) => @looking.zoom_in(lettuce)
      :zoom_out => @looking.zoom_out_to(max(@looking.zoom.size - 1, 0))
      :turn(by) => @looking.look_at((@looking.index + by).floor_mod(@playing.puzzle.sightings.size))
      :write_in => @playing.pick_back_from(@looking.sighting.day, @looking.zoom)
      :take_up(tool) => @playing.take_up(tool)
      :hint => give_hint(@playing, @looking)
      :undo => @playing.undo()
      :redo => @playing.redo()
      :help => @is_helping = true
    }
  }

  <title>"{id.title()} · Halfway to the Lettuce"</title>
  <main
    class="screen play"
    on.keydown={if @listener.press(event, commands) is some(order) { obey(order) }}
  >
    <header>
      <a class="button ghost" href="/" aria-label="All gardens">
        <Icon name={icons.arrow_left}/><span class="wide-only">"All gardens"</span>
      </a>
      <div class="heading">
        <h1>{id.title()}</h1>
        <p class="tally" class.solved={@playing.is_solved}>
          if @playing.is_solved {
            "Solved"
          } else {
            "{@playing.diary.settled_days()} of {@playing.puzzle.days()} days"
          }
        </p>
        if @playing.star is some(star) { <StarNote id="star" class="prize" star={star}/> }
      </div>
      if id is :garden(level, number) {
        <a
          class="button ghost"
          href={book_address(level, number: number)}
          aria-label="{level.title} book"
        >
          <Icon name={icons.book_open}/><span class="wide-only">"{level.title} book"</span>
        </a>
      }
      <IconButton label="Help" on.click={@is_helping = true}>
        <Icon name={icons.circle_help}/>
      </IconButton>
    </header>
    <section class="scene" aria-label="The garden">
      if @looking.replay_day is some(day) {
        <Replay puzzle={@playing.puzzle} day={day} viewer={@looking}/>
      } else {
        <Scope game={@playing} viewer={@looking}/>
      }
    </section>
    <section class="side" aria-label="Your diary">
      if id is :lesson(lesson) { <p class="advice">{lesson.advice()}</p> }
      <Tools game={@playing} viewer={@looking}/>
      <Grid game={@playing} viewer={@looking}/>
      <Coach id={id} game={@playing} viewer={@looking}/>
    </section>
    if @is_helping { <Help on.close={@is_helping = false}/> }
  </main>
}
