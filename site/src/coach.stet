// The card under the diary that gives hints, and the verdict on a full diary.
import icons { Icon }
import ./book { book_address }
import ./catalog { PuzzleId }
import ./game { game }
import ./judge { Step }
import ./progress
import ./states { next_unsolved }
import ./viewer { viewer }
import ./wording

// Asks for a hint, or for more of the same one, and turns to the sighting and the day that it's
// about.
pub fn give_hint(game: game, viewer: viewer) {
  game.ask_for_hint()
  day = match game.hint {
    some(:step(step)) => {
      viewer.look_at(step.sighting)
      step.day
    }
    some(:mistake(wrong_day)) => wrong_day
    none => return
  }

  Window.scroll_into_view("cell-{day}-0")
}

pub view Coach(game: game, viewer: viewer, id: PuzzleId) {
  <div class="coach" class.solved={game.is_solved} role="status" tabindex="-1">
    match game.hint {
      some(:mistake(day)) => {
        <p>"Day {day} has a mistake: its true lettuce has been ruled out."</p>
        <button on.click={game.follow_hint()}>"Clear day {day}"</button>
      }
      some(:step(step)) => <Deduction game={game} viewer={viewer} step={step}/>
      none if game.is_solved => {
        <p><b>"Snail tracked!"</b> " No other trail fits the sightings."</p>
        <button on.click={viewer.replay()}>"Replay"</button>
        <a class="button primary" href={address_after(id)}>
          "Next puzzle"<Icon name={icons.arrow_right}/>
        </a>
      }
      none if game.diary.settled_days() == game.puzzle.days() => {
        <p>
          "Every day has a lettuce, but a witness disagrees. Look for a sighting with a red mark."
        </p>
      }
      none => {}
    }
  </div>
}

fn address_after(id: PuzzleId) -> Href {
  next: PuzzleId = match id {
    :lesson(lesson) => lesson.next()
    :garden(level, number) => {
      unsolved = next_unsolved(progress.states_of(level), number) else return book_address(level)
      :garden(level, unsolved)
    }
  }

  next.address()
}

view Deduction(game: game, viewer: viewer, step: Step) {
  live name = wording.name_of(game.puzzle.sightings[step.sighting], step.sighting)
  live outlined = if viewer.shows_outlines { ", outlined in white," } else { "" }

  if game.is_spelled_out {
    <p>
      "Day {step.day} can’t be {wording.either(step.ruled_out)}. Those quarters{@outlined} hold none of the filled squares of {@name}."
    </p>
    <button on.click={game.follow_hint()}>"Cross out for me"</button>
  } else {
    <p>"{@name} has more to say about day {step.day}."</p>
    <button on.click={give_hint(game, viewer)}>"Show me"</button>
  }
}
