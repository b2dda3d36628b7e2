// The row of tools above the diary.
import icons { Icon }
import ./coach { give_hint }
import ./game { game }
import ./icon_button { IconButton }
import ./viewer { viewer }

pub view Tools(game: game, viewer: viewer) {
  <div class="tools">
    <div class="segmented" role="group" aria-label="What a click does">
      <button aria-pressed={game.tool == :pick} on.click={game.take_up(:pick)}>
        <Icon name={icons.check}/>"Pick"
      </button>
      <button aria-pressed={game.tool == :cross} on.click={game.take_up(:cross)}>
        <Icon name={icons.x}/>"Cross out"
      </button>
    </div>
    <IconButton
      label="Undo"
      class="end"
      disabled={not game.history.can_undo()}
      on.click={game.undo()}
    >
      <Icon name={icons.undo_2}/>
    </IconButton>
    <IconButton label="Redo" disabled={not game.history.can_redo()} on.click={game.redo()}>
      <Icon name={icons.redo_2}/>
    </IconButton>
    <IconButton
      label="Start over"
      disabled={not game.diary.has_a_mark()}
      on.click={game.start_over()}
    >
      <Icon name={icons.eraser}/>
    </IconButton>
    <button
      aria-label="Hint"
      aria-describedby={if game.star == :to_win { "star" }}
      disabled={game.is_solved}
      on.click={give_hint(game, viewer)}
    >
      <Icon name={icons.lightbulb}/><span class="wide-only">"Hint"</span>
    </button>
  </div>
}
