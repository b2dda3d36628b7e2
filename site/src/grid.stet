// The diary on the screen: a row for each day, and a column for each lettuce.
import icons { Icon }
import extra/data_table/cells { Cell }
import ./chip { Chip }
import ./game { game }
import ./garden { Day, Lettuce }
import ./judge
import ./lettuce_icon { LettuceIcon }
import ./viewer { viewer }

pub view Grid(game: game, viewer: viewer) {
  // The grid is one stop for the Tab key, and the arrows move within it.
  var cursor = Cell { line: 0, column: 0 }

  fn move_cursor(event: KeyEvent) {
    // With Alt, the arrows are the browser's Back and Forward.
    if event.alt { return }
    move = cells.move_for(event.key, event.ctrl or event.meta, false) else return
    event.prevent_default()
    @cursor = @cursor.after(move, Cell { line: game.puzzle.days() - 1, column: 3 }, 7)
    Window.focus("cell-{@cursor.line + 1}-{@cursor.column}")
  }

  fn take_focus(day: Day, column: Size) {
    @cursor = Cell { line: day - 1, column }

    // A click or a tap gives a cell the focus too, but not a visible one.
    is_from_keys = not Window.find(".mark:focus-visible", "id").is_empty()
    if is_from_keys { viewer.ring_from_keys((day, Lettuce.all[column])) }
  }

  <table class="diary" aria-label="The snail’s diary">
    <thead>
      <tr>
        <th scope="col">"Day"</th>
        for lettuce in Lettuce.all {
          <th scope="col">
            <span class="corner {lettuce.name}" aria-hidden="true"></span>{lettuce.title}
          </th>
        }
        <th scope="col" class="seen">"Sightings"</th>
      </tr>
    </thead>
    <tbody>
      for day in 1..=game.puzzle.days() {
        level = viewer.level_of(day)
        <tr class.in-view={level is not none}>
          <th scope="row">
            if level is some(deep) { <span class="size size-{deep}" aria-hidden="true"></span> }
            "{day}"
          </th>
          for column, lettuce in Lettuce.all key column {
            <td>
              <Mark
                game={game}
                day={day}
                lettuce={lettuce}
                id="cell-{day}-{column}"
                tabindex={if @cursor == Cell { line: day - 1, column } { 0 } else { -1 }}
                on.focus={take_focus(day, column)}
                on.blur={viewer.ring_from_keys(none)}
                class.pointed={viewer.is_pointed_at(day, lettuce)}
                on.keydown={move_cursor(event)}
                on.pointerenter={if not event.touch { viewer.ring((day, lettuce)) }}
                on.pointerleave={viewer.ring(none)}
              />
            </td>
          }
          <td class="seen"><Sightings game={game} viewer={viewer} day={day}/></td>
        </tr>
      }
    </tbody>
  </table>
}

view Sightings(game: game, viewer: viewer, day: Day) {
  <div>
    for index, sighting in game.puzzle.sightings key index {
      if sighting.day != day { continue }
      <Chip
        sighting={sighting}
        index={index}
        standing={judge.standing(sighting, game.diary)}
        aria-pressed={viewer.is_showing(index)}
        on.click={viewer.look_at(index)}
      />
    }
  </div>
}

view Mark(game: game, day: Day, lettuce: Lettuce, ...button) {
  live entry = game.diary.entries[day - 1]
  live is_settled = @entry.settled() == lettuce
  live is_crossed = @entry.crossed.has(lettuce)

  <button
    class="plain mark {lettuce.name}"
    class.crossed={@is_crossed}
    class.passed-over={not @entry.allows(lettuce)}
    aria-label="Day {day}, {lettuce.title}"
    aria-pressed={@is_settled}
    aria-description={if @is_crossed { "Crossed out" }}
    on.click={game.mark(day, lettuce, game.tool)}
    on.contextmenu.prevent={game.mark(day, lettuce, :cross)}
    on.keydown={
      if event.key is "x" | "X" and not (event.ctrl or event.meta or event.alt) {
        game.mark(day, lettuce, :cross)
      }
    }
    ...
  >
    if @is_crossed { <Icon name={icons.x}/> } else { <LettuceIcon lettuce={lettuce}/> }
  </button>
}
