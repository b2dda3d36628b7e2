// Once a puzzle is solved, the snail crawls its trail again, and each witness is seen to be right.
import icons { Icon }
import ./garden { Day, resting_place }
import ./paint/scene { Scene }
import ./paint/trail { Trail }
import ./puzzle { Puzzle }
import ./stage { Stage }
import ./viewer { viewer }
import ./wording

pub view Replay(puzzle: Puzzle, day: Day, viewer: viewer) {
  live trail = Trail { lettuces: puzzle.answer[..day], sightings: puzzle.sightings }
  live place = resting_place(puzzle.answer, day).describe()

  <p class="caption">
    <b>
      if @trail.lettuces.last() is some(lettuce) {
        "Day {day}: halfway to {lettuce.title}"
      } else {
        "At the flowerpot"
      }
    </b>
    <span class="muted">"{@place}{wording.seen_by(puzzle.sightings, day)}"</span>
  </p>
  <Stage scene={Scene.trail(@trail)} description="The snail’s trail, with the snail at {@place}"/>
  <div class="under-stage">
    <button class="small" on.click={viewer.replay()}>
      <Icon name={icons.rotate_ccw}/>"From the pot"
    </button>
    <input
      type="range"
      aria-label="Day of the trail"
      min="0"
      max={puzzle.days()}
      value={day}
      on.input={viewer.stop_at(value)}
    />
  </div>
}
