// The garden's half of a puzzle's screen: what the witness said, and the picture of it.
import ./game { game }
import ./judge
import ./stage { Stage }
import ./viewer { viewer }
import ./wording

pub view Scope(game: game, viewer: viewer) {
  live said = "{wording.witness(viewer.index)} saw the snail in this {viewer.sighting.shape().name} on day {viewer.sighting.day}"

  <p class="testimony">
    <b>{@said}</b>
    if judge.standing(viewer.sighting, game.diary) == :clashes {
      <span class="danger">"Your diary puts the snail somewhere else."</span>
    } else {
      <span class="muted">{wording.bounds(viewer.sighting)}</span>
    }
  </p>
  <Stage scene={viewer.scene} description={@said} quarter_label="Zoom toward"/>
}
