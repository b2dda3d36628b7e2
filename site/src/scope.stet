// The garden's half of a puzzle's screen: what the witness said, and the picture of it.
import icons { Icon }
import ./game { game }
import ./judge
import ./lettuce_icon { LettuceIcon }
import ./stage { Stage }
import ./viewer { viewer }
import ./wording

pub view Scope(game: game, viewer: viewer) {
  live said = "{wording.witness(viewer.index)} saw the snail in this {viewer.sighting.shape().name} on day {viewer.sighting.day}"

  <p class="caption">
    <b>{@said}</b>
    if judge.standing(viewer.sighting, game.diary) != :clashes {
      <span class="muted">{wording.bounds(viewer.sighting)}</span>
    } else if viewer.snail is some(place) and viewer.sighting.shape() == :band {
      // A band can be missed by less than a pixel, and then only the fractions show it.
      <span class="danger miss">{wording.miss(viewer.sighting.strips[0], place)}</span>
    } else {
      <span class="danger">"Your diary puts the snail somewhere else."</span>
    }
  </p>
  <div class="picture">
    <Stage
      scene={viewer.scene}
      description={@said}
      quarter_label="Zoom toward"
      on.quarter={viewer.zoom_in(value)}
      on.point={viewer.point_at(value)}
    />
    if viewer.snail is some(place) {
      <p class="place">
        <Icon name={icons.snail}/><span class="roomy-only">"Your snail: "</span>{place.describe()}
      </p>
    }
  </div>
  <div class="under-stage">
    <Crumbs viewer={viewer}/>
    if not viewer.zoom.is_empty() {
      <button
        class="small write-in"
        aria-label="Write in"
        on.click={game.pick_back_from(viewer.sighting.day, viewer.zoom)}
      >
        <Icon name={icons.pencil}/><span>"Write in"</span>
      </button>
    }
  </div>
}

// The quarters that have been zoomed into, and after them the ones under the pointer.
view Crumbs(viewer: viewer) {
  <nav class="crumbs" aria-label="Zoom">
    <button
      class="small"
      aria-label="Zoom out to the garden"
      disabled={viewer.zoom.is_empty()}
      on.click={viewer.zoom_out_to(0)}
    >
      <Icon name={icons.zoom_out}/><span class="roomy-only">"Garden"</span>
    </button>
    for i, lettuce in viewer.path key i {
      day = viewer.sighting.day - i
      <button
        class="small crumb"
        aria-label="{lettuce.title} on day {day}"
        disabled={i >= viewer.zoom.size}
        on.click={viewer.zoom_out_to(i + 1)}
      >
        <LettuceIcon lettuce={lettuce}/><span><span class="roomy-only">"Day "</span>"{day}"</span>
      </button>
    }
    if viewer.path.is_empty() { <span class="muted">"Click a quarter to zoom in."</span> }
  </nav>
}
