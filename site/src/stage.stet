// The canvas. It paints a scene, and animates from one scene to the next.
import browser
import ./garden { Lettuce }
import ./paint/brush { Brush, brush_for, sharpness }
import ./paint/plane { Pixel, Spot, picture_size, spot_under }
import ./paint/scene { Pose, Scene }

// `quarter_label` names the button that lies over each of the four quarters in view. Without
// it, the picture can't be clicked.
pub view Stage(
  scene: Scene,
  description: Str,
  quarter_label: Str? = none,
  on.quarter: Lettuce,
  on.point: Spot?,
) {
  var brush: Brush? = none
  var pose = Pose {}
  var restorations = 0

  // After a restart of its graphics, the browser gives each canvas back in its own time.
  fn set_up(canvas: HTMLCanvasElement) {
    @brush = await brush_for(canvas)
    ready = @brush else return
    canvas.on_contextrestored(_ => restore())
    for loaded in ready.pictures {
      if loaded is some(picture) { picture.canvas.on_contextrestored(_ => restore()) }
    }
  }

  fn restore() {
    if @brush is some(ready) { ready.prepare() }
    @restorations += 1
  }

  // It only asks for frames while something is moving.
  task paint {
    restart on scene, @brush is none, @restorations

    ready = @brush else return
    goal = scene.pose()
    if Window.matches_media("(prefers-reduced-motion: reduce)") { @pose = goal }
    scene.paint(ready, @pose)

    // The first frame counts too, or a pointer that kept changing the scene would stall the zoom.
    var last_frame: F64? = none
    while @pose != goal {
      now = await Window.next_frame()
      milliseconds = if last_frame is some(last) { min(now - last, 100.0) } else { 16.0 }
      last_frame = now
      @pose = @pose.toward(goal, milliseconds / 1000.0)
      scene.paint(ready, @pose)
    }
  }

  <div class="stage" on.pointermove={on.point(spot_at(event))} on.pointerleave={on.point(none)}>
    <canvas
      width={picture_size * sharpness}
      height={picture_size * sharpness}
      role="img"
      aria-label={description}
      on.mount={await set_up(element)}
    ></canvas>
    if quarter_label is some(label) {
      <div class="plot">
        for lettuce in Lettuce.all {
          <button
            class="plain"
            aria-label="{label} {lettuce.title}"
            on.click={on.quarter(lettuce)}
          ></button>
        }
      </div>
    }
  </div>
}

// A finger points at nothing, since it would leave its last place ringed when it lifts.
fn spot_at(event: PointerEvent) -> Spot? {
  if event.touch { return none }
  scale = picture_size / event.width
  spot_under(Pixel { x: event.x * scale, y: event.y * scale })
}
