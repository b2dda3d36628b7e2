// The canvas. It paints a scene, and animates from one scene to the next.
import browser
import ./garden { Lettuce }
import ./paint/brush { Brush, brush_for, sharpness }
import ./paint/plane { Pixel, Spot, picture_size, spot_under }
import ./paint/scene { Pose, Scene }

// `quarter_label` names the button that lies over each of the four quarters in view. Without
// it, the picture can't be clicked.
pub view Stage(
  scene: Scene,
  description: Str,
  quarter_label: Str? = none,
  on.quarter: Lettuce,
  on.point: Spot?,
) {
  var brush: Brush? = none
  var pose = Pose {}

  // It only asks for frames while something is moving.
  task paint {
    restart on scene, @brush is none

    ready = @brush else return
    goal = scene.pose()
    if Window.matches_media("(prefers-reduced-motion: reduce)") { @pose = goal }
    scene.paint(ready, @pose)

    // The first frame counts too, or a pointer that kept changing the scene would stall the zoom.
    var last_frame: F64? = none
    while @pose != goal {
      now = await Window.next_frame()
      milliseconds = if last_frame is some(last) { min(now - last, 100.0) } else { 16.0 }
      last_frame = now
      @pose = @pose.toward(goal, milliseconds / 1000.0)
      scene.paint(ready, @pose)
    }
  }

  <div class="stage" on.pointermove={on.point(spot_at(event))} on.pointerleave={on.point(none)}>
    <canvas
      width={picture_size * sharpness}
      height={picture_size * sharpness}
      role="img"
      aria-label={description}
      on.mount={@brush = await brush_for(element)}
    ></canvas>
    if quarter_label is some(label) {
      <div class="plot">
        for lettuce in Lettuce.all {
          <button
            class="plain"
            aria-label="{label} {lettuce.title}"
            on.click={on.quarter(lettuce)}
          ></button>
        }
      </div>
    }
  </div>
}

// A finger points at nothing, since it would leave its last place ringed when it lifts.
fn spot_at(event: PointerEvent) -> Spot? {
  if event.touch { return none }
  scale = picture_size / event.width
  spot_under(Pixel { x: event.x * scale, y: event.y * scale })
}

pub view LettuceIcon(lettuce: Lettuce) {
  <img class="lettuce" src="/lettuces/{lettuce.name}.svg" alt="" draggable="false"/>
}
