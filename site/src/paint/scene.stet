// What the canvas shows, and how it moves from one scene to the next.
import ./brush { Brush }
import ./lantern { Lens, paint_lens }
import ./plane { Patch, patch_of, whole_plot }
import ./scenery
import ./trail { Trail, paint_trail }

const days_a_second = 1.3
const zoom_rate = 11.0

pub type Scene = trail(Trail) | lens(Lens)

// The parts of a picture that move: the patch that's in view, and how many days the snail has gone.
pub data Pose { camera: Patch = whole_plot, crawled: F64 = 0.0 }

// Where a scene comes to rest.
pub fn Scene.pose(self) -> Pose {
  match self {
    :trail(trail) => Pose { crawled: F64(trail.lettuces.size) }
    :lens(lens) => Pose { camera: patch_of(lens.shown) }
  }
}

// A snail that has fallen behind hurries, and one that's ahead is put straight back.
pub fn Pose.toward(self, goal: Pose, seconds: F64) -> Pose {
  pace = days_a_second * max(1.0, goal.crawled - @crawled)
  gap = (@camera.x - goal.camera.x).abs()
    + (@camera.y - goal.camera.y).abs()
    + (@camera.size - goal.camera.size).abs()
  is_there = gap < goal.camera.size / 500.0
  Pose {
    camera: if is_there {
      goal.camera
    } else {
      @camera.toward(goal.camera, 1.0 - (-zoom_rate * seconds).exp())
    },
    crawled: min(goal.crawled, @crawled + pace * seconds),
  }
}

pub fn Scene.paint(self, brush: Brush, pose: Pose) {
  if not brush.is_prepared() { brush.prepare() }
  scenery.hedge(brush)
  match self {
    :trail(trail) => paint_trail(brush, trail, pose.crawled)
    :lens(lens) => paint_lens(Brush { ..brush, camera: pose.camera }, lens)
  }
}
