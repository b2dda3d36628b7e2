// The parts of the garden that every picture has: the hedge, the lawn, the corners and the rulers.
import browser
import random
import ../garden { Lettuce, fraction }
import ../quarters { Square, side }
import ./brush { Brush, color_of, cream }
import ./plane { Patch, Pixel, corner_of, hedge_width, picture_size, plot_size, whole_plot }

pub const grass = "#5d9248"
const gravel = "#d9c596"

const hedge_greens: List<Text> = ["#1f4027", "#234a2b", "#1a3822", "#28512f"]

pub fn hedge(brush: Brush) {
  brush.pen.fill_style = "#17331f"
  brush.pen.fill_rect(0, 0, picture_size, picture_size)

  // The seed is fixed, so that the leaves keep still from one frame to the next.
  var rng = random.new(7)
  for i in 0..360 {
    (along, across) = (rng.float() * picture_size, rng.float() * hedge_width)
    deep = if i % 2 == 0 { across } else { picture_size - across }
    at = if i % 4 < 2 { Pixel { x: along, y: deep } } else { Pixel { x: deep, y: along } }
    brush.disc(at, 6.0 + 8.0 * rng.float(), hedge_greens[rng.below(hedge_greens.size)])
  }
}

pub fn lawn(brush: Brush) {
  brush.trace(brush.camera)
  brush.fill(grass)

  var rng = random.new(11)
  brush.pen.begin_path()
  for _ in 0..140 {
    (x, y) = (hedge_width + rng.float() * plot_size, hedge_width + rng.float() * plot_size)
    brush.pen.move_to(x - 3.0, y - 5.0)
    brush.pen.line_to(x, y)
    brush.pen.line_to(x + 2.5, y - 6.0)
  }

  brush.stroke("rgb(200 240 150 / 0.22)", 1.3)
}

// The two paths that cut a patch into its quarters.
pub fn paths(brush: Brush, patch: Patch, width: F64) {
  brush.line(brush.pixel(patch.at(0.5, 0.0)), brush.pixel(patch.at(0.5, 1.0)))
  brush.stroke(gravel, width)
  brush.line(brush.pixel(patch.at(0.0, 0.5)), brush.pixel(patch.at(1.0, 0.5)))
  brush.stroke(gravel, width)
}

// The fence and what stands on it. The rulers measure `shown`, the square that fills the plot.
pub fn border(brush: Brush, shown: Square) {
  brush.trace(brush.camera, inset: -2.0)
  brush.stroke(gravel, 5.0)
  rulers(brush, shown)

  for lettuce in Lettuce.all { corner_lettuce(brush, lettuce) }
}

fn corner_lettuce(brush: Brush, lettuce: Lettuce) {
  corner = whole_plot.pixel(corner_of(lettuce))
  (out_x, out_y) = (F64(2 * lettuce.east - 1), F64(1 - 2 * lettuce.north))
  brush.lettuce(lettuce, Pixel { x: corner.x + 11.0 * out_x, y: corner.y + 11.0 * out_y }, 33.0)

  inward = 26.0 + 3.7 * F64(lettuce.title.size)
  name_at = Pixel { x: corner.x - inward * out_x, y: corner.y + 35.0 * out_y }
  brush.write(lettuce.title, name_at, 13.0, color_of(lettuce))
}

fn rulers(brush: Brush, shown: Square) {
  for mark in 1..=3 {
    along = plot_size * F64(mark) / 4.0
    (east, north) = ruler_labels(shown, mark)
    brush.write(east, Pixel { x: hedge_width + along, y: picture_size - 32.0 }, 15.0, cream)

    beside = Pixel { x: 32.0, y: picture_size - hedge_width - along }
    brush.write(north, beside, 15.0, cream, is_sideways: true)
  }
}

// How far east and north it is, `mark` quarters of the way along each ruler.
fn ruler_labels(shown: Square, mark: Int) -> (Text, Text) {
  (
    fraction(4 * shown.x + mark * shown.size, 4 * side),
    fraction(4 * shown.y + mark * shown.size, 4 * side),
  )
}

test "the rulers follow the zoom" {
  expect ruler_labels(quarters.whole_garden, 2) == ("1/2", "1/2")
  expect ruler_labels(quarters.square_at([:butterhead, :romaine]), 1) == ("9/16", "5/16")
}
