// The snail on its trail, inside the nested quarters that record where it has been.
import browser
import math { tau }
import ../garden { Lettuce, resting_place }
import ../quarters { square_at, whole_garden }
import ../sighting { Sighting }
import ./brush { Brush, color_of, cream }
import ./lantern
import ./plane { Patch, Pixel, Spot, corner_of, patch_of, spot_of, whole_plot }
import ./scenery
import ./snail { flowerpot, snail }

// Any deeper quarter would be hidden under the snail.
pub const most_quarters = 4

// Each sighting lights up while the snail rests on its day.
pub data Trail { lettuces: List<Lettuce>, sightings: List<Sighting> = [] }

// `crawled` is how many days of the trail have gone by, and has a fraction while the snail moves.
pub fn paint_trail(brush: Brush, trail: Trail, crawled: F64) {
  day = crawled.ceil().to_int_clamped(0, trail.lettuces.size)
  share = ease(crawled - F64(day - 1))
  path = trail.lettuces[..day].reversed()
  seen = trail.sightings.filter(it => it.day == day)

  brush.within_plot(() => {
    scenery.lawn(brush)
    brush.faded(0.5, () => scenery.paths(brush, whole_plot, 2.0))
    for_each_quarter(brush, path, share, (patch, level) => tint(brush, patch, path[level]))
    if not seen.is_empty() {
      brush.faded(4.0 * share - 3.0, () => {
        lantern.light(brush, seen, darkness: 0.3)
        for sighting in seen { lantern.edges(brush, sighting) }
      })
    }

    // The labels come last, so that the shade doesn't dim them.
    for_each_quarter(brush, path, share, (patch, level) => {
      label(brush, patch, path[level], day - level, path.get(level + 1))
    })
  })

  scenery.border(brush, whole_garden)
  slime(brush, trail.lettuces[..day], share)
}

fn ease(share: F64) -> F64 { share * share * (3.0 - 2.0 * share) }

// Crawling halfway to a corner shrinks the whole garden into that corner's quarter. So as the snail
// moves, each quarter shrinks with it, and becomes the next smaller one.
fn for_each_quarter(brush: Brush, path: [Lettuce], share: F64, draw: fn(Patch, Int)) {
  for level in 0..min(path.size, most_quarters) {
    before = patch_of(square_at(path[1..level + 1]))
    patch = before.toward(patch_of(square_at(path[..level + 1])), share)
    brush.faded(if level == 0 { 3.0 * share } else { 1.0 }, () => draw(patch, level))
  }
}

fn tint(brush: Brush, patch: Patch, lettuce: Lettuce) {
  brush.trace(patch)
  brush.fill(scenery.grass)
  brush.fill(color_of(lettuce), opacity: 0.68)
  brush.stroke(color_of(lettuce), 2.5)
}

// The label keeps to the corner that's farthest from the next quarter in.
fn label(brush: Brush, patch: Patch, lettuce: Lettuce, day: Int, inner: Lettuce?) {
  width = brush.width_of(patch)
  if width < 50.0 { return }
  away = corner_of(inner else lettuce)
  at = brush.pixel(patch.at(0.72 - 0.44 * away.x, 0.75 - 0.5 * away.y))
  if width < 100.0 { return brush.lettuce(lettuce, at, 11.0) }
  brush.lettuce(lettuce, Pixel { x: at.x, y: at.y - width * 0.05 }, width * 0.12)
  brush.tag(
    "Day {day}",
    Pixel { x: at.x, y: at.y + width * 0.1 },
    11.0 + width / 50.0,
    color_of(lettuce),
  )
}

fn slime(brush: Brush, trail: [Lettuce], share: F64) {
  var stops = List.filled_by(trail.size + 1, day => spot_of(resting_place(trail, day)))
  flowerpot(brush, brush.pixel(stops[0]))
  today = trail.last() else return snail(brush, brush.pixel(stops[0]), true)
  stops[trail.size] = stops[trail.size - 1].toward(stops[trail.size], share)

  here = brush.pixel(stops[trail.size])
  brush.line(here, brush.pixel(corner_of(today)))
  brush.stroke(cream, 2.5, dashes: [1.0, 8.0])

  for day in 1..=trail.size {
    brush.faded(max(0.25, 1.0 - 0.15 * F64(trail.size - day)), () => {
      brush.line(brush.pixel(stops[day - 1]), brush.pixel(stops[day]))
      brush.stroke("rgb(30 70 70 / 0.22)", 7.0)
      brush.stroke("white", 3.0)
    })
  }

  for day in 1..trail.size { brush.tag("{day}", brush.pixel(stops[day]), 12.0, cream) }
  snail(brush, here, today.east == 1, stretch: 0.08 * (2.0 * tau * share).sin())
}
