// The corners of the ground that a sighting covers.
import ../quarters { side }
import ../sighting { Measure, Sighting }
import ./plane { Spot, whole_plot }

// Starts with the whole garden, and cuts it down along each of the sighting's edges.
pub fn outline(sighting: Sighting) -> List<Spot> {
  var corners: List<Spot> = [
    whole_plot.at(0.0, 0.0), whole_plot.at(1.0, 0.0), whole_plot.at(1.0, 1.0),
    whole_plot.at(0.0, 1.0),
  ]
  for strip in sighting.strips {
    corners = cut(corners, spot => ticks_at(strip.measure, spot) - F64(strip.low))
    corners = cut(corners, spot => F64(strip.high) - ticks_at(strip.measure, spot))
  }

  corners
}

fn ticks_at(measure: Measure, spot: Spot) -> F64 {
  (F64(measure.east) * spot.x + F64(measure.north) * spot.y) * F64(side)
}

// Keeps the part of a convex polygon where `height` isn't negative.
fn cut(corners: [Spot], height: fn(Spot) -> F64) -> List<Spot> {
  var kept = List<Spot>()
  for i, from in corners {
    to = corners[(i + 1) % corners.size]
    (here, there) = (height(from), height(to))
    if here >= 0.0 { kept.push(from) }
    if here * there < 0.0 { kept.push(from.toward(to, here / (here - there))) }
  }

  kept
}

test "a bed has four corners, and a band is cut off at the fence" {
  bed = outline(sighting.bed(2, 2, (1, 2), (2, 4))).map(spot => (spot.x, spot.y))
  expect bed == [(0.5, 0.5), (0.5, 1.0), (0.25, 1.0), (0.25, 0.5)]
  band = outline(sighting.between(2, 2, :difference, 0, 1)).map(spot => (spot.x, spot.y))
  expect band == [(0.0, 0.0), (0.25, 0.0), (1.0, 0.75), (1.0, 1.0)]
}
