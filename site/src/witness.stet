// Makes up true sightings of a trail at random, for the setter to choose among.
import random { Rng }
import ./garden { Day, Lettuce, resting_place }
import ./quarters { side, whole_garden }
import ./sighting { Measure, Shape, Sighting, Strip, strip }

pub fn any_sighting(
  edit rng: Rng,
  trail: [Lettuce],
  day: Day,
  depth: Day,
  shape: Shape,
) -> Sighting {
  measures: List<Measure> = match shape {
    :stripe => [if rng.chance(0.5) { :eastward } else { :northward }]
    :band => [if rng.chance(0.5) { :sum } else { :difference }]
    :bed => [:eastward, :northward]
  }

  // A strip is at most half as wide as the garden.
  widest = 1 << (depth - 1)
  var strips = List<Strip>()
  for measure in measures {
    width = rng.between(1, min(widest, 4))
    strips.push(strip_around(trail, day, depth, measure, width, rng.below(width)))
  }

  Sighting(day, depth, strips)
}

// A strip that's `width` squares wide, with `margin` of them below the one that has the snail. It's
// cut short at the garden's fence.
pub fn strip_around(
  trail: [Lettuce],
  day: Day,
  depth: Day,
  measure: Measure,
  width: Int,
  margin: Int,
) -> Strip {
  place = resting_place(trail, day)
  squares = 1 << depth
  low = (measure.at(place.x, place.y) * squares).floor_div(place.scale) - margin
  (least, most) = measure.range_in(whole_garden)
  strip(measure, depth, max(low, least * squares / side), min(low + width, most * squares / side))
}

// Whether some edge needs the sighting's finest grid. If none does, it only looks deep.
pub fn needs_its_depth(sighting: Sighting) -> Bool {
  coarser = side >> (sighting.depth - 1)
  sighting.strips.any(it => it.low % coarser != 0 or it.high % coarser != 0)
}
