// Whether a sighting is sure to be true. Its filled squares don't always tell, since a band cuts
// through them, and the days before its own decide which side of the cut the snail is on.
import ./deduce { Options, allows_days, is_filled }
import ./garden { Day, Lettuce, place_after }
import ./sighting { Measure, Sighting, fits, is_inside, lights_the_snail, reading }

// The options allow some trail up to the sighting's day, and none that misses the sighting.
pub spec fn is_sure(sighting: Sighting, options: Options) -> Bool {
  (any trail: List<Lettuce> { allows_days(options, trail, sighting.day, sighting.day) })
    and every trail: List<Lettuce> {
      if allows_days(options, trail, sighting.day, sighting.day) { fits(sighting, trail) }
    }
}

pub proof fn a_sure_sighting_has_a_filled_square(sighting: Sighting, options: Options) {
  claim every trail: List<Lettuce> {
    if is_sure(sighting, options) and allows_days(options, trail, sighting.day, sighting.day) {
      is_filled(sighting, options, trail)
    }
  } by {
    lights_the_snail(sighting, trail)
  }
}

// A strip holds every trail if it holds the two that end farthest apart across it.
pub fn holds_every_trail(sighting: Sighting, options: Options) -> Bool {
  require sighting.day <= options.size
  claim result == is_sure(sighting, options)

  days = options[..sighting.day]
  if days.any(open => open.is_empty()) { return false }
  prove allows_days(options, days.map(open => open[0]), sighting.day, sighting.day)
  for strip in sighting.strips {
    (lowest, highest) = extremes(days, strip.measure)
    if not (sighting.is_true_of(lowest) and sighting.is_true_of(highest)) { return false }

    prove every trail: List<Lettuce> {
      if allows_days(options, trail, sighting.day, sighting.day) {
        is_inside(strip, place_after(trail, sighting.day))
      }
    } by {
      more_pull_ends_farther(strip.measure, lowest, trail, sighting.day)
      more_pull_ends_farther(strip.measure, trail, highest, sighting.day)
    }
  }

  true
}

fn pull(measure: Measure, lettuce: Lettuce) -> Int { measure.at(lettuce.east, lettuce.north) }

// The trails that take each day's lettuce that measures least, and each day's that measures most.
fn extremes(days: [List<Lettuce>], measure: Measure) -> (List<Lettuce>, List<Lettuce>) {
  proved require every open in days { not open.is_empty() }
  claim result.0.size == days.size and result.1.size == days.size
  claim every i in 0..days.size {
    days[i].has(result.0[i]) and days[i].has(result.1[i]) and every lettuce in days[i] {
      pull(measure, result.0[i]) <= pull(measure, lettuce) <= pull(measure, result.1[i])
    }
  }

  ranked = days.map(open => open.sorted_by(lettuce => pull(measure, lettuce)))
  (ranked.map(open => open[0]), ranked.map(open => open[open.size - 1]))
}

proof fn more_pull_ends_farther(measure: Measure, one: [Lettuce], other: [Lettuce], day: Day) {
  require day <= one.size and day <= other.size
  require every i in 0..day { pull(measure, one[i]) <= pull(measure, other[i]) }
  claim reading(measure, place_after(one, day)) <= reading(measure, place_after(other, day))

  if day > 0 { more_pull_ends_farther(measure, one, other, day - 1) }
}
