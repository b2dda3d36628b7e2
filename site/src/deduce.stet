// Reasoning from sightings to days, as a player does it with the lens. It looks at one sighting at
// a time, and rules out a lettuce if none of its quarters is left in the sighting. It never
// guesses.
import ./garden { Day, Lettuce, max_days }
import ./quarters { Square, nested, other_days_move_no_quarter, side, whole_garden }
import ./sighting { Sighting, fits, light_spreads_outward, lights, lights_the_snail }

// The lettuces that are still possible on each day, with day 1 first.
pub type Options = List<List<Lettuce>>

pub spec fn allows(options: Options, trail: [Lettuce]) -> Bool {
  trail.size == options.size and every i in 0..trail.size { options[i].has(trail[i]) }
}

// The options allow the trail's last few days, up to and including `day`.
pub spec fn allows_days(options: Options, trail: [Lettuce], day: Day, levels: Day) -> Bool {
  levels <= day <= trail.size
    and day <= options.size
    and every i in day - levels..day { options[i].has(trail[i]) }
}

// The lens fills in the smallest square that this trail leads to: the sighting lights it, and the
// options allow each of its days.
pub spec fn is_filled(sighting: Sighting, options: Options, trail: [Lettuce]) -> Bool {
  allows_days(options, trail, sighting.day, sighting.depth)
    and lights(sighting, nested(trail, sighting.day, sighting.depth))
}

// Some quarter that stands for this lettuce on this day has a filled square in it.
pub spec fn has_filled_square(
  sighting: Sighting,
  options: Options,
  day: Day,
  lettuce: Lettuce,
) -> Bool {
  1 <= day <= sighting.day and any trail: List<Lettuce> {
    is_filled(sighting, options, trail) and trail[day - 1] == lettuce
  }
}

// The sighting rules out no more of this day's lettuces.
pub spec fn has_no_news(sighting: Sighting, options: Options, day: Day) -> Bool {
  1 <= day <= options.size and every lettuce: Lettuce {
    if options[day - 1].has(lettuce) { has_filled_square(sighting, options, day, lettuce) }
  }
}

spec fn is_spent(sighting: Sighting, options: Options) -> Bool {
  every day in sighting.first_day()..=sighting.day { has_no_news(sighting, options, day) }
}

// A player with these options has nothing left to deduce.
pub spec fn is_stuck(sightings: [Sighting], options: Options) -> Bool {
  every sighting in sightings { is_spent(sighting, options) }
}

pub spec fn includes(wider: Options, narrower: Options) -> Bool {
  wider.size == narrower.size and every i in 0..wider.size {
    every lettuce: Lettuce {
      if narrower[i].has(lettuce) { wider[i].has(lettuce) }
    }
  }
}

// Opening up the options empties no filled square.
proof fn stays_filled(
  sighting: Sighting,
  narrower: Options,
  wider: Options,
  day: Day,
  lettuce: Lettuce,
) {
  require includes(wider, narrower) and has_filled_square(sighting, narrower, day, lettuce)
  claim has_filled_square(sighting, wider, day, lettuce)
}

proof fn lights_each_level(sighting: Sighting, trail: [Lettuce], level: Day) {
  require level <= sighting.depth and sighting.day <= trail.size
  require lights(sighting, nested(trail, sighting.day, sighting.depth))
  claim lights(sighting, nested(trail, sighting.day, level))
  decreases sighting.depth - level

  if level < sighting.depth {
    lights_each_level(sighting, trail, level + 1)
    light_spreads_outward(
      sighting,
      nested(trail, sighting.day, level),
      trail[sighting.day - level - 1],
    )
  }
}

pub fn all_open(days: Day) -> Options {
  claim result.size == days
  claim every open in result {
    every lettuce: Lettuce { open.has(lettuce) }
  }

  List.filled(days, [:romaine, :iceberg, :lollo, :butterhead])
}

// Whether the options lead down from `square`, which is `level` quarters deep, to a smallest
// quarter that the sighting touches.
pub fn leads_in(sighting: Sighting, options: Options, square: Square, level: Day) -> Bool {
  require sighting.day <= options.size and level <= sighting.depth and square.size == side >> level
  claim every trail: List<Lettuce> {
    if fits(sighting, trail)
        and allows(options, trail)
        and square == nested(trail, sighting.day, level) {
      result
    }
  } by {
    lights_the_snail(sighting, trail)
    lights_each_level(sighting, trail, level)
  }

  // It finds a filled square just if there is one.
  claim every trail: List<Lettuce> {
    if is_filled(sighting, options, trail) and square == nested(trail, sighting.day, level) {
      result
    }
  }

  claim every trail: List<Lettuce> {
    if result
        and allows_days(options, trail, sighting.day, level)
        and square == nested(trail, sighting.day, level) {
      any found: List<Lettuce> { is_filled(sighting, options, found) }
    }
  }

  if not sighting.touches(square) { return false }
  if level == sighting.depth { return true }
  at = sighting.day - level - 1
  for tried, lettuce in options[at] {
    invariant every trail: List<Lettuce> {
      if is_filled(sighting, options, trail) and square == nested(trail, sighting.day, level) {
        not options[at][..tried].has(trail[at])
      }
    }

    if leads_in(sighting, options, square.quarter(lettuce), level + 1) {
      prove every trail: List<Lettuce> {
        if allows_days(options, trail, sighting.day, level)
            and square == nested(trail, sighting.day, level) {
          any found: List<Lettuce> { is_filled(sighting, options, found) }
        }
      } by {
        spec deeper = trail.with_item_at(at, lettuce)
        other_days_move_no_quarter(trail, deeper, sighting.day, level)
        prove allows_days(options, deeper, sighting.day, level + 1)
      }

      return true
    }

    // No filled square lies that way, then.
    prove every trail: List<Lettuce> {
      if is_filled(sighting, options, trail) and square == nested(trail, sighting.day, level) {
        trail[at] != lettuce
      }
    }
  }

  false
}

// Whether the sighting still has room for the snail. If it hasn't, the options hold a mistake.
pub fn has_room(sighting: Sighting, options: Options) -> Bool {
  require sighting.day <= options.size
  claim every trail: List<Lettuce> {
    if fits(sighting, trail) and allows(options, trail) { result }
  }

  claim result == any trail: List<Lettuce> { is_filled(sighting, options, trail) }

  // Any trail will do to start from, since the search chooses each of the sighting's days.
  spec start = List.filled(sighting.day, Lettuce.lollo)
  prove allows_days(options, start, sighting.day, 0)
    and whole_garden == nested(start, sighting.day, 0)
  leads_in(sighting, options, whole_garden, 0)
}

// The lettuces of one day that a sighting rules out, given the options for the other days.
pub fn ruled_out(sighting: Sighting, options: Options, day: Day) -> List<Lettuce> {
  require 1 <= day <= sighting.day <= options.size
  claim every trail: List<Lettuce> {
    if fits(sighting, trail) and allows(options, trail) { not result.has(trail[day - 1]) }
  }

  claim if day >= sighting.first_day() {
    every lettuce: Lettuce {
      result.has(lettuce)
        == (options[day - 1].has(lettuce)
          and not has_filled_square(sighting, options, day, lettuce))
    }
  }

  var supposed = copy options, wrong = List<Lettuce>()
  for at, lettuce in options[day - 1] {
    invariant if day >= sighting.first_day() {
      every it: Lettuce {
        wrong.has(it)
          == (options[day - 1][..at].has(it) and not has_filled_square(sighting, options, day, it))
      }
    }

    supposed[day - 1] = [lettuce]
    prove if day >= sighting.first_day() {
      every trail: List<Lettuce> {
        is_filled(sighting, supposed, trail)
          == (is_filled(sighting, options, trail) and trail[day - 1] == lettuce)
      }
    }

    if not has_room(sighting, supposed) { wrong.push(lettuce) }
  }

  wrong
}

// Rules out all that can be ruled out, going round the sightings until none has more to say.
pub fn deduce(sightings: [Sighting], days: Day) -> Options {
  require every sighting in sightings { sighting.day <= days }
  claim result.size == days

  // No trail that fits the sightings is ever ruled out.
  claim every trail: List<Lettuce> {
    if trail.size == days and every sighting in sightings { fits(sighting, trail) } {
      allows(result, trail)
    }
  }

  // It gets no further than a player can, whatever order they read the sightings in.
  claim every left: Options {
    if left.size == days and is_stuck(sightings, left) { includes(result, left) }
  }

  var options = all_open(days), is_changing = true
  while is_changing {
    is_changing = false
    for sighting in sightings {
      if narrow(edit options, sighting) { is_changing = true }
    }
  }

  options
}

// Returns whether the sighting ruled anything out.
fn narrow(edit options: Options, sighting: Sighting) -> Bool {
  require sighting.day <= options.size
  claim options.size == old options.size
  claim every trail: List<Lettuce> {
    if fits(sighting, trail) and allows(old options, trail) { allows(options, trail) }
  }

  claim every left: Options {
    if is_spent(sighting, left) and includes(old options, left) { includes(options, left) }
  }

  var has_changed = false
  for day in sighting.first_day()..=sighting.day {
    wrong = ruled_out(sighting, options, day)
    prove every left: Options {
      if is_spent(sighting, left) and includes(options, left) {
        every lettuce: Lettuce {
          if left[day - 1].has(lettuce) { not wrong.has(lettuce) }
        }
      }
    } by {
      prove every lettuce: Lettuce {
        if left[day - 1].has(lettuce) { has_filled_square(sighting, options, day, lettuce) }
      } by {
        stays_filled(sighting, left, options, day, lettuce)
      }
    }

    options[day - 1].retain(lettuce => not wrong.has(lettuce))
    if not wrong.is_empty() { has_changed = true }
  }

  has_changed
}
