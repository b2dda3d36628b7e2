// Reasoning from sightings to days, as a player does it with the lens. It looks at one sighting at
// a time, and rules out a lettuce if none of its quarters is left in the sighting. It never
// guesses.
import ./garden { Day, Lettuce, max_days }
import ./quarters { Square, nested, quarters_tell_the_days, side, whole_garden }
import ./sighting { Sighting, fits }

// The lettuces that are still possible on each day, with day 1 first.
pub type Options = List<List<Lettuce>>

pub spec fn allows(options: Options, trail: [Lettuce]) -> Bool {
  trail.size == options.size and every i in 0..trail.size { options[i].has(trail[i]) }
}

pub fn all_open(days: Day) -> Options {
  claim result.size == days
  claim every open in result {
    every lettuce: Lettuce { open.has(lettuce) }
  }

  List.filled(days, [:romaine, :iceberg, :lollo, :butterhead])
}

// Whether the options lead down from `square`, which is `level` quarters deep, to a smallest
// quarter that the sighting touches.
pub fn leads_in(sighting: Sighting, options: Options, square: Square, level: Day) -> Bool {
  require sighting.day <= options.size and level <= sighting.depth and square.size == side >> level
  claim every trail: List<Lettuce> {
    if fits(sighting, trail)
        and allows(options, trail)
        and square == nested(trail, sighting.day, level) {
      result
    }
  } by {
    quarters_tell_the_days(trail, sighting.day, level)
  }

  if not sighting.touches(square) { return false }
  if level == sighting.depth { return true }
  options[sighting.day - level - 1].any(
    lettuce => leads_in(sighting, options, square.quarter(lettuce), level + 1)
  )
}

// Whether the sighting still has room for the snail. If it hasn't, the options hold a mistake.
pub fn has_room(sighting: Sighting, options: Options) -> Bool {
  require sighting.day <= options.size
  claim every trail: List<Lettuce> {
    if fits(sighting, trail) and allows(options, trail) { result }
  }

  leads_in(sighting, options, whole_garden, 0)
}

// The lettuces of one day that a sighting rules out, given the options for the other days.
pub fn ruled_out(sighting: Sighting, options: Options, day: Day) -> List<Lettuce> {
  require 1 <= day <= sighting.day <= options.size
  claim every trail: List<Lettuce> {
    if fits(sighting, trail) and allows(options, trail) { not result.has(trail[day - 1]) }
  }

  var supposed = copy options, wrong = List<Lettuce>()
  for lettuce in options[day - 1] {
    supposed[day - 1] = [lettuce]
    if not has_room(sighting, supposed) { wrong.push(lettuce) }
  }

  wrong
}

// Rules out all that can be ruled out, going round the sightings until none has more to say.
pub fn deduce(sightings: [Sighting], days: Day) -> Options {
  require every sighting in sightings { sighting.day <= days }
  claim result.size == days

  // No trail that fits the sightings is ever ruled out.
  claim every trail: List<Lettuce> {
    if trail.size == days and every sighting in sightings { fits(sighting, trail) } {
      allows(result, trail)
    }
  }

  var options = all_open(days), is_changing = true
  while is_changing {
    is_changing = false
    for sighting in sightings {
      if narrow(edit options, sighting) { is_changing = true }
    }
  }

  options
}

// Returns whether the sighting ruled anything out.
fn narrow(edit options: Options, sighting: Sighting) -> Bool {
  require sighting.day <= options.size
  claim options.size == old options.size
  claim every trail: List<Lettuce> {
    if fits(sighting, trail) and allows(old options, trail) { allows(options, trail) }
  }

  var has_changed = false
  for day in sighting.first_day()..=sighting.day {
    wrong = ruled_out(sighting, options, day)
    options[day - 1].retain(lettuce => not wrong.has(lettuce))
    if not wrong.is_empty() { has_changed = true }
  }

  has_changed
}
