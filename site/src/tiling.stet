// What there is to see in a sighting: its nested quarters, and which of them could hold the snail.
import ./deduce { Options }
import ./garden { Day, Lettuce }
import ./quarters { Square, whole_garden }
import ./sighting { Sighting }

pub data Tile {
  square: Square,
  day: Day,
  lettuce: Lettuce,
  is_open: Bool,  // The diary allows this quarter, and each larger one that it's in.
  is_lit: Bool,   // The sighting touches it.
}

// Every quarter down to the sighting's depth, each before the ones inside it.
pub fn tiles(sighting: Sighting, options: Options) -> List<Tile> {
  var found = List<Tile>()
  add_tiles(edit found, sighting, options, whole_garden, sighting.day, true)
  found
}

fn add_tiles(
  edit found: List<Tile>,
  sighting: Sighting,
  options: Options,
  outer: Square,
  day: Day,
  is_outer_open: Bool,
) {
  if day < sighting.first_day() { return }
  for lettuce in Lettuce.all {
    square = outer.quarter(lettuce)
    is_open = is_outer_open and options[day - 1].has(lettuce)
    found.push(Tile { square, day, lettuce, is_open, is_lit: sighting.touches(square) })
    add_tiles(edit found, sighting, options, square, day - 1, is_open)
  }
}
