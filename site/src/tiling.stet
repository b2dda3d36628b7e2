// What there is to see in a sighting: its nested quarters, and which of them could hold the snail.
import ./deduce { Options, allows_days }
import ./garden { Day, Lettuce }
import ./quarters { Square, nested, other_days_move_no_quarter, side, whole_garden }
import ./sighting { Sighting, lights }

pub data Tile {
  square: Square,
  day: Day,
  lettuce: Lettuce,
  is_open: Bool,  // The diary allows this quarter, and each larger one that it's in.
  is_lit: Bool,   // The sighting touches it.
}

// The tile shows the quarter that a snail on this trail is in, `level` quarters deep.
spec fn shows(
  tile: Tile,
  sighting: Sighting,
  options: Options,
  trail: [Lettuce],
  level: Int,
) -> Bool {
  1 <= level <= sighting.depth
    and sighting.day <= trail.size
    and tile.square == nested(trail, sighting.day, level)
    and tile.day == sighting.day - level + 1
    and tile.lettuce == trail[tile.day - 1]
    and tile.is_open == allows_days(options, trail, sighting.day, level)
    and tile.is_lit == lights(sighting, tile.square)
}

spec fn shows_some_trail(tile: Tile, sighting: Sighting, options: Options) -> Bool {
  any trail: List<Lettuce> {
    shows(tile, sighting, options, trail, sighting.day - tile.day + 1)
  }
}

// Every quarter down to the sighting's depth, each before the ones inside it.
pub fn tiles(sighting: Sighting, options: Options) -> List<Tile> {
  require sighting.day <= options.size
  claim every tile in result { shows_some_trail(tile, sighting, options) }
  claim every trail: List<Lettuce> {
    if sighting.day <= trail.size {
      every level in 1..=sighting.depth {
        any tile in result { shows(tile, sighting, options, trail, level) }
      }
    }
  }

  var found = List<Tile>()
  spec start = List.filled(sighting.day, Lettuce.lollo)
  prove leads_to(whole_garden, true, sighting, options, start, 0)
  add_tiles(edit found, sighting, options, whole_garden, 0, true)
  found
}

spec fn leads_to(
  square: Square,
  is_open: Bool,
  sighting: Sighting,
  options: Options,
  trail: [Lettuce],
  level: Day,
) -> Bool {
  level <= sighting.day <= trail.size
    and square == nested(trail, sighting.day, level)
    and is_open == allows_days(options, trail, sighting.day, level)
}

// Adds the quarters inside `outer`, which is `level` quarters deep.
fn add_tiles(
  edit found: List<Tile>,
  sighting: Sighting,
  options: Options,
  outer: Square,
  level: Day,
  is_outer_open: Bool,
) {
  proved require sighting.day <= options.size and level <= sighting.depth
  proved require any trail: List<Lettuce> {
    leads_to(outer, is_outer_open, sighting, options, trail, level)
  }

  proved require every tile in found { shows_some_trail(tile, sighting, options) }
  claim every tile in found { shows_some_trail(tile, sighting, options) }
  claim (old found).is_prefix_of(found)
  claim every trail: List<Lettuce> {
    if leads_to(outer, is_outer_open, sighting, options, trail, level) {
      every deeper in level + 1..=sighting.depth {
        any tile in found { shows(tile, sighting, options, trail, deeper) }
      }
    }
  }

  if level == sighting.depth { return }
  day = sighting.day - level
  for at, lettuce in Lettuce.all {
    invariant every trail: List<Lettuce> {
      if leads_to(outer, is_outer_open, sighting, options, trail, level)
          and Int(trail[day - 1]) < at {
        every deeper in level + 1..=sighting.depth {
          any tile in found { shows(tile, sighting, options, trail, deeper) }
        }
      }
    }

    square = outer.quarter(lettuce)
    is_open = is_outer_open and options[day - 1].has(lettuce)
    tile = Tile { square, day, lettuce, is_open, is_lit: sighting.touches(square) }
    prove every trail: List<Lettuce> {
      if leads_to(outer, is_outer_open, sighting, options, trail, level)
          and trail[day - 1] == lettuce {
        leads_to(square, is_open, sighting, options, trail, level + 1)
          and shows(tile, sighting, options, trail, level + 1)
      }
    }

    prove every trail: List<Lettuce> {
      if leads_to(outer, is_outer_open, sighting, options, trail, level) {
        shows_some_trail(tile, sighting, options) and any inner: List<Lettuce> {
          leads_to(square, is_open, sighting, options, inner, level + 1)
        }
      }
    } by {
      spec turned = trail.with_item_at(day - 1, lettuce)
      other_days_move_no_quarter(trail, turned, sighting.day, level)
      prove leads_to(outer, is_outer_open, sighting, options, turned, level)
      prove shows(tile, sighting, options, turned, level + 1)
    }

    found.push(tile)
    add_tiles(edit found, sighting, options, square, level + 1, is_open)
  }
}
