// The state of what the player is looking at in the garden.
import ./deduce { Options }
import ./garden { Day }
import ./tiling { tiles }
import ./paint/lantern { Lens }
import ./paint/scene { Scene }
import ./quarters { whole_garden }
import ./sighting { Sighting }

pub helper viewer(sightings: List<Sighting>, options: Options) {
  pub var index: Size = 0

  pub live sighting = sightings[@index]
  live quarters = tiles(@sighting, options)
  pub live scene = Scene.lens(Lens { sighting: @sighting, tiles: @quarters, shown: whole_garden })

  // How many quarters deep a day is in the sighting, from 1 for its own day, if it's there at all.
  pub fn level_of(day: Day) -> Int? {
    if @sighting.first_day() <= day <= @sighting.day { @sighting.day - day + 1 } else { none }
  }

  pub fn look_at(chosen: Size) { @index = chosen }
}
