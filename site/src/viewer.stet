// The state of what the player is looking at in the garden.
import ./diary { Diary }
import ./garden { Day, Lettuce }
import ./judge { Step }
import ./paint/lantern { Lens }
import ./paint/plane { Spot, spot_of }
import ./paint/scene { Scene }
import ./paint/trail { most_quarters }
import ./quarters { Square, square_at }
import ./sighting { Sighting }
import ./tiling { Tile, tiles }

// `step` is a deduction that a hint is spelling out.
pub helper viewer(sightings: List<Sighting>, diary: Diary, step: Step?) {
  pub var index: Size = 0

  // The quarters that have been zoomed into, from the largest down.
  pub var zoom = List<Lettuce>()

  // Where the pointer is, if it's over the plot, or over a cell of the diary.
  var spot: Spot? = none
  var cell: (Day, Lettuce)? = none

  // The cell that the keys have moved to.
  var keyed_cell: (Day, Lettuce)? = none

  // The day that the replay has reached, while that's shown in place of a sighting.
  pub var replay_day: Day? = none

  pub live sighting = sightings[@index]

  // The zoom, followed by the quarters under the pointer.
  pub live path = @zoom + (@spot.map(it => it.quarters(@sighting.depth - @zoom.size)) else [])

  live quarters = tiles(@sighting, diary.options())

  // Where the diary puts the snail on the sighting's day.
  pub live snail = diary.place_on(@sighting.day)

  pub live scene = Scene.lens(Lens {
    sighting: @sighting,
    tiles: @quarters,
    shown: square_at(@zoom),
    ringed: ringed(),
    snail: @snail.map(point => spot_of(point)),
  })

  // A hint's outlines are only on its own sighting, and a zoom can leave them all out of view.
  pub live shows_outlines = @replay_day is none
    and @quarters.any(tile => is_hinted_at(tile) and square_at(@zoom).holds(tile.square))

  fn ringed() -> List<Square> {
    // The focus stays put while a hint is read, and its rings would pass for the hint's.
    chosen = if @cell is none and not @quarters.any(tile => is_hinted_at(tile)) {
      @keyed_cell
    } else {
      @cell
    }

    var squares = @quarters
      .filter(tile => chosen == (tile.day, tile.lettuce) or is_hinted_at(tile))
      .map(tile => tile.square)
    for level in @zoom.size..@path.size { squares.push(square_at(@path[..=level])) }
    squares
  }

  fn is_hinted_at(tile: Tile) -> Bool {
    step is some(it)
      and it.sighting == @index
      and it.day == tile.day
      and it.ruled_out.has(tile.lettuce)
  }

  // How many quarters deep a day is in the picture, from 1 for the latest, if it's there at all.
  pub fn level_of(day: Day) -> Int? {
    if @replay_day is some(latest) {
      return if latest - most_quarters < day <= latest { latest - day + 1 } else { none }
    }

    if @sighting.first_day() <= day <= @sighting.day { @sighting.day - day + 1 } else { none }
  }

  pub fn is_pointed_at(day: Day, lettuce: Lettuce) -> Bool {
    @path.get(@sighting.day - day) == lettuce
  }

  pub fn is_showing(which: Size) -> Bool {
    if @replay_day is some(day) { sightings[which].day == day } else { which == @index }
  }

  pub fn look_at(chosen: Size) {
    stop_at(none)
    @index = chosen
    @zoom.clear()
  }

  // Goes through the days, and lingers on those that have a sighting.
  pub action replay() {
    restart if running

    @zoom.clear()
    @spot = none
    for day in 0..=diary.entries.size {
      @replay_day = day
      await sleep(if sightings.any(it => it.day == day) { 1.8s } else { 1s })
    }
  }

  pub fn stop_at(day: Day?) {
    replay.stop()
    @replay_day = day
  }

  // From the smallest square, there's nowhere to go but back to the whole garden.
  pub fn zoom_in(lettuce: Lettuce) {
    if @replay_day is not none { return }
    if @zoom.size < @sighting.depth { @zoom.push(lettuce) } else { @zoom.clear() }
  }

  pub fn zoom_out_to(levels: Size) { @zoom.truncate(levels) }

  pub fn point_at(place: Spot?) { @spot = place }

  // Rings every quarter that stands for a lettuce on a day.
  pub fn ring(pointed: (Day, Lettuce)?) { @cell = pointed }

  // The same from the keys, which take over from a pointer that's resting on another cell.
  pub fn ring_from_keys(focused: (Day, Lettuce)?) {
    @keyed_cell = focused
    if focused is not none { @cell = none }
  }
}
