// A sighting by night, lit as if by a lantern, with the nested quarters planted out under it.
import browser
import ../tiling { Tile }
import ../quarters { Square }
import ../sighting { Sighting }
import ./brush { Brush, color_of, ink }
import ./outline { outline }
import ./plane { Pixel, Spot, patch_of, picture_size, plot_size, whole_plot }
import ./scenery
import ./snail { snail }

const soil = "#6b4a35"
const lamplight = "#ffeb8a"

pub data Lens {
  sighting: Sighting,
  tiles: List<Tile>,
  shown: Square,         // The camera is on this square, or on its way there.
  ringed: List<Square>,  // These are being pointed at.
  snail: Spot?,          // The diary puts it here.
}

pub fn paint_lens(brush: Brush, lens: Lens) {
  first_day = lens.sighting.first_day()
  larger = lens.tiles.filter(tile => tile.day > first_day)
  smallest = lens.tiles.filter(tile => tile.day == first_day)

  // The player reasons from the smallest squares. While a larger quarter's lettuce is big enough to
  // hide one, it goes under them.
  is_crowded = smallest.any(tile => brush.width_of(patch_of(tile.square)) < 50.0)

  brush.within_plot(() => {
    ground(brush, lens.tiles, larger)
    light(brush, [lens.sighting])
    for tile in larger { frame(brush, tile) }
    if is_crowded {
      for tile in larger { plant(brush, tile, false) }
    }

    for tile in smallest { fill_in(brush, tile) }
    edges(brush, lens.sighting)
    for square in lens.ringed { ring(brush, square) }
    if not is_crowded {
      for tile in larger { plant(brush, tile, false) }
    }

    for tile in smallest { plant(brush, tile, true) }
  })

  scenery.border(brush, lens.shown)
  if lens.snail is some(spot) and brush.camera.has(spot) { pin_snail(brush, spot, lens.sighting) }
}

// The snail is far wider than a near miss, so the edges run over it, and a dot has its exact place.
fn pin_snail(brush: Brush, spot: Spot, sighting: Sighting) {
  at = brush.pixel(spot)
  snail(brush, at, true)
  brush.within_plot(() => {
    brush.pen.begin_path()
    brush.pen.rect(at.x - 26.0, at.y - 22.0, 54.0, 36.0)
    brush.pen.clip()
    edges(brush, sighting)
  })

  brush.disc(at, 4.0, "white")
  brush.disc(at, 2.8, ink)
}

// Quarters that the diary has ruled out are bare soil. Larger quarters have wider paths.
fn ground(brush: Brush, tiles: [Tile], divided: [Tile]) {
  scenery.lawn(brush)
  for tile in tiles {
    if tile.is_open { continue }
    brush.trace(patch_of(tile.square))
    brush.fill(soil)
  }

  for patch in divided.map(tile => patch_of(tile.square)) + [whole_plot] {
    width = min(brush.width_of(patch), plot_size)
    brush.faded(0.3 + width / 300.0, () => scenery.paths(brush, patch, width / 90.0))
  }
}

// Darkens all of the garden that's in none of the sightings.
pub fn light(brush: Brush, sightings: [Sighting], darkness: F64 = 0.55) {
  brush.pen.save()
  for sighting in sightings {
    trace_outline(brush, sighting)
    brush.fill(lamplight, opacity: 0.25)

    // Nothing more is drawn inside this one.
    brush.pen.rect(0, 0, picture_size, picture_size)
    brush.pen.clip(:evenodd)
  }

  brush.trace(brush.camera)
  brush.fill("#0a1a22", opacity: darkness)
  brush.pen.restore()
}

pub fn edges(brush: Brush, sighting: Sighting) {
  trace_outline(brush, sighting)
  brush.stroke("rgb(60 45 10 / 0.6)", 5.0)
  brush.stroke(lamplight, 2.5)
}

fn trace_outline(brush: Brush, sighting: Sighting) {
  brush.pen.begin_path()
  for spot in outline(sighting) {
    at = brush.pixel(spot)
    brush.pen.line_to(at.x, at.y)
  }

  brush.pen.close_path()
}

// Smaller frames sit further in, so that one doesn't hide another along a shared edge.
fn frame(brush: Brush, tile: Tile) {
  patch = patch_of(tile.square)
  width = brush.width_of(patch)
  if not tile.is_open or not tile.is_lit or width < 100.0 { return }

  brush.trace(patch, inset: 1.5 + 700.0 / width)
  brush.faded(width / 200.0, () => brush.stroke(color_of(tile.lettuce), min(width / 85.0, 3.0)))
}

fn fill_in(brush: Brush, tile: Tile) {
  if not tile.is_open or not tile.is_lit { return }

  patch = patch_of(tile.square)
  brush.trace(patch, inset: brush.width_of(patch) * 0.08)
  brush.fill(color_of(tile.lettuce), opacity: 0.85)
}

fn ring(brush: Brush, square: Square) {
  brush.trace(patch_of(square), inset: 1.0)
  brush.fill("white", opacity: 0.1)
  brush.stroke("rgb(10 26 34 / 0.55)", 5.0)
  brush.stroke("white", 2.5)
}

// Lettuces grow in the middle of the four quarters in view, and of the smallest ones that could
// hold the snail. The quarters in between show theirs once they're zoomed into.
fn plant(brush: Brush, tile: Tile, is_smallest: Bool) {
  patch = patch_of(tile.square)
  width = brush.width_of(patch)
  opacity = if not tile.is_lit {
    0.35 * prominence(width)
  } else if is_smallest {
    1.0
  } else {
    prominence(width)
  }

  if not tile.is_open or opacity == 0.0 { return }

  middle = brush.pixel(patch.at(0.5, 0.5))
  radius = (if is_smallest { 1.6 } else { 1.4 }) * width.sqrt()
  brush.faded(opacity, () => {
    brush.lettuce(tile.lettuce, middle, radius)
    below = Pixel { x: middle.x, y: middle.y + radius + 6.0 }
    if width > 100.0 {
      brush.tag("Day {tile.day}", below, min(width / 11.0, 14.0), color_of(tile.lettuce))
    }
  })
}

// This is 1 for a quarter of the plot, and falls to 0 at half that width and at twice it.
fn prominence(width: F64) -> F64 { max(0.0, 1.0 - (2.0 * width / plot_size).log2().abs()) }
