// Geometry for drawing. These floats only place things on the screen, and no rule depends on them.
import ../garden { Lettuce, Point }
import ../quarters { Square, side }

// The picture is a square, with the garden in the middle and a hedge round it.
pub const picture_size = 600.0
pub const hedge_width = 48.0
pub const plot_size = picture_size - 2.0 * hedge_width

// A place in the garden, whose side is 1, with y running north.
pub data Spot { x: F64, y: F64 }

// A square of the garden, by its south-west corner.
pub data Patch { x: F64, y: F64, size: F64 }

// A place in the picture, with y running down.
pub data Pixel { x: F64, y: F64 }

pub const whole_plot = Patch { x: 0.0, y: 0.0, size: 1.0 }

pub fn mix(from: F64, to: F64, share: F64) -> F64 { from + (to - from) * share }

pub fn spot_of(point: Point) -> Spot {
  Spot { x: F64(point.x) / F64(point.scale), y: F64(point.y) / F64(point.scale) }
}

pub fn corner_of(lettuce: Lettuce) -> Spot { Spot { x: F64(lettuce.east), y: F64(lettuce.north) } }

pub fn patch_of(square: Square) -> Patch {
  ticks = F64(side)
  Patch { x: F64(square.x) / ticks, y: F64(square.y) / ticks, size: F64(square.size) / ticks }
}

pub fn Spot.toward(self, other: Spot, share: F64) -> Spot {
  Spot { x: mix(@x, other.x, share), y: mix(@y, other.y, share) }
}

pub fn Patch.toward(self, other: Patch, share: F64) -> Patch {
  Patch {
    x: mix(@x, other.x, share),
    y: mix(@y, other.y, share),
    size: mix(@size, other.size, share),
  }
}

// The spot that's these shares of the way east and north across the patch.
pub fn Patch.at(self, east: F64, north: F64) -> Spot {
  Spot { x: @x + east * @size, y: @y + north * @size }
}

pub fn Patch.has(self, spot: Spot) -> Bool {
  @x <= spot.x <= @x + @size and @y <= spot.y <= @y + @size
}

// The nested quarters of the whole plot that a spot lies in, from the largest down.
pub fn Spot.quarters(self, count: Size) -> List<Lettuce> {
  var path = List<Lettuce>(), spot = self
  for _ in 0..count {
    lettuce = nearest_lettuce(spot.x >= 0.5, spot.y >= 0.5)
    path.push(lettuce)

    // Going twice as far from that corner undoes the day's crawl.
    spot = corner_of(lettuce).toward(spot, 2.0)
  }

  path
}

table nearest_lettuce(is_east: Bool, is_north: Bool) -> Lettuce {
  false | true  => :romaine
  true  | true  => :iceberg
  false | false => :lollo
  true  | false => :butterhead
}

// The spot of the whole plot that's drawn at a pixel, or none if that's in the hedge.
pub fn spot_under(pixel: Pixel) -> Spot? {
  (x, y) = ((pixel.x - hedge_width) / plot_size, 1.0 - (pixel.y - hedge_width) / plot_size)
  if 0.0 <= x < 1.0 and 0.0 <= y < 1.0 { Spot { x, y } } else { none }
}

// Where a spot is drawn when this patch fills the plot.
pub fn Patch.pixel(self, spot: Spot) -> Pixel {
  Pixel {
    x: hedge_width + (spot.x - @x) / @size * plot_size,
    y: hedge_width + (1.0 - (spot.y - @y) / @size) * plot_size,
  }
}
