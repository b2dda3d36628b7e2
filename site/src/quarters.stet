// The garden's nested quarters, and why they betray the snail's earlier choices.
import ./garden { Day, Lettuce, Point, max_days, place_after }

// Squares and edges are measured in ticks. A side has enough of them to be halved once a day.
pub const side = 1 << max_days

// Its south-west corner is at x and y.
pub data Square { x: Int, y: Int, size: Int }
  where 0 <= x and 0 <= y and 1 <= size <= side and x <= side - size and y <= side - size

pub const whole_garden = Square { x: 0, y: 0, size: side }

// The quarter that lies toward a lettuce.
pub fn Square.quarter(self, lettuce: Lettuce) -> Square {
  require @size >= 2

  half = @size / 2
  Square { x: @x + lettuce.east * half, y: @y + lettuce.north * half, size: half }
}

pub fn Square.holds(self, inner: Square) -> Bool {
  @x <= inner.x <= @x + @size - inner.size and @y <= inner.y <= @y + @size - inner.size
}

// The square that's reached by taking one quarter after another, from the largest down.
pub fn square_at(path: [Lettuce]) -> Square {
  require path.size <= max_days
  claim result == nested(path.reversed(), path.size, path.size)

  var square = whole_garden
  for level, lettuce in path {
    invariant square == nested(path.reversed(), path.size, level)

    square = square.quarter(lettuce)
  }

  square
}

pub spec fn is_within(square: Square, point: Point) -> Bool {
  square.x * point.scale < side * point.x < (square.x + square.size) * point.scale
    and square.y * point.scale < side * point.y < (square.y + square.size) * point.scale
}

// The quarter of the lettuce of `day`, then the quarter of that for the day before, and so on.
pub spec fn nested(trail: [Lettuce], day: Day, levels: Day) -> Square {
  require levels <= day <= trail.size
  claim result.size == side >> levels
  claim result.x % result.size == 0 and result.y % result.size == 0

  if levels == 0 { return whole_garden }
  nested(trail, day, levels - 1).quarter(trail[day - levels])
}

// A nested quarter depends on its own days, and on no others.
pub proof fn other_days_move_no_quarter(one: [Lettuce], other: [Lettuce], day: Day, levels: Day) {
  require levels <= day <= one.size and day <= other.size
  require every i in day - levels..day { one[i] == other[i] }
  claim nested(one, day, levels) == nested(other, day, levels)

  if levels > 0 { other_days_move_no_quarter(one, other, day, levels - 1) }
}

// This is the idea of the whole puzzle. However many days back we look, the snail is in the nested
// quarter that those days name, with the latest day as the largest.
pub proof fn quarters_tell_the_days(trail: [Lettuce], day: Day, levels: Day) {
  require levels <= day <= trail.size
  claim is_within(nested(trail, day, levels), place_after(trail, day))

  quarter_is_a_small_garden(trail, day, levels)
}

// The snail stands in a nested quarter just where it stood in the garden that many days ago.
proof fn quarter_is_a_small_garden(trail: [Lettuce], day: Day, levels: Day) {
  require levels <= day <= trail.size

  spec square = nested(trail, day, levels)
  spec now = place_after(trail, day)
  spec then = place_after(trail, day - levels)
  claim side * now.x == square.x * now.scale + side * then.x
  claim side * now.y == square.y * now.scale + side * then.y
  claim side * then.scale == square.size * now.scale

  if levels > 0 { quarter_is_a_small_garden(trail, day, levels - 1) }
}
