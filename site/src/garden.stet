// The garden, its four lettuces, and how the snail crawls among them.

pub const max_days = 14

// Days count from 1. Day 0 is the morning before the snail first moves.
pub type Day = Int where 0 <= it <= max_days

// The garden's side is 1, and `east` and `north` say where each lettuce grows.
pub table Lettuce | title: Str   | east: Int | north: Int {
  romaine         | "Romaine"    | 0         | 1
  iceberg         | "Iceberg"    | 1         | 1
  lollo           | "Lollo"      | 0         | 0
  butterhead      | "Butterhead" | 1         | 0
}

// A place where the snail can rest, which is exactly `x / scale` east and `y / scale` north of the
// garden's south-west corner.
pub type Point { pub readonly x: Int, pub readonly y: Int, pub readonly scale: Int }
  // The snail never leaves the garden, and never reaches a lettuce.
  claim 0 < @x < @scale and 0 < @y < @scale
  // It starts on a fifth, and halving never cancels that. This keeps it off every sighting's edge.
  claim @scale % 5 == 0 and @x % 5 == 2 and @y % 5 == 1

// The snail lives under a flowerpot, which is where every trail starts.
pub fn flowerpot() -> Point { Point { x: 2, y: 1, scale: 5 } }

pub fn Point.halfway_to(self, lettuce: Lettuce) -> Point {
  require @scale <= Int.max_value() / 2
  claim never panics

  // Each way, the distance that's left to the lettuce is half of what it was.
  claim 2 * (lettuce.east * result.scale - result.x) * @scale
    == (lettuce.east * @scale - @x) * result.scale
  claim 2 * (lettuce.north * result.scale - result.y) * @scale
    == (lettuce.north * @scale - @y) * result.scale

  Point { x: @x + lettuce.east * @scale, y: @y + lettuce.north * @scale, scale: 2 * @scale }
}

// Where the snail rests at the end of `day`. A trail lists the lettuce that tempts it each day.
pub spec fn place_after(trail: [Lettuce], day: Day) -> Point {
  require day <= trail.size
  claim result.scale == 5 << day

  if day == 0 { flowerpot() } else { place_after(trail, day - 1).halfway_to(trail[day - 1]) }
}

pub fn resting_place(trail: [Lettuce], day: Day) -> Point {
  require day <= trail.size
  claim result == place_after(trail, day)
  claim never panics
  claim terminates

  var place = flowerpot()
  for i in 0..day {
    invariant place == place_after(trail, i)

    place = place.halfway_to(trail[i])
  }

  place
}

// Where the snail rests on a day says nothing about the days after it.
pub proof fn later_days_leave_no_trace(one: [Lettuce], other: [Lettuce], day: Day) {
  require day <= one.size and day <= other.size
  require every i in 0..day { one[i] == other[i] }
  claim place_after(one, day) == place_after(other, day)

  if day > 0 { later_days_leave_no_trace(one, other, day - 1) }
}

// No whole number above 1 divides both.
spec fn share_no_factor(a: Int, b: Int) -> Bool {
  every factor: Int {
    if factor > 1 { a % factor != 0 or b % factor != 0 }
  }
}

// How a sign and two whole numbers are written, such as "3/8", "−1/2" or "1".
spec fn written(is_negative: Bool, top: Int, bottom: Int) -> [u8] {
  (if is_negative { "−".bytes } else { [] })
    + signed_decimal(top)
    + (if bottom == 1 { [] } else { "/".bytes + signed_decimal(bottom) })
}

// The text is exactly `numerator / denominator`, in its lowest terms.
pub spec fn spells(text: [u8], numerator: Int, denominator: Int) -> Bool {
  any top: Int {
    any bottom: Int {
      bottom > 0
        and top * denominator == numerator.abs() * bottom
        and share_no_factor(top, bottom)
        and text == written(numerator < 0, top, bottom)
    }
  }
}

pub fn fraction(numerator: Int, denominator: Int) -> Text {
  require denominator > 0
  claim spells(result, numerator, denominator)

  (top, bottom) = lowest_terms(numerator.abs(), denominator)
  sign = if numerator < 0 { "−" } else { "" }
  if bottom == 1 { "{sign}{top}" } else { "{sign}{top}/{bottom}" }
}

fn lowest_terms(numerator: Int, denominator: Int) -> (Int, Int) {
  proved require numerator >= 0 and denominator > 0
  claim result.1 > 0 and result.0 * denominator == numerator * result.1
  claim share_no_factor(result.0, result.1)

  divisor = greatest_common_divisor(numerator, denominator)
  (numerator / divisor, denominator / divisor)
}

fn greatest_common_divisor(a: Int, b: Int) -> Int {
  proved require a >= 0 and b >= 0 and (a > 0 or b > 0)
  claim result > 0 and a % result == 0 and b % result == 0
  claim share_no_factor(a / result, b / result)

  if b == 0 { return a }
  divisor = greatest_common_divisor(b, a % b)
  prove a / divisor == a / b * (b / divisor) + a % b / divisor
  divisor
}

pub fn Point.describe(self) -> Text { "{fraction(@x, @scale)} east, {fraction(@y, @scale)} north" }
