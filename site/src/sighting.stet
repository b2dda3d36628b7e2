// What a witness can say: that on some day the snail rested in a stripe, a bed or a diagonal band.
import ./garden { Day, Lettuce, Point, place_after, resting_place }
import ./quarters { Square, is_within, nested, quarters_tell_the_days, side }

// A diagonal's measure runs from minus one side to two sides.
pub type Ticks = Int where -side <= it <= 2 * side

// A way to measure a place, as so much of its distance east plus so much of its distance north.
pub table Measure | east: Int | north: Int {
  eastward        | 1         | 0
  northward       | 0         | 1
  sum             | 1         | 1
  difference      | 1         | -1
}

// The ground between two parallel edges.
pub data Strip { measure: Measure, low: Ticks, high: Ticks } where low < high

// Both edges follow the grid of quarters that are nested `depth` deep.
pub spec fn is_on_grid(strip: Strip, depth: Day) -> Bool {
  strip.low % (side >> depth) == 0 and strip.high % (side >> depth) == 0
}

// One stripe or band, or the two stripes that cross at a bed.
spec fn make_a_shape(strips: [Strip]) -> Bool {
  strips.size == 1
    or (strips.size == 2 and strips[0].measure == :eastward and strips[1].measure == :northward)
}

// The snail rested where all of the strips overlap. The sighting speaks of `depth` days, counting
// back from `day`.
pub type Sighting {
  pub readonly day: Day,
  pub readonly depth: Day,
  pub readonly strips: List<Strip>,
} where 1 <= depth <= day
  claim every strip in @strips { is_on_grid(strip, @depth) }
  claim make_a_shape(@strips)

pub fn Sighting.new(day: Day, depth: Day, take strips: List<Strip>) -> Sighting {
  proved require every strip in strips { is_on_grid(strip, depth) }
  proved require make_a_shape(strips)

  Sighting { day, depth, strips }
}

pub type Shape = stripe | bed | band

// A point's measure in ticks, times its scale, which keeps it a whole number.
pub spec fn reading(measure: Measure, point: Point) -> Int {
  side * (measure.east * point.x + measure.north * point.y)
}

pub spec fn is_inside(strip: Strip, point: Point) -> Bool {
  strip.low * point.scale < reading(strip.measure, point) < strip.high * point.scale
}

// Whether a snail that took this trail would have rested where the witness says.
pub spec fn fits(sighting: Sighting, trail: [Lettuce]) -> Bool {
  sighting.day <= trail.size
    and every strip in sighting.strips { is_inside(strip, place_after(trail, sighting.day)) }
}

// What a square measures at its corner that's nearest to a lettuce.
spec fn corner_reading(measure: Measure, square: Square, corner: Lettuce) -> Int {
  measure.east * (square.x + corner.east * square.size)
    + measure.north * (square.y + corner.north * square.size)
}

// The strip and the square share some ground. An edge or a corner alone doesn't count.
spec fn overlaps(strip: Strip, square: Square) -> Bool {
  (any corner: Lettuce { strip.low < corner_reading(strip.measure, square, corner) })
    and (any corner: Lettuce { corner_reading(strip.measure, square, corner) < strip.high })
}

// Some of the square is in the sighting.
pub spec fn lights(sighting: Sighting, square: Square) -> Bool {
  every strip in sighting.strips { overlaps(strip, square) }
}

// What lights a quarter lights the square that it's in.
pub proof fn light_spreads_outward(sighting: Sighting, square: Square, lettuce: Lettuce) {
  require square.size >= 2 and lights(sighting, square.quarter(lettuce))
  claim lights(sighting, square)
}

// A true sighting lights the smallest square that the snail is in.
pub proof fn lights_the_snail(sighting: Sighting, trail: [Lettuce]) {
  require fits(sighting, trail)
  claim lights(sighting, nested(trail, sighting.day, sighting.depth))

  quarters_tell_the_days(trail, sighting.day, sighting.depth)
  prove sighting.touches(nested(trail, sighting.day, sighting.depth))
}

// Only a band cuts through a smallest square. A stripe or a bed has all of each one that it lights.
pub proof fn only_bands_cut_squares(sighting: Sighting, trail: [Lettuce]) {
  require sighting.day <= trail.size and sighting.shape() != :band
  claim fits(sighting, trail) == lights(sighting, nested(trail, sighting.day, sighting.depth))

  quarters_tell_the_days(trail, sighting.day, sighting.depth)
  spec square = nested(trail, sighting.day, sighting.depth)
  prove every strip in sighting.strips {
    is_inside(strip, place_after(trail, sighting.day)) == overlaps(strip, square)
  } by {
    straight_edges_cut_no_square(strip, square, sighting.depth, place_after(trail, sighting.day))
  }
}

proof fn straight_edges_cut_no_square(strip: Strip, square: Square, depth: Day, point: Point) {
  require strip.measure is :eastward | :northward and is_on_grid(strip, depth)
  require square.size == side >> depth
    and square.x % square.size == 0
    and square.y % square.size == 0
  require is_within(square, point)
  claim is_inside(strip, point) == overlaps(strip, square)
}

// No resting place is on any edge, so it never matters whether a sighting includes its edges.
pub proof fn never_on_an_edge(point: Point, measure: Measure, edge: Ticks) {
  claim reading(measure, point) != edge * point.scale
}

// The measure of the place that's `x` east and `y` north, in the same units.
pub fn Measure.at(self, x: Int, y: Int) -> Int { @east * x + @north * y }

// The least and the most that a square measures, which are at two of its corners.
pub fn Measure.range_in(self, square: Square) -> (Int, Int) {
  least = @at(square.x, square.y) + min(@north, 0) * square.size
  (least, least + (@east + @north.abs()) * square.size)
}

fn Strip.has(self, point: Point) -> Bool {
  @low * point.scale < side * @measure.at(point.x, point.y) < @high * point.scale
}

fn Strip.touches(self, square: Square) -> Bool {
  claim result == overlaps(self, square)
  claim every point: Point {
    if is_inside(self, point) and is_within(square, point) { result }
  }

  (least, most) = @measure.range_in(square)
  least < @high and @low < most
}

pub fn Sighting.is_true_of(self, trail: [Lettuce]) -> Bool {
  claim result == fits(self, trail)

  if @day > trail.size { return false }
  place = resting_place(trail, @day)
  @strips.all(strip => strip.has(place))
}

pub fn Sighting.touches(self, square: Square) -> Bool {
  claim result == lights(self, square)
  claim every point: Point {
    if is_within(square, point) and every strip in @strips { is_inside(strip, point) } { result }
  }

  @strips.all(strip => strip.touches(square))
}

// The earliest day that the sighting speaks of.
pub fn Sighting.first_day(self) -> Day { @day - @depth + 1 }

pub fn Sighting.shape(self) -> Shape {
  claim (result == :band) == any strip in @strips { strip.measure is :sum | :difference }
  claim (result == :bed) == (@strips.size == 2)

  if @strips.size > 1 { return :bed }
  if @strips.any(strip => strip.measure is :sum | :difference) { :band } else { :stripe }
}

// A strip whose edges are counted in the squares of a grid that's `depth` quarters deep.
pub fn strip(measure: Measure, depth: Day, low: Int, high: Int) -> Strip {
  claim result.measure == measure and is_on_grid(result, depth)

  Strip { measure, low: low * (side >> depth), high: high * (side >> depth) }
}

// A stripe or a diagonal band, with its edges counted as `strip` counts them.
pub fn between(day: Day, depth: Day, measure: Measure, low: Int, high: Int) -> Sighting {
  Sighting { day, depth, strips: [strip(measure, depth, low, high)] }
}

// A bed, with the pair of edges each way counted as `strip` counts them.
pub fn bed(day: Day, depth: Day, east: (Int, Int), north: (Int, Int)) -> Sighting {
  across = strip(:eastward, depth, east.0, east.1)
  up = strip(:northward, depth, north.0, north.1)
  Sighting { day, depth, strips: [across, up] }
}
