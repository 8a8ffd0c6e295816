// The flat sky chart. Lengths are whole milliarcseconds, so that every comparison is exact.

// A length as people write it. Its `units` are milliarcseconds.
pub type Arcseconds = Decimal(3)

pub const arcsecond = 1000
pub const degree = 3600 * arcsecond

// The chart reaches this far from its origin each way, so that the whole sky fits whether it's
// counted from 0° to 360° or from -180° to 180°.
pub const edge = 360 * degree

pub type Coordinate = Int where -edge <= it <= edge

// This is more than the chart's diagonal.
pub const max_length = 3 * edge

pub type Length = Int where 0 <= it <= max_length

pub data Point { x: Coordinate, y: Coordinate }

// The way from one point to another.
pub data Step { x: Offset, y: Offset }

pub type Offset = Int where -2 * edge <= it <= 2 * edge

// Whether the vector (x, y) is no longer than the limit.
pub spec fn is_no_longer(x: Int, y: Int, limit: Int) -> Bool {
  limit >= 0 and x * x + y * y <= limit * limit
}

pub spec fn are_within(a: Point, b: Point, limit: Int) -> Bool {
  is_no_longer(a.x - b.x, a.y - b.y, limit)
}

pub fn Point.is_within(self, limit: Size, other: Point) -> Bool {
  claim result == is_no_longer(@x - other.x, @y - other.y, limit)

  square(@x - other.x) + square(@y - other.y) <= square(limit)
}

// This isn't exact, so it's only for ranking and showing.
pub fn Point.distance(self, other: Point) -> F64 { F64(@x - other.x).hypot(F64(@y - other.y)) }

pub fn square(n: Int) -> i128 { i128(n) * i128(n) }

// Returns the square root, rounded up. `Int.isqrt` is too narrow for the chart's longest vectors.
pub fn ceil_sqrt(n: i128) -> Size {
  require 0 <= n < 1 << 66
  claim n <= result * result and (result == 0 or (result - 1) * (result - 1) < n)

  var root = 4 * Int(n / 16).isqrt()
  while square(root) < n { root += 1 }
  root
}

// Returns the point that's `part / whole` of the way to `end`, with each coordinate rounded down.
pub fn Point.toward(self, end: Point, part: Int, whole: Int) -> Point {
  require 0 <= part <= whole, 1 <= whole <= 1 << 30

  Point { x: interpolate(@x, end.x, part, whole), y: interpolate(@y, end.y, part, whole) }
}

fn interpolate(start: Coordinate, end: Coordinate, part: Int, whole: Int) -> Coordinate {
  require 0 <= part <= whole, 1 <= whole <= 1 << 30
  claim min(start, end) <= result <= max(start, end)
  claim 0 <= start * (whole - part) + end * part - result * whole < whole

  start + ((end - start) * part).floor_div(whole)
}
