// An object's stored track: straight pieces that stay within a tolerance of its nightly positions.
import ./calendar { Instant, Night, max_nights, ms_per_day }
import ./chart { Coordinate, Length, Point, ceil_sqrt, edge, is_no_longer, max_length, square }

// Where one piece ends and the next begins.
pub data Knot { night: Night, point: Point }

pub data Track { knots: List<Knot> }
  where knots.size >= 2,
    knots[0].night == 0,
    every i in 1..knots.size { knots[i - 1].night < knots[i].night }

pub fn Track.last_night(self) -> Night { @knots[@knots.size - 1].night }

// Where the track is on one of its nights.
pub spec fn Track.at(self, night: Int) -> Point {
  piece = @knots.find_where(knot => knot.night >= night) else 0
  if piece == 0 { @knots[0].point } else { on_piece(@knots[piece - 1], @knots[piece], night) }
}

// Where it is between two nights.
pub spec fn Track.position(self, instant: Instant) -> Point {
  @at(instant.night).toward(@at(instant.night + 1), instant.ms, ms_per_day)
}

// Returns the track's position on each night from `first` to `last`, inclusive.
pub fn Track.path(self, first: Night, last: Night) -> List<Point> {
  require first <= last <= @last_night()
  claim result.size == last - first + 1
  claim every i in 0..result.size { result[i] == @at(first + i) }

  var points = List<Point>(), piece = 1
  points.reserve(last - first + 1)
  for night in first..last + 1 {
    invariant 1 <= piece < @knots.size and @knots[piece - 1].night <= night
    invariant points.size == night - first
    invariant every i in 0..points.size { points[i] == @at(first + i) }
    invariant piece == 1 or @knots[piece - 1].night < night

    while @knots[piece].night < night {
      invariant 1 <= piece < @knots.size and @knots[piece - 1].night <= night
      invariant piece == 1 or @knots[piece - 1].night < night

      piece += 1
    }

    proof is_at_piece(self, piece, night)
    points.push(on_piece(@knots[piece - 1], @knots[piece], night))
  }

  points
}

proof fn is_at_piece(stored: Track, piece: Int, night: Night) {
  require 1 <= piece < stored.knots.size and night <= stored.knots[piece].night
  require piece == 1 or stored.knots[piece - 1].night < night
  claim stored.at(night) == on_piece(stored.knots[piece - 1], stored.knots[piece], night)

  prove every i in 0..piece { stored.knots[i].night <= stored.knots[piece - 1].night }
}

fn on_piece(start: Knot, end: Knot, night: Night) -> Point {
  require start.night <= night <= end.night, start.night < end.night

  start.point.toward(end.point, night - start.night, end.night - start.night)
}

// How much a track's daily motion changes at a midnight, rounded up.
pub type Turn = Int where 0 <= it <= 2 * max_length

spec fn turn(before: Point, here: Point, after: Point) -> Turn {
  ceil_sqrt(squared_turn(before, here, after))
}

spec fn squared_turn(before: Point, here: Point, after: Point) -> Int {
  x = (after.x - here.x) - (here.x - before.x)
  y = (after.y - here.y) - (here.y - before.y)
  x * x + y * y
}

spec fn Track.turn_at(self, night: Int) -> Turn {
  if 0 < night < @last_night() { turn(@at(night - 1), @at(night), @at(night + 1)) } else { 0 }
}

pub spec fn Track.turn_of_day(self, night: Int) -> Turn {
  opaque

  max(@turn_at(night), @turn_at(night + 1))
}

// The sum of the day's turn, for each millisecond since the first night.
pub spec fn Track.turns_until(self, instant: Instant) -> Int {
  @turns_before(instant.night) * ms_per_day + @turn_of_day(instant.night) * instant.ms
}

pub spec fn Track.turns_before(self, night: Int) -> Int {
  if night <= 0 { 0 } else { @turns_before(night - 1) + @turn_of_day(night - 1) }
}

pub proof fn turns_only_add_up(stored: Track, from: Instant, to: Instant) {
  require from.elapsed_ms() <= to.elapsed_ms()
  claim stored.turns_until(from) <= stored.turns_until(to)
}

// How far the object may be from `position`, on top of the tolerance.
pub spec fn Track.widening(self, instant: Instant) -> Length {
  if instant.ms == 0 or instant.ms == ms_per_day {
    0
  } else {
    (@turn_of_day(instant.night) + 3) / 4
  }
}

pub spec fn Track.reaches(self, instant: Instant, place: Point, reach: Int) -> Bool {
  is_near(@position(instant), place, reach + @widening(instant))
}

pub fn widening_for(day_turn: Turn) -> Length { day_turn.ceil_div(4) }

pub fn widening_at(instant: Instant, day_turn: Turn) -> Length {
  if instant.is_midnight() { 0 } else { widening_for(day_turn) }
}

// Returns the larger of the turns on this night and the next.
pub fn Track.measure_turn(self, night: Night) -> Turn {
  require night < @last_night()
  claim result == @turn_of_day(night)

  sharpest_turn(@path(max(night - 1, 0), min(night + 2, @last_night())))
}

pub proof fn has_turn_of_day(stored: Track, night: Night, around: [Point]) {
  spec first = max(night - 1, 0)

  require night < stored.last_night()
  require around.size == min(night + 2, stored.last_night()) - first + 1
  require every i in 0..around.size { around[i] == stored.at(first + i) }

  claim sharpest_turn(around) == stored.turn_of_day(night)
}

// The path's two ends have no turn, so it needs a night on each side of those that matter.
pub fn sharpest_turn(path: [Point]) -> Turn {
  claim every i in 1..path.size - 1 { turn(path[i - 1], path[i], path[i + 1]) <= result }
  claim result == 0
    or any i in 1..path.size - 1 { turn(path[i - 1], path[i], path[i + 1]) == result }

  var squared: i128 = 0
  for i in 1..path.size - 1 {
    invariant every j in 1..i { squared_turn(path[j - 1], path[j], path[j + 1]) <= squared }

    x = path[i - 1].x - 2 * path[i].x + path[i + 1].x
    y = path[i - 1].y - 2 * path[i].y + path[i + 1].y
    squared = max(squared, square(x) + square(y))
  }

  ceil_sqrt(squared)
}

// Knots lie on a grid with this spacing. That uses up a little of the tolerance, and lets most
// coordinates be stored in one byte.
pub fn grid_spacing(tolerance: Length) -> Length { max(tolerance / 4, 1) }

pub spec fn is_on_grid(knot: Knot, tolerance: Length) -> Bool {
  knot.point.x % grid_spacing(tolerance) == 0 and knot.point.y % grid_spacing(tolerance) == 0
}

// Replaces a position for each night with a few straight pieces.
pub fn simplify(positions: [Point], tolerance: Length) -> Track {
  require 2 <= positions.size <= max_nights
  claim result.last_night() == positions.size - 1
  claim every knot in result.knots { is_on_grid(knot, tolerance) }
  claim every i in 1..result.knots.size {
    follows(result.knots[i - 1], result.knots[i], positions, tolerance)
  }

  claim result.stands_for(positions, tolerance)

  var start = knot_near(positions, 0, tolerance)
  var knots: List<Knot> = [start]
  while start.night < positions.size - 1 {
    invariant knots.size >= 1 and knots[0].night == 0 and knots[knots.size - 1] == start

    start = end_of_piece(start, positions, tolerance)
    knots.push(start)
  }

  Track { knots }
}

// Rule 1, for one object: every supplied position lies within the tolerance of its stored track.
pub spec fn Track.stands_for(self, positions: [Point], tolerance: Int) -> Bool {
  positions.size == @last_night() + 1
    and every night, supplied in positions { is_near(@at(night), supplied, tolerance) }
}

pub spec fn is_near(stored: Point, supplied: Point, tolerance: Int) -> Bool {
  is_no_longer(stored.x - supplied.x, stored.y - supplied.y, tolerance)
}

// Whether a piece is within the tolerance of the position for each of its nights.
pub spec fn follows(start: Knot, end: Knot, positions: [Point], tolerance: Int) -> Bool {
  start.night < end.night < positions.size and every night in start.night..end.night + 1 {
    is_near(on_piece(start, end, night), positions[night], tolerance)
  }
}

// Finds a long piece by doubling its length until it strays, and then bisecting. Adding a night at
// a time would take quadratic time on a straight track.
fn end_of_piece(start: Knot, positions: [Point], tolerance: Length) -> Knot {
  require start.night + 1 < positions.size <= max_nights
  proved require is_near(start.point, positions[start.night], tolerance)
  claim follows(start, result, positions, tolerance) and is_on_grid(result, tolerance)
  claim is_near(result.point, positions[result.night], tolerance)

  var best = knot_near(positions, start.night + 1, tolerance), too_far = positions.size
  while best.night + 1 < too_far {
    // The search only ever keeps a piece that it has found to fit.
    invariant too_far <= positions.size and follows(start, best, positions, tolerance)

    night = min(2 * best.night - start.night, (best.night + too_far) / 2)
    end = knot_near(positions, night, tolerance)
    if fits(start, end, positions, tolerance) { best = end } else { too_far = night }
  }

  best
}

fn fits(start: Knot, end: Knot, positions: [Point], tolerance: Length) -> Bool {
  require start.night < end.night < positions.size
  claim result == follows(start, end, positions, tolerance)

  for night in start.night..end.night + 1 {
    if not on_piece(start, end, night).is_within(tolerance, positions[night]) { return false }
  }

  true
}

fn knot_near(positions: [Point], night: Night, tolerance: Length) -> Knot {
  require night < positions.size
  claim result.night == night and is_near(result.point, positions[night], tolerance)
  claim is_on_grid(result, tolerance)

  spacing = grid_spacing(tolerance)
  supplied = positions[night]
  Knot { night, point: Point { x: snap(supplied.x, spacing), y: snap(supplied.y, spacing) } }
}

// Returns the nearest grid line that's on the chart.
fn snap(coordinate: Coordinate, spacing: Length) -> Coordinate {
  require spacing >= 1
  claim result % spacing == 0 and -spacing < result - coordinate < spacing

  nearest = (coordinate + spacing / 2).floor_div(spacing) * spacing
  if nearest > edge { return nearest - spacing }
  if nearest < -edge { return nearest + spacing }
  nearest
}
