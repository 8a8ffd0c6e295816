// How sharply a stored track turns, and how much that widens the search for its object.
import ./calendar { Instant, Night, ms_per_day }
import ./chart { Length, Point, ceil_sqrt, max_length, square }
import ./track { Track }

// How much a track's daily motion changes at a midnight, rounded up.
pub type Turn = Int where 0 <= it <= 2 * max_length

spec fn turn(before: Point, here: Point, after: Point) -> Turn {
  ceil_sqrt(squared_turn(before, here, after))
}

spec fn squared_turn(before: Point, here: Point, after: Point) -> Int {
  x = (after.x - here.x) - (here.x - before.x)
  y = (after.y - here.y) - (here.y - before.y)
  x * x + y * y
}

spec fn turn_at(stored: Track, night: Int) -> Turn {
  if 0 < night < stored.last_night() {
    turn(stored.at(night - 1), stored.at(night), stored.at(night + 1))
  } else {
    0
  }
}

pub spec fn turn_of_day(stored: Track, night: Int) -> Turn {
  opaque

  max(turn_at(stored, night), turn_at(stored, night + 1))
}

// The sum of the day's turn, for each millisecond since the first night.
pub spec fn turns_until(stored: Track, instant: Instant) -> Int {
  turns_before(stored, instant.night) * ms_per_day + turn_of_day(stored, instant.night) * instant.ms
}

pub spec fn turns_before(stored: Track, night: Int) -> Int {
  if night <= 0 {
    0
  } else {
    turns_before(stored, night - 1) + turn_of_day(stored, night - 1)
  }
}

pub proof fn turns_only_add_up(stored: Track, from: Instant, to: Instant) {
  require from.elapsed_ms() <= to.elapsed_ms()
  claim turns_until(stored, from) <= turns_until(stored, to)
}

// How far the object may be from `position`, on top of the tolerance.
pub spec fn widening_of(stored: Track, instant: Instant) -> Length {
  if instant.ms == 0 or instant.ms == ms_per_day {
    0
  } else {
    (turn_of_day(stored, instant.night) + 3) / 4
  }
}

pub fn widening_for(day_turn: Turn) -> Length { day_turn.ceil_div(4) }

pub fn widening_at(instant: Instant, day_turn: Turn) -> Length {
  if instant.is_midnight() { 0 } else { widening_for(day_turn) }
}

// Returns the first and last nights whose positions decide the turns of the days that run from
// night `first` to night `last`. That's one more on each side, where the track has it.
pub fn nights_around(first: Night, last: Night, last_night: Size) -> (Night, Size) {
  (max(first - 1, 0), min(last + 1, last_night))
}

// `path` is the part of the track that begins on night `from`.
pub proof fn has_turn_of_day(stored: Track, night: Night, path: [Point], from: Night) {
  require night < stored.last_night(), from <= max(night - 1, 0)
  require min(night + 2, stored.last_night()) < from + path.size <= stored.last_night() + 1
  require every i in 0..path.size { path[i] == stored.at(from + i) }

  claim sharpest_turn(path, night - from, night + 1 - from) == turn_of_day(stored, night)
}

// Returns the sharpest of the turns at `path[first..=last]`. The path's own ends have none.
pub fn sharpest_turn(path: [Point], first: Night, last: Night) -> Turn {
  require first <= last < path.size

  (from, to) = nights_around(first, last, path.size - 1)
  sharpest_inner_turn(path[from..to + 1])
}

fn sharpest_inner_turn(path: [Point]) -> Turn {
  claim every i in 1..path.size - 1 { turn(path[i - 1], path[i], path[i + 1]) <= result }
  claim result == 0
    or any i in 1..path.size - 1 { turn(path[i - 1], path[i], path[i + 1]) == result }

  var squared: i128 = 0
  for i in 1..path.size - 1 {
    invariant every j in 1..i { squared_turn(path[j - 1], path[j], path[j + 1]) <= squared }

    x = path[i - 1].x - 2 * path[i].x + path[i + 1].x
    y = path[i - 1].y - 2 * path[i].y + path[i + 1].y
    squared = max(squared, square(x) + square(y))
  }

  ceil_sqrt(squared)
}
