// An object's stored track: straight pieces that stay within a tolerance of its nightly positions.
// This says where a track is. fitting.stet makes one, and turning.stet measures its bends.
import ./calendar { Instant, Night, ms_per_day }
import ./chart { Point, are_within }

// Where one piece ends and the next begins.
pub data Knot { night: Night, point: Point }

pub data Track { knots: List<Knot> }
  where knots.size >= 2,
    knots[0].night == 0,
    every i in 1..knots.size { knots[i - 1].night < knots[i].night }

pub fn Track.last_night(self) -> Night { @knots[@knots.size - 1].night }

// Where the track is on one of its nights.
pub spec fn Track.at(self, night: Int) -> Point {
  piece = @knots.find_where(knot => knot.night >= night) else 0
  if piece == 0 { @knots[0].point } else { on_piece(@knots[piece - 1], @knots[piece], night) }
}

// Where it is between two nights.
pub spec fn Track.position(self, instant: Instant) -> Point {
  @at(instant.night).toward(@at(instant.night + 1), instant.ms, ms_per_day)
}

// Rule 1, for one object: every supplied position lies within the tolerance of its stored track.
pub spec fn Track.stands_for(self, positions: [Point], tolerance: Int) -> Bool {
  positions.size == @last_night() + 1
    and every night, supplied in positions { are_within(@at(night), supplied, tolerance) }
}

// Returns the track's position on each night from `first` to `last`, inclusive.
pub fn Track.path(self, first: Night, last: Night) -> List<Point> {
  require first <= last <= @last_night()
  claim result.size == last - first + 1
  claim every i in 0..result.size { result[i] == @at(first + i) }

  var points = List<Point>(), piece = 1
  points.reserve(last - first + 1)
  for night in first..last + 1 {
    invariant 1 <= piece < @knots.size and @knots[piece - 1].night <= night
    invariant points.size == night - first
    invariant every i in 0..points.size { points[i] == @at(first + i) }
    invariant piece == 1 or @knots[piece - 1].night < night

    while @knots[piece].night < night {
      invariant 1 <= piece < @knots.size and @knots[piece - 1].night <= night
      invariant piece == 1 or @knots[piece - 1].night < night

      piece += 1
    }

    proof is_at_piece(self, piece, night)
    points.push(on_piece(@knots[piece - 1], @knots[piece], night))
  }

  points
}

proof fn is_at_piece(stored: Track, piece: Int, night: Night) {
  require 1 <= piece < stored.knots.size and night <= stored.knots[piece].night
  require piece == 1 or stored.knots[piece - 1].night < night
  claim stored.at(night) == on_piece(stored.knots[piece - 1], stored.knots[piece], night)

  prove every i in 0..piece { stored.knots[i].night <= stored.knots[piece - 1].night }
}

pub fn on_piece(start: Knot, end: Knot, night: Night) -> Point {
  require start.night <= night <= end.night, start.night < end.night

  start.point.toward(end.point, night - start.night, end.night - start.night)
}
