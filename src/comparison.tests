import ./calendar { max_nights }
import ./chart { edge, max_length }
import ./fixtures { exact, track_along_x }
import ./track { Knot }

fn at_hour(hour: Int, x: Int, y: Int) -> Sighting<Instant> {
  time = Instant { night: hour / 24, ms: hour % 24 * 3_600_000 }
  Sighting { time, place: Point { x, y } }
}

test "one sighting has no drift, and is never a match" {
  expect compare(track_along_x([0, 2400]), 0, Trail { sightings: [at_hour(1, 100, 0)] }, exact)
    == Comparison { standing: :seen_once, near_count: 1, squared_distance: 0 }
}

test "the distance is the longest offset, even from a sighting that isn't near" {
  trail = Trail { sightings: [at_hour(0, 0, 10), at_hour(1, 400, -400), at_hour(2, 200, 0)] }
  expect compare(track_along_x([0, 2400]), 0, trail, Limits { ..exact, radius: 10 })
    == Comparison { standing: :differs, near_count: 2, squared_distance: 500 * 500 }
}

test "an allowance, worked by hand" {
  // The days' turns are 0, 2400 and 2400. The sightings have 2 hours of the first, 24 of the
  // second and 1 of the third, and the drift error and twice the tolerance add 10 and 2 an hour.
  stored = track_along_x([0, 0, 0, 2400])
  limits = Limits { ..exact, place_error: 7, drift_error: 240 }
  allowed = 2 * 7 + 27 * 12 + 25 * 100 + 2
  for (y, standing) in [(allowed, Standing.agrees), (allowed + 1, Standing.differs)] {
    trail = Trail { sightings: [at_hour(22, 0, 0), at_hour(49, 100, y)] }
    expect compare(stored, 24, trail, limits).standing == standing
  }
}

test "a match's stored track is within the smaller radius of every sighting, unwidened" {
  (radius, match_radius) = each((100, 900), (900, 100))
  limits = Limits { ..exact, radius, match_radius, place_error: 100 }
  for (y, standing) in [(112, Standing.matches), (113, Standing.agrees)] {
    trail = Trail { sightings: [at_hour(0, 0, 0), at_hour(1, 0, y), at_hour(2, 0, 0)] }
    expect compare(track_along_x([0, 0]), 10, trail, limits).standing == standing
  }
}

test "the largest limits over the longest catalog don't overflow" {
  corner = Point { x: -edge, y: -edge }
  ends = [0, max_nights - 1].map(night => Knot { night, point: corner })
  trail = Trail { sightings: [at_hour(0, 0, 0), at_hour(24 * (max_nights - 1) - 1, edge, edge)] }
  limits = Limits { ..exact, place_error: max_length, drift_error: 24 * max_length }
  expect compare(Track { knots: ends }, max_length, trail, limits)
    == Comparison { standing: :matches, near_count: 2, squared_distance: 2 * square(2 * edge) }
}
