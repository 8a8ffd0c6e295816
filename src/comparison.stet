// Compares one stored track with all the sightings of one smudge.
import ./calendar { Instant, ms_per_day }
import ./chart { Length, Point, Step, square }
import ./search { reach_for, rounding_margin }
import ./stretch { Stretch }
import ./track { Track }

// A sighting whose time is inside the catalog.
pub data Observation { instant: Instant, place: Point }

// A smudge's sightings, from the earliest to the latest.
pub data Trail { observations: List<Observation> } where observations.size >= 1

// `drift_error` is for a whole day.
pub data Limits { radius: Length, match_radius: Length, place_error: Length, drift_error: Size }

// How well an object fits, from the best down. A match's drift agrees too.
pub type Standing = matches | agrees | differs | seen_once

// The distance is the length of the longest offset. Its square is exact, so ties are true ties.
pub data Comparison { standing: Standing, near_count: Size, squared_distance: i128 }

pub fn compare(stored: Track, tolerance: Length, trail: Trail, limits: Limits) -> Comparison {
  seen = trail.observations
  days = Stretch(stored, seen[0].instant.night, seen[seen.size - 1].instant.night)
  Comparison {
    standing: judge(days, tolerance, trail, limits),
    near_count: count_near(days, trail, reach_for(limits.radius, tolerance)),
    squared_distance: longest_offset_squared(days, trail),
  }
}

fn judge(days: Stretch, tolerance: Length, trail: Trail, limits: Limits) -> Standing {
  if trail.observations.size == 1 { return :seen_once }
  if not drift_agrees(days, tolerance, trail, limits) { return :differs }
  reach = reach_for(min(limits.radius, limits.match_radius), tolerance)
  if count_near(days, trail, reach) == trail.observations.size { :matches } else { :agrees }
}

fn count_near(days: Stretch, trail: Trail, reach: Size) -> Size {
  trail.observations.count(seen => days.reaches(seen.instant, seen.place, reach))
}

fn longest_offset_squared(days: Stretch, trail: Trail) -> i128 {
  var longest: i128 = 0
  for seen in trail.observations {
    offset = seen.offset_from(days.position(seen.instant))
    longest = max(longest, square(offset.x) + square(offset.y))
  }

  longest
}

fn drift_agrees(days: Stretch, tolerance: Length, trail: Trail, limits: Limits) -> Bool {
  earliest = trail.observations[0]
  start = earliest.offset_from(days.position(earliest.instant))
  for later in trail.observations[1..] {
    end = later.offset_from(days.position(later.instant))
    allowed = allowance(days, tolerance, earliest.instant, later.instant, limits)
    if square(end.x - start.x) + square(end.y - start.y) > allowed * allowed { return false }
  }

  true
}

// How much an offset may change from one time to another. Both positions are rounded the same way,
// so one margin covers the two.
fn allowance(days: Stretch, tolerance: Length, from: Instant, to: Instant, limits: Limits) -> i128 {
  steady = i128(limits.drift_error + 2 * tolerance) * (to.elapsed_ms() - from.elapsed_ms())
  margin = (steady + days.turns_between(from, to) + ms_per_day - 1) / ms_per_day
  2 * limits.place_error + margin + rounding_margin
}

fn Observation.offset_from(self, position: Point) -> Step {
  Step { x: @place.x - position.x, y: @place.y - position.y }
}
