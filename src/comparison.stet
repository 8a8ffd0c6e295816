// Compares one stored track with all the sightings of one smudge.
part proofs/straight

import ./calendar { Instant, ms_per_day }
import ./catalog { Row }
import ./chart { Length, Point, Step, is_no_longer, square }
import ./proofs/lengths
import ./search { Leg, reach_for, rounding_margin }
import ./stretch { Stretch }
import ./track { Track }
import ./turning

// A sighting whose time is inside the catalog.
pub data Observation { instant: Instant, place: Point }

// A smudge's sightings, from the earliest to the latest.
pub data Trail { observations: List<Observation> }
  where observations.size >= 1,
    every seen in observations {
      observations[0].instant.elapsed_ms() <= seen.instant.elapsed_ms()
    }

// `drift_error` is for a whole day.
pub data Limits { radius: Length, match_radius: Length, place_error: Length, drift_error: Size }

// How well an object fits, from the best down. A match's drift agrees too.
pub type Standing = matches | agrees | differs | seen_once

// The distance is the length of the longest offset. Its square is exact, so ties are true ties.
pub data Comparison { standing: Standing, near_count: Size, squared_distance: i128 }

// Whether `check` would list the track for this sighting.
pub fn is_in_field(stored: Track, tolerance: Length, seen: Observation, radius: Length) -> Bool {
  claim result == seen.is_near(stored, tolerance, radius)

  day = Stretch(stored, seen.instant.night, seen.instant.night)
  day.reaches(seen.instant, seen.place, reach_for(radius, tolerance))
}

pub fn compare(stored: Track, tolerance: Length, trail: Trail, limits: Limits) -> Comparison {
  claim result.is_true_to(stored, tolerance, trail, limits)

  seen = trail.observations
  days = Stretch(stored, seen[0].instant.night, seen[seen.size - 1].instant.night)
  Comparison {
    standing: judge(days, tolerance, trail, limits),
    near_count: count_near(days, tolerance, trail, limits.radius),
    squared_distance: longest_offset_squared(days, trail),
  }
}

fn judge(days: Stretch, tolerance: Length, trail: Trail, limits: Limits) -> Standing {
  claim result == standing_of(days.track, tolerance, trail, limits)

  if trail.observations.size == 1 { return :seen_once }
  if not drift_agrees(days, tolerance, trail, limits) { return :differs }
  radius = min(limits.radius, limits.match_radius)
  if stays_close(days, tolerance, trail, radius) { :matches } else { :agrees }
}

// A match gets no widening. That can be degrees, and a wrong match loses a discovery.
fn stays_close(days: Stretch, tolerance: Length, trail: Trail, radius: Length) -> Bool {
  claim result == every seen in trail.observations { seen.is_close(days.track, tolerance, radius) }

  reach = reach_for(radius, tolerance)
  trail.observations.all(seen => days.position(seen.instant).is_within(reach, seen.place))
}

fn count_near(days: Stretch, tolerance: Length, trail: Trail, radius: Length) -> Size {
  claim result == near_count_of(days.track, tolerance, trail, radius, trail.observations.size)

  reach = reach_for(radius, tolerance)
  var count: Size = 0
  for done, seen in trail.observations {
    invariant count == near_count_of(days.track, tolerance, trail, radius, done)

    if days.reaches(seen.instant, seen.place, reach) { count += 1 }
  }

  count
}

fn longest_offset_squared(days: Stretch, trail: Trail) -> i128 {
  claim is_longest(result, days.track, trail)

  var longest: i128 = 0
  for done, seen in trail.observations {
    invariant every i in 0..done { trail.observations[i].squared_offset(days.track) <= longest }
    invariant (done == 0 and longest == 0)
      or any i in 0..done { trail.observations[i].squared_offset(days.track) == longest }

    offset = seen.offset_from(days.position(seen.instant))
    longest = max(longest, square(offset.x) + square(offset.y))
  }

  longest
}

fn drift_agrees(days: Stretch, tolerance: Length, trail: Trail, limits: Limits) -> Bool {
  claim result == keeps_pace(days.track, tolerance, trail, limits)

  earliest = trail.observations[0]
  start = earliest.offset_from(days.position(earliest.instant))
  for done in 1..trail.observations.size {
    invariant every i in 1..done {
      is_within_allowance(days.track, tolerance, earliest, trail.observations[i], limits)
    }

    later = trail.observations[done]
    end = later.offset_from(days.position(later.instant))
    allowed = allowance(days, tolerance, earliest.instant, later.instant, limits)
    if square(end.x - start.x) + square(end.y - start.y) > allowed * allowed { return false }
  }

  true
}

// How much an offset may change from one time to another. Both positions are rounded the same way,
// so one margin covers the two.
fn allowance(days: Stretch, tolerance: Length, from: Instant, to: Instant, limits: Limits) -> i128 {
  require from.elapsed_ms() <= to.elapsed_ms()
  claim result >= 0
  claim result == allowance_of(days.track, tolerance, from, to, limits)

  proof turning.turns_only_add_up(days.track, from, to)
  steady = i128(limits.drift_error + 2 * tolerance) * (to.elapsed_ms() - from.elapsed_ms())
  margin = (steady + days.turns_between(from, to) + ms_per_day - 1) / ms_per_day
  2 * limits.place_error + margin + rounding_margin
}

fn Observation.offset_from(self, position: Point) -> Step {
  Step { x: @place.x - position.x, y: @place.y - position.y }
}

// The rules are written out as README.md gives them, so that a slip in the code can't move them.
pub spec fn Comparison.is_true_to(
  self,
  stored: Track,
  tolerance: Int,
  trail: Trail,
  limits: Limits,
) -> Bool {
  opaque

  @standing == standing_of(stored, tolerance, trail, limits)
    and @near_count
      == near_count_of(stored, tolerance, trail, limits.radius, trail.observations.size)
    and is_longest(@squared_distance, stored, trail)
}

pub spec fn Observation.is_near(self, stored: Track, tolerance: Int, radius: Int) -> Bool {
  opaque

  turning.reaches(stored, @instant, @place, radius + tolerance + 2)
}

spec fn Observation.is_close(self, stored: Track, tolerance: Int, radius: Int) -> Bool {
  opaque

  track.is_near(stored.position(@instant), @place, radius + tolerance + 2)
}

// How many of the sightings before `end` the track is near.
spec fn near_count_of(stored: Track, tolerance: Int, trail: Trail, radius: Int, end: Int) -> Int {
  latest = trail.observations.get(end - 1) else return 0
  near_count_of(stored, tolerance, trail, radius, end - 1)
    + Int(latest.is_near(stored, tolerance, radius))
}

pub spec fn standing_of(stored: Track, tolerance: Int, trail: Trail, limits: Limits) -> Standing {
  opaque

  if trail.observations.size == 1 { return :seen_once }
  if not keeps_pace(stored, tolerance, trail, limits) { return :differs }
  radius = min(limits.radius, limits.match_radius)
  is_always_close = every seen in trail.observations { seen.is_close(stored, tolerance, radius) }
  if is_always_close { :matches } else { :agrees }
}

pub proof fn match_is_close(
  fit: Comparison,
  stored: Track,
  tolerance: Length,
  trail: Trail,
  limits: Limits,
) {
  require fit.is_true_to(stored, tolerance, trail, limits), fit.standing is :matches
  claim every seen in trail.observations {
    track.is_near(stored.position(seen.instant), seen.place, limits.match_radius + tolerance + 2)
  }
}

spec fn keeps_pace(stored: Track, tolerance: Int, trail: Trail, limits: Limits) -> Bool {
  every i in 1..trail.observations.size {
    is_within_allowance(stored, tolerance, trail.observations[0], trail.observations[i], limits)
  }
}

spec fn is_within_allowance(
  stored: Track,
  tolerance: Int,
  earliest: Observation,
  later: Observation,
  limits: Limits,
) -> Bool {
  (start, end) = (earliest.offset(stored), later.offset(stored))
  allowed = allowance_of(stored, tolerance, earliest.instant, later.instant, limits)
  is_no_longer(end.x - start.x, end.y - start.y, allowed)
}

spec fn allowance_of(
  stored: Track,
  tolerance: Int,
  from: Instant,
  to: Instant,
  limits: Limits,
) -> Int {
  ms = (to.night - from.night) * ms_per_day + to.ms - from.ms
  turns = turning.turns_until(stored, to) - turning.turns_until(stored, from)
  margin = ((limits.drift_error + 2 * tolerance) * ms + turns).ceil_div(ms_per_day)
  2 * limits.place_error + margin + 2
}

spec fn is_longest(squared: Int, stored: Track, trail: Trail) -> Bool {
  opaque

  (every seen in trail.observations { seen.squared_offset(stored) <= squared })
    and any seen in trail.observations { seen.squared_offset(stored) == squared }
}

spec fn Observation.offset(self, stored: Track) -> Step {
  position = stored.position(@instant)
  Step { x: @place.x - position.x, y: @place.y - position.y }
}

spec fn Observation.squared_offset(self, stored: Track) -> Int {
  offset = @offset(stored)
  offset.x * offset.x + offset.y * offset.y
}

// Whether it's within the place error and both radii of where the object was, if that moved
// straight between its supplied positions.
pub spec fn Observation.is_of(self, row: Row, limits: Limits) -> Bool {
  @is_within(row, limits.place_error)
    and @is_within(row, limits.radius)
    and @is_within(row, limits.match_radius)
}

spec fn Observation.is_within(self, row: Row, limit: Int) -> Bool {
  search.supplied_leg(row, @instant) is some(leg)
    and search.is_truly_within(leg, @instant.ms, @place, limit)
}
