// Compares one stored track with all the sightings of one smudge.
part proofs/straight

import ./calendar { Instant, ms_per_day }
import ./catalog { Row }
import ./chart { Length, Point, Step, is_no_longer, square }
import ./proofs/lengths
import ./search { Leg, reach_for, rounding_margin }
import ./smudge { Sighting }
import ./stretch { Stretch }
import ./track { Track }
import ./turning

// A smudge's sightings, from the earliest to the latest.
pub data Trail { sightings: List<Sighting<Instant>> }
  where sightings.size >= 1,
    every sighting in sightings { sightings[0].time.elapsed_ms() <= sighting.time.elapsed_ms() }

// `drift_error` is for a whole day.
pub data Limits { radius: Length, match_radius: Length, place_error: Length, drift_error: Size }

// How well an object fits, from the best down. A match's drift agrees too.
pub type Standing = matches | agrees | differs | seen_once

// The distance is the length of the longest offset. Its square is exact, so ties are true ties.
pub data Comparison { standing: Standing, near_count: Size, squared_distance: i128 }

// Whether `check` would list the track for this sighting.
pub fn is_in_field(
  stored: Track,
  tolerance: Length,
  sighting: Sighting<Instant>,
  radius: Length,
) -> Bool {
  claim result == is_near(sighting, stored, tolerance, radius)

  day = Stretch.of_day(stored, sighting.time)
  day.reaches(sighting.time, sighting.place, reach_for(radius, tolerance))
}

pub fn compare(stored: Track, tolerance: Length, trail: Trail, limits: Limits) -> Comparison {
  claim result.is_true_to(stored, tolerance, trail, limits)

  sighting = trail.sightings
  days = Stretch(stored, sighting[0].time.night, sighting[sighting.size - 1].time.night)
  Comparison {
    standing: judge(days, tolerance, trail, limits),
    near_count: count_near(days, tolerance, trail, limits.radius),
    squared_distance: longest_offset_squared(days, trail),
  }
}

fn judge(days: Stretch, tolerance: Length, trail: Trail, limits: Limits) -> Standing {
  claim result == standing_of(days.track, tolerance, trail, limits)

  if trail.sightings.size == 1 { return :seen_once }
  if not drift_agrees(days, tolerance, trail, limits) { return :differs }
  radius = min(limits.radius, limits.match_radius)
  if stays_close(days, tolerance, trail, radius) { :matches } else { :agrees }
}

// A match gets no widening. That can be degrees, and a wrong match loses a discovery.
fn stays_close(days: Stretch, tolerance: Length, trail: Trail, radius: Length) -> Bool {
  claim result
    == every sighting in trail.sightings { is_close(sighting, days.track, tolerance, radius) }

  reach = reach_for(radius, tolerance)
  trail.sightings.all(sighting => days.position(sighting.time).is_within(reach, sighting.place))
}

fn count_near(days: Stretch, tolerance: Length, trail: Trail, radius: Length) -> Size {
  claim result == near_count_of(days.track, tolerance, trail, radius, trail.sightings.size)

  reach = reach_for(radius, tolerance)
  var count: Size = 0
  for done, sighting in trail.sightings {
    invariant count == near_count_of(days.track, tolerance, trail, radius, done)

    if days.reaches(sighting.time, sighting.place, reach) { count += 1 }
  }

  count
}

fn longest_offset_squared(days: Stretch, trail: Trail) -> i128 {
  claim is_longest(result, days.track, trail)

  var longest: i128 = 0
  for done, sighting in trail.sightings {
    invariant every i in 0..done { squared_offset(trail.sightings[i], days.track) <= longest }
    invariant (done == 0 and longest == 0)
      or any i in 0..done { squared_offset(trail.sightings[i], days.track) == longest }

    offset = offset_from(days, sighting)
    longest = max(longest, square(offset.x) + square(offset.y))
  }

  longest
}

fn drift_agrees(days: Stretch, tolerance: Length, trail: Trail, limits: Limits) -> Bool {
  claim result == keeps_pace(days.track, tolerance, trail, limits)

  earliest = trail.sightings[0]
  start = offset_from(days, earliest)
  for done in 1..trail.sightings.size {
    invariant every i in 1..done {
      is_within_allowance(days.track, tolerance, earliest, trail.sightings[i], limits)
    }

    later = trail.sightings[done]
    end = offset_from(days, later)
    allowed = allowance(days, tolerance, earliest.time, later.time, limits)
    if square(end.x - start.x) + square(end.y - start.y) > allowed * allowed { return false }
  }

  true
}

// How much an offset may change from one time to another. Both positions are rounded the same way,
// so one margin covers the two.
fn allowance(days: Stretch, tolerance: Length, from: Instant, to: Instant, limits: Limits) -> i128 {
  require from.elapsed_ms() <= to.elapsed_ms()
  claim result >= 0
  claim result == allowance_of(days.track, tolerance, from, to, limits)

  proof turning.turns_only_add_up(days.track, from, to)
  steady = i128(limits.drift_error + 2 * tolerance) * (to.elapsed_ms() - from.elapsed_ms())
  margin = (steady + days.turns_between(from, to) + ms_per_day - 1) / ms_per_day
  2 * limits.place_error + margin + rounding_margin
}

fn offset_from(days: Stretch, sighting: Sighting<Instant>) -> Step {
  position = days.position(sighting.time)
  Step { x: sighting.place.x - position.x, y: sighting.place.y - position.y }
}

// The rules are written out as README.md gives them, so that a slip in the code can't move them.
pub spec fn Comparison.is_true_to(
  self,
  stored: Track,
  tolerance: Int,
  trail: Trail,
  limits: Limits,
) -> Bool {
  opaque

  @standing == standing_of(stored, tolerance, trail, limits)
    and @near_count == near_count_of(stored, tolerance, trail, limits.radius, trail.sightings.size)
    and is_longest(@squared_distance, stored, trail)
}

pub spec fn is_near(
  sighting: Sighting<Instant>,
  stored: Track,
  tolerance: Int,
  radius: Int,
) -> Bool {
  opaque

  turning.reaches(stored, sighting.time, sighting.place, radius + tolerance + 2)
}

spec fn is_close(sighting: Sighting<Instant>, stored: Track, tolerance: Int, radius: Int) -> Bool {
  opaque

  track.is_near(stored.position(sighting.time), sighting.place, radius + tolerance + 2)
}

// How many of the sightings before `end` the track is near.
spec fn near_count_of(stored: Track, tolerance: Int, trail: Trail, radius: Int, end: Int) -> Int {
  latest = trail.sightings.get(end - 1) else return 0
  near_count_of(stored, tolerance, trail, radius, end - 1)
    + Int(is_near(latest, stored, tolerance, radius))
}

pub spec fn standing_of(stored: Track, tolerance: Int, trail: Trail, limits: Limits) -> Standing {
  opaque

  if trail.sightings.size == 1 { return :seen_once }
  if not keeps_pace(stored, tolerance, trail, limits) { return :differs }
  radius = min(limits.radius, limits.match_radius)
  is_always_close = every sighting in trail.sightings {
    is_close(sighting, stored, tolerance, radius)
  }

  if is_always_close { :matches } else { :agrees }
}

pub proof fn match_is_close(
  fit: Comparison,
  stored: Track,
  tolerance: Length,
  trail: Trail,
  limits: Limits,
) {
  require fit.is_true_to(stored, tolerance, trail, limits), fit.standing is :matches
  claim every sighting in trail.sightings {
    track.is_near(
      stored.position(sighting.time),
      sighting.place,
      limits.match_radius + tolerance + 2,
    )
  }
}

spec fn keeps_pace(stored: Track, tolerance: Int, trail: Trail, limits: Limits) -> Bool {
  every i in 1..trail.sightings.size {
    is_within_allowance(stored, tolerance, trail.sightings[0], trail.sightings[i], limits)
  }
}

spec fn is_within_allowance(
  stored: Track,
  tolerance: Int,
  earliest: Sighting<Instant>,
  later: Sighting<Instant>,
  limits: Limits,
) -> Bool {
  (start, end) = (offset_of(earliest, stored), offset_of(later, stored))
  allowed = allowance_of(stored, tolerance, earliest.time, later.time, limits)
  is_no_longer(end.x - start.x, end.y - start.y, allowed)
}

spec fn allowance_of(
  stored: Track,
  tolerance: Int,
  from: Instant,
  to: Instant,
  limits: Limits,
) -> Int {
  ms = (to.night - from.night) * ms_per_day + to.ms - from.ms
  turns = turning.turns_until(stored, to) - turning.turns_until(stored, from)
  margin = ((limits.drift_error + 2 * tolerance) * ms + turns).ceil_div(ms_per_day)
  2 * limits.place_error + margin + 2
}

spec fn is_longest(squared: Int, stored: Track, trail: Trail) -> Bool {
  opaque

  (every sighting in trail.sightings { squared_offset(sighting, stored) <= squared })
    and any sighting in trail.sightings { squared_offset(sighting, stored) == squared }
}

spec fn offset_of(sighting: Sighting<Instant>, stored: Track) -> Step {
  position = stored.position(sighting.time)
  Step { x: sighting.place.x - position.x, y: sighting.place.y - position.y }
}

spec fn squared_offset(sighting: Sighting<Instant>, stored: Track) -> Int {
  offset = offset_of(sighting, stored)
  offset.x * offset.x + offset.y * offset.y
}

// Whether it's within the place error and both radii of where the object was, if that moved
// straight between its supplied positions.
pub spec fn is_sighting_of(sighting: Sighting<Instant>, row: Row, limits: Limits) -> Bool {
  is_within(sighting, row, limits.place_error)
    and is_within(sighting, row, limits.radius)
    and is_within(sighting, row, limits.match_radius)
}

spec fn is_within(sighting: Sighting<Instant>, row: Row, limit: Int) -> Bool {
  search.supplied_leg(row, sighting.time) is some(leg)
    and search.is_truly_within(leg, sighting.time.ms, sighting.place, limit)
}
