// Compares one stored track with all the sightings of one smudge.
part proofs/straight

import ./calendar { Instant, ms_per_day }
import ./catalog { Row }
import ./chart { Length, Point, Step, is_no_longer, square }
import ./nearness {
  Leg, blend, stored_is_within_unwidened, stored_is_within_widened, stored_leg, supplied_is_within,
}
import ./proofs/lengths
import ./search { reach_for, rounding_margin }
import ./smudge { Sighting }
import ./stretch { Stretch }
import ./track { Track }
import ./turning

// A smudge's sightings, from the earliest to the latest.
pub data Trail { sightings: List<Sighting<Instant>> }
  where sightings.size >= 1,
    every sighting in sightings { sightings[0].time.elapsed_ms() <= sighting.time.elapsed_ms() }

// `drift_error` is for a whole day.
pub data Limits { radius: Length, match_radius: Length, place_error: Length, drift_error: Size }

// How well an object fits, from the best down. A match's drift agrees too.
pub type Standing = matches | agrees | differs | seen_once

// `near_count` is how many sightings have the stored track within the radius, widened.
// The distance is the length of the longest offset. Its square is exact, so ties are true ties.
pub data Comparison { standing: Standing, near_count: Size, squared_distance: i128 }

pub fn compare(stored: Track, tolerance: Length, trail: Trail, limits: Limits) -> Comparison {
  claim result.is_true_to(stored, tolerance, trail, limits)

  sightings = trail.sightings
  days = Stretch(stored, sightings[0].time.night, sightings[sightings.size - 1].time.night)
  Comparison {
    standing: judge(days, tolerance, trail, limits),
    near_count: count_near(days, tolerance, trail, limits.radius),
    squared_distance: longest_offset_squared(days, trail),
  }
}

fn judge(days: Stretch, tolerance: Length, trail: Trail, limits: Limits) -> Standing {
  claim result == standing_of(days.track, tolerance, trail, limits)

  if trail.sightings.size == 1 { return :seen_once }
  if not drift_agrees(days, tolerance, trail, limits) { return :differs }

  // A match gets no widening. That can be degrees, and a wrong match loses a discovery.
  reach = reach_for(min(limits.radius, limits.match_radius), tolerance)
  is_match = trail.sightings.all(sighting => days.stored_is_within_unwidened(sighting, reach))
  if is_match { :matches } else { :agrees }
}

fn count_near(days: Stretch, tolerance: Length, trail: Trail, radius: Length) -> Size {
  claim result == near_count_of(days.track, tolerance, trail, radius, trail.sightings.size)

  reach = reach_for(radius, tolerance)
  var count: Size = 0
  for done, sighting in trail.sightings {
    invariant count == near_count_of(days.track, tolerance, trail, radius, done)

    if days.stored_is_within_widened(sighting, reach) { count += 1 }
  }

  count
}

fn longest_offset_squared(days: Stretch, trail: Trail) -> i128 {
  claim is_longest(result, days.track, trail)

  var longest: i128 = 0
  for done, sighting in trail.sightings {
    // No offset so far is longer, and one is just as long.
    invariant every i in 0..done { squared_offset(trail.sightings[i], days.track) <= longest }
    invariant (done == 0 and longest == 0)
      or any i in 0..done { squared_offset(trail.sightings[i], days.track) == longest }

    offset = offset_from(days, sighting)
    longest = max(longest, square(offset.x) + square(offset.y))
  }

  longest
}

fn drift_agrees(days: Stretch, tolerance: Length, trail: Trail, limits: Limits) -> Bool {
  claim result == keeps_pace(days.track, tolerance, trail, limits)

  earliest = trail.sightings[0]
  start = offset_from(days, earliest)
  for done in 1..trail.sightings.size {
    invariant every i in 1..done {
      is_within_allowance(days.track, tolerance, earliest, trail.sightings[i], limits)
    }

    later = trail.sightings[done]
    end = offset_from(days, later)
    allowed = allowance(days, tolerance, earliest.time, later.time, limits)
    if square(end.x - start.x) + square(end.y - start.y) > allowed * allowed { return false }
  }

  true
}

// How much an offset may change from one time to another. Both positions are rounded the same way,
// so one margin covers the two.
fn allowance(days: Stretch, tolerance: Length, from: Instant, to: Instant, limits: Limits) -> i128 {
  require from.elapsed_ms() <= to.elapsed_ms()
  claim result >= 0
  claim result == allowance_of(days.track, tolerance, from, to, limits)

  proof turning.turns_only_add_up(days.track, from, to)
  steady = i128(limits.drift_error + 2 * tolerance) * (to.elapsed_ms() - from.elapsed_ms())
  margin = (steady + days.turns_between(from, to) + ms_per_day - 1) / ms_per_day
  2 * limits.place_error + margin + rounding_margin
}

fn offset_from(days: Stretch, sighting: Sighting<Instant>) -> Step {
  position = days.position(sighting.time)
  Step { x: sighting.place.x - position.x, y: sighting.place.y - position.y }
}

// The rules are written out as README.md and NOTES.md give them, so that a slip in the code can't
// move them.
pub spec fn Comparison.is_true_to(
  self,
  stored: Track,
  tolerance: Int,
  trail: Trail,
  limits: Limits,
) -> Bool {
  opaque

  @standing == standing_of(stored, tolerance, trail, limits)
    and @near_count == near_count_of(stored, tolerance, trail, limits.radius, trail.sightings.size)
    and is_longest(@squared_distance, stored, trail)
}

// How many of the sightings before `end` have the stored track within the radius, widened.
spec fn near_count_of(stored: Track, tolerance: Int, trail: Trail, radius: Int, end: Int) -> Int {
  latest = trail.sightings.get(end - 1) else return 0
  near_count_of(stored, tolerance, trail, radius, end - 1)
    + Int(stored_is_within_widened(stored, latest, radius + tolerance + 2))
}

pub spec fn standing_of(stored: Track, tolerance: Int, trail: Trail, limits: Limits) -> Standing {
  opaque

  if trail.sightings.size == 1 { return :seen_once }
  if not keeps_pace(stored, tolerance, trail, limits) { return :differs }
  radius = min(limits.radius, limits.match_radius)
  is_match = every sighting in trail.sightings {
    stored_is_within_unwidened(stored, sighting, radius + tolerance + 2)
  }

  if is_match { :matches } else { :agrees }
}

pub proof fn match_needs_no_widening(
  fit: Comparison,
  stored: Track,
  tolerance: Length,
  trail: Trail,
  limits: Limits,
) {
  require fit.is_true_to(stored, tolerance, trail, limits), fit.standing is :matches
  claim every sighting in trail.sightings {
    stored_is_within_unwidened(stored, sighting, limits.match_radius + tolerance + 2)
  }
}

spec fn keeps_pace(stored: Track, tolerance: Int, trail: Trail, limits: Limits) -> Bool {
  every i in 1..trail.sightings.size {
    is_within_allowance(stored, tolerance, trail.sightings[0], trail.sightings[i], limits)
  }
}

spec fn is_within_allowance(
  stored: Track,
  tolerance: Int,
  earliest: Sighting<Instant>,
  later: Sighting<Instant>,
  limits: Limits,
) -> Bool {
  (start, end) = (offset_of(earliest, stored), offset_of(later, stored))
  allowed = allowance_of(stored, tolerance, earliest.time, later.time, limits)
  is_no_longer(end.x - start.x, end.y - start.y, allowed)
}

spec fn allowance_of(
  stored: Track,
  tolerance: Int,
  from: Instant,
  to: Instant,
  limits: Limits,
) -> Int {
  ms = (to.night - from.night) * ms_per_day + to.ms - from.ms
  turns = turning.turns_until(stored, to) - turning.turns_until(stored, from)
  margin = ((limits.drift_error + 2 * tolerance) * ms + turns).ceil_div(ms_per_day)
  2 * limits.place_error + margin + 2
}

spec fn is_longest(squared: Int, stored: Track, trail: Trail) -> Bool {
  opaque

  (every sighting in trail.sightings { squared_offset(sighting, stored) <= squared })
    and any sighting in trail.sightings { squared_offset(sighting, stored) == squared }
}

spec fn offset_of(sighting: Sighting<Instant>, stored: Track) -> Step {
  position = stored.position(sighting.time)
  Step { x: sighting.place.x - position.x, y: sighting.place.y - position.y }
}

spec fn squared_offset(sighting: Sighting<Instant>, stored: Track) -> Int {
  offset = offset_of(sighting, stored)
  offset.x * offset.x + offset.y * offset.y
}

// Whether it's within the place error and both radii of where the object was, if that moved
// straight between its supplied positions.
pub spec fn is_sighting_of(sighting: Sighting<Instant>, row: Row, limits: Limits) -> Bool {
  supplied_is_within(row, sighting, limits.place_error)
    and supplied_is_within(row, sighting, limits.radius)
    and supplied_is_within(row, sighting, limits.match_radius)
}
