// Why the search's tests, widened by the tolerance and the turn, lose nothing that was in range.
part of search

// What rule 1 says of one day.
pub spec fn stands_for(stored: Leg, supplied: Leg, tolerance: Int) -> Bool {
  are_within(stored.start, supplied.start, tolerance)
    and are_within(stored.end, supplied.end, tolerance)
}

// Rule 2, once the track is decoded: an object that was within the radius is kept, even with no
// widening.
pub proof fn is_never_dropped(
  stored: Leg,
  supplied: Leg,
  sighting: Sighting<Instant>,
  radius: Length,
  tolerance: Length,
) {
  require stands_for(stored, supplied, tolerance)
  require supplied.is_exactly_within(sighting.time.ms, sighting.place, radius)
  claim are_within(stored.position(sighting.time), sighting.place, reach_for(radius, tolerance))

  position = stored.position(sighting.time)
  margin = tolerance + rounding_margin
  error_is_bounded_all_day(stored, supplied, sighting.time, tolerance)
  limits_add_up(supplied, sighting.time.ms, position, margin, sighting.place, radius)
}

// The same, for an object that strayed from its stored track to `point`.
proof fn stray_is_never_dropped(
  stored: Leg,
  point: Point,
  sighting: Sighting<Instant>,
  radius: Length,
  tolerance: Length,
  widening: Length,
) {
  require stored.is_exactly_within(sighting.time.ms, point, tolerance + widening)
  require are_within(point, sighting.place, radius)

  spec position = stored.position(sighting.time)
  claim are_within(position, sighting.place, reach_for(radius, tolerance) + widening)

  error_is_bounded_all_day(stored, stored, sighting.time, 0)
  limits_add_up(stored, sighting.time.ms, position, rounding_margin, point, tolerance + widening)
  lengths.triangle(
    position.x - point.x,
    position.y - point.y,
    rounding_margin + tolerance + widening,
    point.x - sighting.place.x,
    point.y - sighting.place.y,
    radius,
  )
}

// Two points are no further apart than their two distances from one object.
proof fn limits_add_up(leg: Leg, ms: Int, a: Point, a_limit: Int, b: Point, b_limit: Int) {
  require leg.is_exactly_within(ms, a, a_limit), leg.is_exactly_within(ms, b, b_limit)
  claim are_within(a, b, a_limit + b_limit)

  true_x = blend(leg.start.x, leg.end.x, ms)
  true_y = blend(leg.start.y, leg.end.y, ms)
  lengths.triangle(
    a.x * ms_per_day - true_x,
    a.y * ms_per_day - true_y,
    a_limit * ms_per_day,
    true_x - b.x * ms_per_day,
    true_y - b.y * ms_per_day,
    b_limit * ms_per_day,
  )
}

// Between two nights, the error is a blend of those nights' errors, plus the rounding.
proof fn error_is_bounded_all_day(stored: Leg, supplied: Leg, instant: Instant, tolerance: Length) {
  require stands_for(stored, supplied, tolerance)
  claim supplied.is_exactly_within(
    instant.ms,
    stored.position(instant),
    tolerance + rounding_margin,
  )

  (gone, left) = (instant.ms, ms_per_day - instant.ms)
  (start_x, start_y) = (stored.start.x - supplied.start.x, stored.start.y - supplied.start.y)
  (end_x, end_y) = (stored.end.x - supplied.end.x, stored.end.y - supplied.end.y)
  lengths.scale(start_x, start_y, tolerance, left)
  lengths.scale(end_x, end_y, tolerance, gone)  // The two weights add up to one day.
  lengths.triangle(
    start_x * left,
    start_y * left,
    tolerance * left,
    end_x * gone,
    end_y * gone,
    tolerance * gone,
  )

  position = stored.position(instant)
  rounding_x = position.x * ms_per_day - blend(stored.start.x, stored.end.x, gone)
  rounding_y = position.y * ms_per_day - blend(stored.start.y, stored.end.y, gone)
  lengths.inside_square(rounding_x, rounding_y, ms_per_day)
  lengths.triangle(
    blend(start_x, end_x, gone),
    blend(start_y, end_y, gone),
    tolerance * ms_per_day,
    rounding_x,
    rounding_y,
    2 * ms_per_day,
  )
}

// Rule 4: an object that moved as the observer saw is never marked as differing.
pub proof fn true_drift_agrees(
  stored: Leg,
  supplied: Leg,
  drift: Drift,
  tolerance: Length,
  turn: Turn,
) {
  require stands_for(stored, supplied, tolerance)
  require is_no_longer(
    supplied.end.x - supplied.start.x - drift.step.x,
    supplied.end.y - supplied.start.y - drift.step.y,
    drift.error,
  )
  claim drift.agrees_with(stored.step(), tolerance, turn)

  (start_x, start_y) = (supplied.start.x - stored.start.x, supplied.start.y - stored.start.y)
  (end_x, end_y) = (stored.end.x - supplied.end.x, stored.end.y - supplied.end.y)
  (seen_x, seen_y) = (supplied.step().x - drift.step.x, supplied.step().y - drift.step.y)
  lengths.triangle(start_x, start_y, tolerance, end_x, end_y, tolerance)
  lengths.triangle(
    start_x + end_x,
    start_y + end_y,
    2 * tolerance,
    seen_x,
    seen_y,
    drift.error + turn,
  )
}

proof fn comes_within_reach(
  built: Built,
  number: Size,
  sighting: Sighting<Instant>,
  radius: Length,
) {
  require number < built.objects.size

  spec object = built.objects[number]
  spec tolerance = built.header.layout.tolerance
  claim if has_to_be_listed(object, sighting, radius) {
    stored_is_within_widened(object.track, sighting, radius + tolerance + 2)
  }

  stored = stored_leg(object.track, sighting.time)
  widening = turning.widening_of(object.track, sighting.time)
  prove every point: Point {
    if strayed_into_radius(object, point, sighting, radius) {
      stored_is_within_widened(object.track, sighting, radius + tolerance + 2)
    }
  } by {
    stray_is_never_dropped(stored, point, sighting, radius, tolerance, widening)
  }

  if supplied_leg(object.row, sighting.time) is some(supplied)
      and supplied_is_within(object.row, sighting, radius) {
    is_never_dropped(stored, supplied, sighting, radius, tolerance)
  }
}

proof fn keeps_its_drift(built: Built, number: Size, instant: Instant, drift: Drift?) {
  require number < built.objects.size

  spec row = built.objects[number].row
  spec stored = stored_leg(built.objects[number].track, instant)
  spec tolerance = built.header.layout.tolerance
  spec turn = turning.turn_of_day(built.objects[number].track, instant.night)
  claim if drift is some(observed) and moved_as_seen(row, instant, observed) {
    observed.agrees_with(stored.step(), tolerance, turn)
  }

  if supplied_leg(row, instant) is some(supplied)
      and drift is some(observed)
      and moved_as_seen(row, instant, observed) {
    true_drift_agrees(stored, supplied, observed, tolerance, turn)
  }
}
