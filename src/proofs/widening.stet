// Why the search's tests, widened by the tolerance, lose nothing that the catalog would pass.
part of search

// What rule 1 says of one day.
pub spec fn stands_for(stored: Leg, supplied: Leg, tolerance: Int) -> Bool {
  is_near(stored.start, supplied.start, tolerance) and is_near(stored.end, supplied.end, tolerance)
}

// Rule 2, once the track is decoded: an object that was within the radius is kept.
pub proof fn is_never_dropped(
  stored: Leg,
  supplied: Leg,
  instant: Instant,
  sighting: Sighting,
  tolerance: Length,
) {
  require stands_for(stored, supplied, tolerance)
  require is_truly_within(supplied, instant.ms, sighting.place, sighting.radius)
  claim stored.is_in_field(instant, sighting, tolerance)

  position = stored.position(instant)
  true_x = blend(supplied.start.x, supplied.end.x, instant.ms)
  true_y = blend(supplied.start.y, supplied.end.y, instant.ms)
  stays_near_all_day(stored, supplied, instant, tolerance)
  lengths.triangle(
    position.x * ms_per_day - true_x,
    position.y * ms_per_day - true_y,
    (tolerance + rounding_margin) * ms_per_day,
    true_x - sighting.place.x * ms_per_day,
    true_y - sighting.place.y * ms_per_day,
    sighting.radius * ms_per_day,
  )
}

// Between two nights, the error is a blend of those nights' errors, plus the rounding.
proof fn stays_near_all_day(stored: Leg, supplied: Leg, instant: Instant, tolerance: Length) {
  require stands_for(stored, supplied, tolerance)
  claim is_truly_within(supplied, instant.ms, stored.position(instant), tolerance + rounding_margin)

  (gone, left) = (instant.ms, ms_per_day - instant.ms)
  (start_x, start_y) = (stored.start.x - supplied.start.x, stored.start.y - supplied.start.y)
  (end_x, end_y) = (stored.end.x - supplied.end.x, stored.end.y - supplied.end.y)
  lengths.scale(start_x, start_y, tolerance, left)
  lengths.scale(end_x, end_y, tolerance, gone)  // The two weights add up to one day.
  lengths.triangle(
    start_x * left,
    start_y * left,
    tolerance * left,
    end_x * gone,
    end_y * gone,
    tolerance * gone,
  )

  position = stored.position(instant)
  rounding_x = position.x * ms_per_day - blend(stored.start.x, stored.end.x, gone)
  rounding_y = position.y * ms_per_day - blend(stored.start.y, stored.end.y, gone)
  lengths.inside_square(rounding_x, rounding_y, ms_per_day)
  lengths.triangle(
    blend(start_x, end_x, gone),
    blend(start_y, end_y, gone),
    tolerance * ms_per_day,
    rounding_x,
    rounding_y,
    2 * ms_per_day,
  )
}

// Rule 4: an object that moved as the observer saw is never marked as differing.
pub proof fn true_drift_agrees(stored: Leg, supplied: Leg, drift: Drift, tolerance: Length) {
  require stands_for(stored, supplied, tolerance)
  require is_no_longer(
    supplied.end.x - supplied.start.x - drift.step.x,
    supplied.end.y - supplied.start.y - drift.step.y,
    drift.error,
  )
  claim stored.agrees_with(drift, tolerance)

  (start_x, start_y) = (supplied.start.x - stored.start.x, supplied.start.y - stored.start.y)
  (end_x, end_y) = (stored.end.x - supplied.end.x, stored.end.y - supplied.end.y)
  (seen_x, seen_y) = (supplied.step().x - drift.step.x, supplied.step().y - drift.step.y)
  lengths.triangle(start_x, start_y, tolerance, end_x, end_y, tolerance)
  lengths.triangle(start_x + end_x, start_y + end_y, 2 * tolerance, seen_x, seen_y, drift.error)
}

proof fn comes_within_reach(built: Built, number: Size, instant: Instant, sighting: Sighting) {
  require number < built.objects.size

  spec object = built.objects[number]
  spec tolerance = built.header.layout.tolerance
  claim if was_in_radius(object.row, instant, sighting) {
    object.track.position(instant).is_within(sighting.reach(tolerance), sighting.place)
  }

  if supplied_leg(object.row, instant) is some(supplied)
      and was_in_radius(object.row, instant, sighting) {
    is_never_dropped(stored_leg(object, instant), supplied, instant, sighting, tolerance)
  }
}

proof fn keeps_its_drift(built: Built, number: Size, instant: Instant, sighting: Sighting) {
  require number < built.objects.size

  spec row = built.objects[number].row
  spec tolerance = built.header.layout.tolerance
  claim if sighting.drift is some(drift) and moved_as_seen(row, instant, drift) {
    stored_leg(built.objects[number], instant).agrees_with(drift, tolerance)
  }

  if supplied_leg(row, instant) is some(supplied)
      and sighting.drift is some(drift)
      and moved_as_seen(row, instant, drift) {
    true_drift_agrees(stored_leg(built.objects[number], instant), supplied, drift, tolerance)
  }
}
