// Why an object that moved straight between its supplied positions matches its own sightings.
//
// An offset is the observer's error, plus the stored track's, plus rounding. The track's error
// stays within the tolerance, so it changes by at most twice that in a day.
part of comparison

pub proof fn straight_object_matches(
  stored: Track,
  row: Row,
  tolerance: Length,
  trail: Trail,
  limits: Limits,
) {
  require stored.stands_for(row.positions, tolerance), trail.sightings.size >= 2
  require every sighting in trail.sightings { is_sighting_of(sighting, row, limits) }
  claim standing_of(stored, tolerance, trail, limits) is :matches
  claim stored_is_within_widened(stored, trail.sightings[0], limits.radius + tolerance + 2)

  stored_follows_supplied(stored, row, tolerance, trail.sightings[0], limits.radius)

  // A match has to be within the smaller radius, unwidened, and its drift has to agree.
  radius = min(limits.radius, limits.match_radius)
  prove every sighting in trail.sightings {
    stored_is_within_unwidened(stored, sighting, radius + tolerance + 2)
  } by {
    stored_follows_supplied(stored, row, tolerance, sighting, radius)
  }

  prove every i in 1..trail.sightings.size {
    is_within_allowance(stored, tolerance, trail.sightings[0], trail.sightings[i], limits)
  } by {
    keeps_its_offset(stored, row, tolerance, trail.sightings[0], trail.sightings[i], limits)
  }
}

proof fn stored_follows_supplied(
  stored: Track,
  row: Row,
  tolerance: Length,
  sighting: Sighting<Instant>,
  radius: Length,
) {
  require stored.stands_for(row.positions, tolerance), supplied_is_within(row, sighting, radius)
  claim stored_is_within_unwidened(stored, sighting, radius + tolerance + 2)
    and stored_is_within_widened(stored, sighting, radius + tolerance + 2)

  night = sighting.time.night
  search.is_never_dropped(
    stored_leg(stored, sighting.time),
    Leg { start: row.positions[night], end: row.positions[night + 1] },
    sighting,
    radius,
    tolerance,
  )
}

// Its lengths are multiplied by `ms_per_day`, so that nothing is rounded.
spec data Vector { x: Int, y: Int }

spec fn Vector.minus(self, other: Vector) -> Vector { Vector { x: @x - other.x, y: @y - other.y } }

spec fn differ_by_at_most(a: Vector, b: Vector, limit: Int) -> Bool {
  is_no_longer(a.x - b.x, a.y - b.y, limit)
}

spec fn scaled(point: Point) -> Vector {
  Vector { x: point.x * ms_per_day, y: point.y * ms_per_day }
}

spec fn between(start: Point, end: Point, ms: Int) -> Vector {
  Vector { x: blend(start.x, end.x, ms), y: blend(start.y, end.y, ms) }
}

spec fn supplied(row: Row, night: Int) -> Point {
  row.positions.get(night) else Point { x: 0, y: 0 }
}

spec fn true_position(row: Row, instant: Instant) -> Vector {
  between(supplied(row, instant.night), supplied(row, instant.night + 1), instant.ms)
}

spec fn exact_position(stored: Track, instant: Instant) -> Vector {
  between(stored.at(instant.night), stored.at(instant.night + 1), instant.ms)
}

spec fn track_error(stored: Track, row: Row, instant: Instant) -> Vector {
  opaque

  true_position(row, instant).minus(exact_position(stored, instant))
}

spec fn observer_error(row: Row, sighting: Sighting<Instant>) -> Vector {
  opaque

  scaled(sighting.place).minus(true_position(row, sighting.time))
}

spec fn rounding(stored: Track, instant: Instant) -> Vector {
  opaque

  exact_position(stored, instant).minus(scaled(stored.position(instant)))
}

proof fn offset_has_three_parts(
  stored: Track,
  row: Row,
  sighting: Sighting<Instant>,
  place_error: Length,
) {
  require supplied_is_within(row, sighting, place_error),
    row.positions.size == stored.last_night() + 1

  spec own = observer_error(row, sighting)
  spec tracks = track_error(stored, row, sighting.time)
  spec rounded = rounding(stored, sighting.time)
  claim offset_of(sighting, stored).x * ms_per_day == own.x + tracks.x + rounded.x
  claim offset_of(sighting, stored).y * ms_per_day == own.y + tracks.y + rounded.y
  claim is_no_longer(own.x, own.y, place_error * ms_per_day)
  claim 0 <= rounded.x < ms_per_day and 0 <= rounded.y < ms_per_day
}

proof fn keeps_its_offset(
  stored: Track,
  row: Row,
  tolerance: Length,
  earliest: Sighting<Instant>,
  later: Sighting<Instant>,
  limits: Limits,
) {
  require stored.stands_for(row.positions, tolerance)
  require supplied_is_within(row, earliest, limits.place_error),
    supplied_is_within(row, later, limits.place_error)
  require earliest.time.elapsed_ms() <= later.time.elapsed_ms()
  claim is_within_allowance(stored, tolerance, earliest, later, limits)

  (from, to) = (earliest.time, later.time)
  offset_has_three_parts(stored, row, earliest, limits.place_error)
  offset_has_three_parts(stored, row, later, limits.place_error)
  track_error_changes_slowly(stored, row, tolerance, from, to)
  allowance_covers_errors(stored, tolerance, from, to, limits)

  (first, second) = (observer_error(row, earliest), observer_error(row, later))
  place_error = limits.place_error * ms_per_day
  lengths.triangle(second.x, second.y, place_error, -first.x, -first.y, place_error)
  rounded = rounding(stored, to).minus(rounding(stored, from))
  parts_add_up(
    offset_of(later, stored).x - offset_of(earliest, stored).x,
    offset_of(later, stored).y - offset_of(earliest, stored).y,
    allowance_of(stored, tolerance, from, to, limits),
    Bounded { vector: second.minus(first), limit: 2 * place_error },
    Bounded {
      vector: track_error(stored, row, to).minus(track_error(stored, row, from)),
      limit: error_growth(tolerance, from, to),
    },
    Bounded { vector: rounded, limit: 2 * ms_per_day },
  )
}

spec data Bounded { vector: Vector, limit: Int }

spec fn Bounded.holds(self) -> Bool { is_no_longer(@vector.x, @vector.y, @limit) }

proof fn parts_add_up(x: Int, y: Int, limit: Int, a: Bounded, b: Bounded, c: Bounded) {
  require a.holds(), b.holds(), c.holds(), a.limit + b.limit + c.limit <= limit * ms_per_day
  require x * ms_per_day == a.vector.x + b.vector.x + c.vector.x
  require y * ms_per_day == a.vector.y + b.vector.y + c.vector.y
  claim is_no_longer(x, y, limit)

  (u, v, w) = (a.vector, b.vector, c.vector)
  lengths.triangle(u.x, u.y, a.limit, v.x, v.y, b.limit)
  lengths.triangle(u.x + v.x, u.y + v.y, a.limit + b.limit, w.x, w.y, c.limit)
}

spec fn error_growth(tolerance: Int, from: Instant, to: Instant) -> Int {
  2 * tolerance * (to.elapsed_ms() - from.elapsed_ms())
}

proof fn allowance_covers_errors(
  stored: Track,
  tolerance: Length,
  from: Instant,
  to: Instant,
  limits: Limits,
) {
  require from.elapsed_ms() <= to.elapsed_ms()
  claim (2 * limits.place_error + 2) * ms_per_day + error_growth(tolerance, from, to)
    <= allowance_of(stored, tolerance, from, to, limits) * ms_per_day

  turning.turns_only_add_up(stored, from, to)
}

proof fn track_error_changes_slowly(
  stored: Track,
  row: Row,
  tolerance: Length,
  from: Instant,
  to: Instant,
) {
  decreases to.night
  require stored.stands_for(row.positions, tolerance), from.elapsed_ms() <= to.elapsed_ms()
  require from.night < stored.last_night(), to.night < stored.last_night()

  spec start = track_error(stored, row, from)
  spec end = track_error(stored, row, to)
  claim differ_by_at_most(end, start, error_growth(tolerance, from, to))

  if from.night == to.night {
    changes_slowly_in_a_day(stored, row, tolerance, from, to)
  } else if from.night < to.night {
    (day_end, day_start) =
      (Instant { night: to.night - 1, ms: ms_per_day }, Instant { night: to.night, ms: 0 })
    middle = track_error(stored, row, day_start)
    track_error_changes_slowly(stored, row, tolerance, from, day_end)
    is_steady_at_midnight(stored, row, day_end, day_start)
    changes_slowly_in_a_day(stored, row, tolerance, day_start, to)  // That leaves the last day.
    lengths.triangle(
      middle.x - start.x,
      middle.y - start.y,
      error_growth(tolerance, from, day_end),
      end.x - middle.x,
      end.y - middle.y,
      error_growth(tolerance, day_start, to),
    )
  } else {
    is_steady_at_midnight(stored, row, to, from)  // They're the same moment.
  }
}

proof fn is_steady_at_midnight(stored: Track, row: Row, day_end: Instant, day_start: Instant) {
  require day_end.night + 1 == day_start.night, day_end.ms == ms_per_day, day_start.ms == 0
  claim track_error(stored, row, day_end) == track_error(stored, row, day_start)
}

proof fn changes_slowly_in_a_day(
  stored: Track,
  row: Row,
  tolerance: Length,
  from: Instant,
  to: Instant,
) {
  require stored.stands_for(row.positions, tolerance)
  require from.night == to.night, to.night < stored.last_night(), from.ms <= to.ms
  claim differ_by_at_most(
    track_error(stored, row, to),
    track_error(stored, row, from),
    error_growth(tolerance, from, to),
  )

  (today, tomorrow) = (stored.at(to.night), stored.at(to.night + 1))
  (start, end) = (row.positions[to.night], row.positions[to.night + 1])
  (start_x, start_y) = (today.x - start.x, today.y - start.y)
  (end_x, end_y) = (end.x - tomorrow.x, end.y - tomorrow.y)
  lengths.triangle(start_x, start_y, tolerance, end_x, end_y, tolerance)
  lengths.scale(start_x + end_x, start_y + end_y, 2 * tolerance, to.ms - from.ms)
}
