// Why a speed limit bounds how far an object can be from its snapshot.
part of index_layout

proof fn filing_tethers(period: Period, stored: Track, path: [Point]) {
  require period.last < path.size, path.size == stored.last_night() + 1
  require every night, point in path { point == stored.at(night) }
  claim period.is_tethered(stored, period.filing(path))

  served = path[period.first..period.last + 1]
  speed = snapshot.top_speed(served)
  filed = period.snapshot_night() - period.first
  prove every night in period.first..period.last + 1 {
    snapshot.is_in_square(
      stored.at(night),
      served[filed],
      speed * (night - period.snapshot_night()).abs(),
    )
  } by {
    i = night - period.first
    snapshot.speed_bounds_straying(served, speed, min(i, filed), max(i, filed))
  }
}

// Rule 2, for speed limits: if a stored track comes within its widened reach of a place at any time
// in a period, it's filed in range of that place, however fast it is.
pub proof fn is_filed_in_range(
  period: Period,
  stored: Track,
  filing: Filing,
  sighting: Sighting<Instant>,
  reach: Size,
) {
  spec instant = sighting.time
  spec place = sighting.place

  require period.first <= instant.night < period.last, period.is_tethered(stored, filing)
  require stored_is_within_widened(stored, sighting, reach)

  claim snapshot.is_in_range(filing, period.probe(instant.night, place, reach))

  position = stored.position(instant)
  days = period.probe(instant.night, place, reach).days

  // Both ends of the day are within so many days' travel, and so is any point between them.
  prove snapshot.is_in_square(position, filing.point, filing.speed * days)

  lengths.bounds_each_axis(
    position.x - place.x,
    position.y - place.y,
    reach + turning.widening_of(stored, instant),
  )
}
