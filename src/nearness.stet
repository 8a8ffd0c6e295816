// The three ways in which an object can be within some distance of a sighting. The claims are
// stated in these terms, so nothing here runs, and it stays apart from the code in stretch.stet.
import ./calendar { Instant, ms_per_day }
import ./catalog { Row }
import ./chart { Point, Step, are_within, is_no_longer }
import ./smudge { Sighting }
import ./track { Track }
import ./turning

// This decides what's listed, and is what README.md calls "near".
pub spec fn stored_is_within_widened(
  stored: Track,
  sighting: Sighting<Instant>,
  limit: Int,
) -> Bool {
  stored_is_within_unwidened(stored, sighting, limit + turning.widening_of(stored, sighting.time))
}

// This decides what can be a match.
pub spec fn stored_is_within_unwidened(
  stored: Track,
  sighting: Sighting<Instant>,
  limit: Int,
) -> Bool {
  are_within(stored.position(sighting.time), sighting.place, limit)
}

// This goes by where the object really was, if it moved straight between its supplied positions.
pub spec fn supplied_is_within(row: Row, sighting: Sighting<Instant>, limit: Int) -> Bool {
  supplied_leg(row, sighting.time) is some(leg)
    and leg.is_exactly_within(sighting.time.ms, sighting.place, limit)
}

// An object's positions on one night and the next.
pub data Leg { start: Point, end: Point }

pub spec fn supplied_leg(row: Row, instant: Instant) -> Leg? {
  Leg { start: try row.positions.get(instant.night), end: try row.positions.get(instant.night + 1) }
}

pub spec fn stored_leg(stored: Track, instant: Instant) -> Leg {
  Leg { start: stored.at(instant.night), end: stored.at(instant.night + 1) }
}

pub spec fn Leg.position(self, instant: Instant) -> Point {
  @start.toward(@end, instant.ms, ms_per_day)
}

pub spec fn Leg.step(self) -> Step { Step { x: @end.x - @start.x, y: @end.y - @start.y } }

// Whether an object that moves steadily along the leg is within the limit. Lengths are multiplied
// by `ms_per_day`, so that nothing is rounded.
pub spec fn Leg.is_exactly_within(self, ms: Int, place: Point, limit: Int) -> Bool {
  is_no_longer(
    blend(@start.x, @end.x, ms) - place.x * ms_per_day,
    blend(@start.y, @end.y, ms) - place.y * ms_per_day,
    limit * ms_per_day,
  )
}

pub spec fn blend(start: Int, end: Int, ms: Int) -> Int { start * (ms_per_day - ms) + end * ms }
