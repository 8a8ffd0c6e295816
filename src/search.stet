// Decides which known objects a smudge could be.
//
// A stored track can be off by the tolerance, so each test here is widened by as much as that could
// matter. That lets in a few objects that were just outside, and loses none that were inside.
import ./calendar { Instant, ms_per_day }
import ./chart { Length, Point, Step, is_no_longer, square }
import ./index { Index }
import ./proofs/lengths
import ./track { is_near }

// A position between two nights is rounded down on each axis, which moves it by less than this.
const rounding_margin = 2

// The motion that the observer saw, and how far off that may be. Both are for a whole day.
pub data Drift { step: Step, error: Size }

pub data Sighting { unix_ms: Int, place: Point, radius: Length, drift: Drift? }

// `point` and `step` are the stored track's position, and its motion that day.
pub data Candidate { name: Text, point: Point, step: Step, drift_agrees: Bool }

// The candidates whose drift agrees come first, and the nearest first among those.
pub data Findings { candidates: List<Candidate>, tracks_decoded: Size }

// Returns none, which is no verdict, for a time outside the catalog.
pub fn identify(known: Index, sighting: Sighting) -> Findings? {
  claim if succeeds {
    (result is none)
      == (sighting.unix_ms < known.layout.nights.first.day_number() * ms_per_day
        or sighting.unix_ms > known.layout.nights.last.day_number() * ms_per_day)
  }

  instant = try known.layout.nights.instant(sighting.unix_ms)
  tolerance = known.layout.tolerance
  nearby = known.near(instant.night, sighting.place, sighting.reach(tolerance))
  var candidates = List<Candidate>()
  for number in nearby {
    object = known.object(number)
    ends = object.track.path(instant.night, instant.night + 1)
    leg = Leg { start: ends[0], end: ends[1] }
    if not leg.is_in_field(instant, sighting, tolerance) { continue }
    candidates.push(Candidate {
      name: object.name,
      point: leg.position(instant),
      step: leg.step(),
      drift_agrees: sighting.drift.map(drift => leg.agrees_with(drift, tolerance)) else true,
    })
  }

  candidates.sort_by(candidate => {
    (not candidate.drift_agrees, candidate.point.distance(sighting.place), candidate.name[..])
  })

  Findings { candidates, tracks_decoded: nearby.size }
}

fn Sighting.reach(self, tolerance: Length) -> Size { @radius + tolerance + rounding_margin }

// An object's positions on one night and the next.
pub data Leg { start: Point, end: Point }

fn Leg.position(self, instant: Instant) -> Point { @start.toward(@end, instant.ms, ms_per_day) }

fn Leg.step(self) -> Step { Step { x: @end.x - @start.x, y: @end.y - @start.y } }

fn Leg.is_in_field(self, instant: Instant, sighting: Sighting, tolerance: Length) -> Bool {
  @position(instant).is_within(sighting.reach(tolerance), sighting.place)
}

// The two ends can be off in opposite directions, so the tolerance counts twice.
fn Leg.agrees_with(self, drift: Drift, tolerance: Length) -> Bool {
  step = @step()
  square(step.x - drift.step.x) + square(step.y - drift.step.y)
    <= square(drift.error + 2 * tolerance)
}

// Whether an object that moves steadily along the leg is within the radius. Lengths are multiplied
// by `ms_per_day`, so that nothing is rounded.
pub spec fn is_truly_within(leg: Leg, ms: Int, place: Point, radius: Int) -> Bool {
  is_no_longer(
    blend(leg.start.x, leg.end.x, ms) - place.x * ms_per_day,
    blend(leg.start.y, leg.end.y, ms) - place.y * ms_per_day,
    radius * ms_per_day,
  )
}

spec fn blend(start: Int, end: Int, ms: Int) -> Int { start * (ms_per_day - ms) + end * ms }

// What rule 1 says of one day.
pub spec fn stands_for(stored: Leg, supplied: Leg, tolerance: Int) -> Bool {
  is_near(stored.start, supplied.start, tolerance) and is_near(stored.end, supplied.end, tolerance)
}

// Rule 2, once the track is decoded: an object that was within the radius is kept.
pub proof fn is_never_dropped(
  stored: Leg,
  supplied: Leg,
  instant: Instant,
  sighting: Sighting,
  tolerance: Length,
) {
  require stands_for(stored, supplied, tolerance)
  require is_truly_within(supplied, instant.ms, sighting.place, sighting.radius)
  claim stored.is_in_field(instant, sighting, tolerance)

  position = stored.position(instant)
  true_x = blend(supplied.start.x, supplied.end.x, instant.ms)
  true_y = blend(supplied.start.y, supplied.end.y, instant.ms)
  stays_near_all_day(stored, supplied, instant, tolerance)
  lengths.triangle(
    position.x * ms_per_day - true_x,
    position.y * ms_per_day - true_y,
    (tolerance + rounding_margin) * ms_per_day,
    true_x - sighting.place.x * ms_per_day,
    true_y - sighting.place.y * ms_per_day,
    sighting.radius * ms_per_day,
  )
}

// Between two nights, the error is a blend of those nights' errors, plus the rounding.
proof fn stays_near_all_day(stored: Leg, supplied: Leg, instant: Instant, tolerance: Length) {
  require stands_for(stored, supplied, tolerance)
  claim is_truly_within(supplied, instant.ms, stored.position(instant), tolerance + rounding_margin)

  (gone, left) = (instant.ms, ms_per_day - instant.ms)
  (start_x, start_y) = (stored.start.x - supplied.start.x, stored.start.y - supplied.start.y)
  (end_x, end_y) = (stored.end.x - supplied.end.x, stored.end.y - supplied.end.y)
  lengths.scale(start_x, start_y, tolerance, left)
  lengths.scale(end_x, end_y, tolerance, gone)  // The two weights add up to one day.
  lengths.triangle(
    start_x * left,
    start_y * left,
    tolerance * left,
    end_x * gone,
    end_y * gone,
    tolerance * gone,
  )

  position = stored.position(instant)
  rounding_x = position.x * ms_per_day - blend(stored.start.x, stored.end.x, gone)
  rounding_y = position.y * ms_per_day - blend(stored.start.y, stored.end.y, gone)
  lengths.inside_square(rounding_x, rounding_y, ms_per_day)
  lengths.triangle(
    blend(start_x, end_x, gone),
    blend(start_y, end_y, gone),
    tolerance * ms_per_day,
    rounding_x,
    rounding_y,
    2 * ms_per_day,
  )
}

// Rule 4: an object that moved as the observer saw is never marked as differing.
pub proof fn true_drift_agrees(stored: Leg, supplied: Leg, drift: Drift, tolerance: Length) {
  require stands_for(stored, supplied, tolerance)
  require is_no_longer(
    supplied.end.x - supplied.start.x - drift.step.x,
    supplied.end.y - supplied.start.y - drift.step.y,
    drift.error,
  )
  claim stored.agrees_with(drift, tolerance)

  (start_x, start_y) = (supplied.start.x - stored.start.x, supplied.start.y - stored.start.y)
  (end_x, end_y) = (stored.end.x - supplied.end.x, stored.end.y - supplied.end.y)
  (seen_x, seen_y) = (supplied.step().x - drift.step.x, supplied.step().y - drift.step.y)
  lengths.triangle(start_x, start_y, tolerance, end_x, end_y, tolerance)
  lengths.triangle(start_x + end_x, start_y + end_y, 2 * tolerance, seen_x, seen_y, drift.error)
}
