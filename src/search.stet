// Decides which known objects a smudge could be.
//
// A stored track can be off by the tolerance, so each test here is widened by as much as that could
// matter. That lets in a few objects that were just outside, and loses none that were inside.
import ./calendar { Instant, ms_per_day }
import ./chart { Length, Point, Step, is_no_longer, square }
import ./index { Index }

// A position between two nights is rounded down on each axis, which moves it by less than this.
const rounding_margin = 2

// The motion that the observer saw, and how far off that may be. Both are for a whole day.
pub data Drift { step: Step, error: Size }

pub data Sighting { unix_ms: Int, place: Point, radius: Length, drift: Drift? }

// `point` and `step` are the stored track's position, and its motion that day.
pub data Candidate { name: Text, point: Point, step: Step, drift_agrees: Bool }

// The candidates whose drift agrees come first, and the nearest first among those.
pub data Findings { candidates: List<Candidate>, tracks_decoded: Size }

// Returns none, which is no verdict, for a time outside the catalog.
pub fn identify(known: Index, sighting: Sighting) -> Findings? {
  claim if succeeds {
    (result is none)
      == (sighting.unix_ms < known.layout.nights.first.day_number() * ms_per_day
        or sighting.unix_ms > known.layout.nights.last.day_number() * ms_per_day)
  }

  instant = try known.layout.nights.instant(sighting.unix_ms)
  tolerance = known.layout.tolerance
  nearby = known.near(instant.night, sighting.place, sighting.reach(tolerance))
  var candidates = List<Candidate>()
  for number in nearby {
    object = known.object(number)
    ends = object.track.path(instant.night, instant.night + 1)
    leg = Leg { start: ends[0], end: ends[1] }
    if not leg.is_in_field(instant, sighting, tolerance) { continue }
    candidates.push(Candidate {
      name: object.name,
      point: leg.position(instant),
      step: leg.step(),
      drift_agrees: sighting.drift.map(drift => leg.agrees_with(drift, tolerance)) else true,
    })
  }

  candidates.sort_by(candidate => {
    (not candidate.drift_agrees, candidate.point.distance(sighting.place), candidate.name[..])
  })

  Findings { candidates, tracks_decoded: nearby.size }
}

fn Sighting.reach(self, tolerance: Length) -> Size { @radius + tolerance + rounding_margin }

// An object's positions on one night and the next.
pub data Leg { start: Point, end: Point }

fn Leg.position(self, instant: Instant) -> Point { @start.toward(@end, instant.ms, ms_per_day) }

fn Leg.step(self) -> Step { Step { x: @end.x - @start.x, y: @end.y - @start.y } }

fn Leg.is_in_field(self, instant: Instant, sighting: Sighting, tolerance: Length) -> Bool {
  @position(instant).is_within(sighting.reach(tolerance), sighting.place)
}

// The two ends can be off in opposite directions, so the tolerance counts twice.
fn Leg.agrees_with(self, drift: Drift, tolerance: Length) -> Bool {
  step = @step()
  square(step.x - drift.step.x) + square(step.y - drift.step.y)
    <= square(drift.error + 2 * tolerance)
}
