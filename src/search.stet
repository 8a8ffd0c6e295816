// Decides which known objects a smudge could be.
//
// A stored track can be off by the tolerance, so each test here is widened by as much as that could
// matter. That lets in a few objects that were just outside, and loses none that were inside.
// An object can also curve away from its track between two nights, so its own turn widens it more.
part proofs/widening

import io
import ./calendar { Instant, UnixMs, ms_per_day }
import ./catalog { Row }
import ./chart { Length, Point, Step, are_within, is_no_longer, square }
import ./index { Index }
import ./index_builder { Built, Prepared }
import ./nearness {
  Leg, blend, stored_is_within_widened, stored_leg, supplied_is_within, supplied_leg,
}
import ./proofs/lengths
import ./smudge { Sighting, in_catalog }
import ./stretch { Stretch }
import ./track_codec
import ./turning { Turn }

// A position between two nights is rounded down on each axis, which moves it by less than this.
pub const rounding_margin = 2

// The motion that the observer saw, and how far off that may be. Both are for a whole day.
pub data Drift { step: Step, error: Size }

// What `check` asks.
pub data Query { sighting: Sighting<UnixMs>, radius: Length, drift: Drift? }

// `number` is the object's place in the catalog. `point` and `step` are the stored track's
// position, and its motion that day.
pub data Candidate { number: Size, name: Text, point: Point, step: Step, drift_agrees: Bool }

// The candidates whose drift agrees come first, and the nearest first among those.
pub data Findings { candidates: List<Candidate>, tracks_decoded: Size }

// Returns none, which is no verdict, for a time outside the catalog.
pub fn identify(known: Index, query: Query) -> Findings? {
  claim if succeeds {
    (result is none)
      == (query.sighting.time < known.layout.nights.first.day_number() * ms_per_day
        or query.sighting.time > known.layout.nights.last.day_number() * ms_per_day)
  }

  claim every built: Built {
    if known.reads(built) { succeeds or fails io.Error }
  }

  claim every built: Built {
    if succeeds and known.reads(built) and result is some(findings) {
      is_right_answer(findings.candidates, built, query)
    }
  }

  // Rule 6: it decodes only the tracks that a snapshot offers for the field, and counts them truly.
  claim before Index.shortlist(_, _, place, reach) {
    place == query.sighting.place and reach == query.radius + known.layout.tolerance + 2
  }

  claim before Index.object(_, number) {
    last Index.shortlist returned numbers and numbers.has(number)
  }

  claim if succeeds and result is some(findings) {
    track_codec.decode.calls.size == findings.tracks_decoded
  }

  sighting = try in_catalog(query.sighting, known.layout.nights)
  (radius, drift) = (query.radius, query.drift)
  offered =
    known.shortlist(sighting.time.night, sighting.place, reach_for(radius, known.layout.tolerance))
  prove every built: Built, number: Size {
    if known.reads(built)
        and number < built.objects.size
        and has_to_be_listed(built.objects[number], sighting, radius) {
      offered.has(number)
    }
  } by {
    comes_within_reach(built, number, sighting, radius)
  }

  var candidates = List<Candidate>()
  for done, number in offered {
    invariant every built: Built, i: Size {
      if known.reads(built)
          and i < done
          and offered[i] < built.objects.size
          and has_to_be_listed(built.objects[offered[i]], sighting, radius) {
        any candidate in candidates { candidate.number == offered[i] }
      }
    }

    invariant every built: Built {
      if known.reads(built) {
        every candidate in candidates { candidate.is_true_to(built, sighting, radius, drift) }
      }
    }

    if consider(known, number, sighting, radius, drift) is some(candidate) {
      candidates.push(candidate)
    }
  }

  candidates.sort_by(candidate => {
    (not candidate.drift_agrees, candidate.point.distance(sighting.place), candidate.name[..])
  })

  Findings { candidates, tracks_decoded: offered.size }
}

// Decodes one track, and returns none if it's outside the field.
fn consider(
  known: Index,
  number: Size,
  sighting: Sighting<Instant>,
  radius: Length,
  drift: Drift?,
) -> Candidate? {
  require number < known.object_count, sighting.time.night < known.layout.nights.last_night()
  claim every built: Built {
    if known.reads(built) { succeeds or fails io.Error }
  }

  claim every built: Built {
    if succeeds and known.reads(built) and result is none {
      not has_to_be_listed(built.objects[number], sighting, radius)
    }
  } by {
    comes_within_reach(built, number, sighting, radius)
  }

  claim every built: Built {
    if succeeds and known.reads(built) and result is some(candidate) {
      candidate.number == number and candidate.is_true_to(built, sighting, radius, drift)
    }
  } by {
    keeps_its_drift(built, number, sighting.time, drift)
  }

  tolerance = known.layout.tolerance
  object = known.object(number)
  day = Stretch.of_day(object.track, sighting.time)
  if not day.stored_is_within_widened(sighting, reach_for(radius, tolerance)) { return none }
  (step, turn) = (day.step(sighting.time), day.turn(sighting.time))
  Candidate {
    number,
    name: object.name,
    point: day.position(sighting.time),
    step,
    drift_agrees: drift.map(observed => observed.agrees_with(step, tolerance, turn)) else true,
  }
}

pub fn reach_for(radius: Length, tolerance: Length) -> Size { radius + tolerance + rounding_margin }

// The two ends can be off in opposite directions, so the tolerance counts twice.
fn Drift.agrees_with(self, stored: Step, tolerance: Length, turn: Turn) -> Bool {
  square(stored.x - @step.x) + square(stored.y - @step.y) <= square(@error + 2 * tolerance + turn)
}

// Rules 2 and 4, in terms of the objects that the index was built from.
pub spec fn is_right_answer(candidates: [Candidate], built: Built, query: Query) -> Bool {
  (radius, drift) = (query.radius, query.drift)
  in_catalog(query.sighting, built.header.layout.nights) is some(sighting)
    and (every number, object in built.objects {
      if has_to_be_listed(object, sighting, radius) {
        any candidate in candidates { candidate.number == number }
      }
    })
    and every candidate in candidates { candidate.is_true_to(built, sighting, radius, drift) }
}

// The margins are written out as README.md gives them, so that a slip in the code can't move them.
spec fn Candidate.is_true_to(
  self,
  built: Built,
  sighting: Sighting<Instant>,
  radius: Length,
  drift: Drift?,
) -> Bool {
  opaque

  object = built.objects.get(@number) else return false
  tolerance = built.header.layout.tolerance
  @name == object.row.name
    and @point == object.track.position(sighting.time)
    and @step == stored_leg(object.track, sighting.time).step()
    and stored_is_within_widened(object.track, sighting, radius + tolerance + 2)
    and if drift is some(observed) {
      (@drift_agrees or not moved_as_seen(object.row, sighting.time, observed))
        and @drift_agrees == is_no_longer(
          @step.x - observed.step.x,
          @step.y - observed.step.y,
          observed.error + 2 * tolerance + turning.turn_of_day(object.track, sighting.time.night),
        )
    } else {
      @drift_agrees
    }
}

// The first two are what an observer relies on, and the last is the rule that covers them both.
spec fn has_to_be_listed(object: Prepared, sighting: Sighting<Instant>, radius: Length) -> Bool {
  opaque

  supplied_is_within(object.row, sighting, radius)
    or (any point: Point { strayed_into_radius(object, point, sighting, radius) })
    or stored_is_within_widened(object.track, sighting, radius + object.layout.tolerance + 2)
}

spec fn strayed_into_radius(
  object: Prepared,
  point: Point,
  sighting: Sighting<Instant>,
  radius: Length,
) -> Bool {
  allowance = object.layout.tolerance + turning.widening_of(object.track, sighting.time)
  stored_leg(object.track, sighting.time).is_exactly_within(sighting.time.ms, point, allowance)
    and are_within(point, sighting.place, radius)
}

spec fn moved_as_seen(row: Row, instant: Instant, drift: Drift) -> Bool {
  supplied_leg(row, instant) is some(leg)
    and is_no_longer(
      leg.end.x - leg.start.x - drift.step.x,
      leg.end.y - leg.start.y - drift.step.y,
      drift.error,
    )
}
