// What an index covers, and which nights each of its snapshots serves.
part proofs/tether

import ./calendar { Calendar, Instant, Night }
import ./chart { Length, Point }
import ./nearness { stored_is_within_widened }
import ./proofs/lengths
import ./smudge { Sighting }
import ./snapshot { Filing, Probe }
import ./track { Track }
import ./turning

// How many days each snapshot serves.
pub type Interval = Night where it >= 1

pub data Layout { nights: Calendar, tolerance: Length, interval: Interval }

pub fn Layout.snapshot_count(self) -> Size { @nights.last_night().ceil_div(@interval) }

// The nights that one snapshot serves. A period's last night is also the next one's first, so that
// any day, from one night to the next, is inside one period.
pub data Period { first: Night, last: Night } where first < last

pub fn Layout.period(self, number: Size) -> Period {
  require number < @snapshot_count()

  Period { first: number * @interval, last: min((number + 1) * @interval, @nights.last_night()) }
}

// Taking the snapshot in the middle halves how far an object can stray from it.
fn Period.snapshot_night(self) -> Night { (@first + @last) / 2 }

// `path` has an object's stored position for each night of the catalog, since the turns at the
// period's ends depend on the days outside it.
pub fn Period.filing(self, path: [Point]) -> Filing {
  require @last < path.size

  Filing {
    point: path[@snapshot_night()],
    speed: snapshot.top_speed(path[@first..@last + 1]),
    widening: turning.widening_for(turning.sharpest_turn(path, @first, @last)),
  }
}

// Whether the track never gets further from where it's filed than its filed speed allows, and is
// never widened by more than it's filed with.
pub spec fn Period.is_tethered(self, stored: Track, filing: Filing) -> Bool {
  (every night in @first..@last { turning.turn_of_day(stored, night) <= 4 * filing.widening })
    and every night in @first..@last + 1 {
      days = (night - @snapshot_night()).abs()
      snapshot.is_in_square(stored.at(night), filing.point, filing.speed * days)
    }
}

// The probe covers the whole day from `night` to the next.
pub fn Period.probe(self, night: Night, place: Point, reach: Size) -> Probe {
  require @first <= night < @last

  Probe { place, reach, days: max(@snapshot_night() - night, night + 1 - @snapshot_night()) }
}

// Returns the track's filing in each snapshot.
pub fn Layout.filings(self, stored: Track) -> List<Filing> {
  require stored.last_night() == @nights.last_night()
  claim result.size == @snapshot_count()
  claim every number, filing in result { @period(number).is_tethered(stored, filing) }

  path = stored.path(0, stored.last_night())
  List.filled_by(@snapshot_count(), number => {
    period = @period(number)
    proof filing_tethers(period, stored, path)
    period.filing(path)
  })
}
