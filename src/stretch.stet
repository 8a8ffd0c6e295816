// Some days of a stored track, laid out so that any time in them takes only a few steps to look up.
// Both `check` and `screen` get a track's positions, turns and widenings from here.
import ./calendar { Instant, Night, ms_per_day }
import ./chart { Point, Step }
import ./nearness
import ./smudge { Sighting }
import ./track { Track }
import ./turning { Turn }

// `earlier_turns` is the sum of the turns of the stretch's days before this one.
data Day { start: Point, end: Point, turn: Turn, earlier_turns: Size }

spec fn Day.is_of(self, stored: Track, first: Int, night: Int) -> Bool {
  opaque

  @start == stored.at(night)
    and @end == stored.at(night + 1)
    and @turn == turning.turn_of_day(stored, night)
    and @earlier_turns == turning.turns_before(stored, night) - turning.turns_before(stored, first)
}

pub type Stretch { first: Night, days: List<Day>, pub readonly track: ProofOnly<Track> }
  claim every i, day in @days { day.is_of(@track, @first, @first + i) }

// It has the day after each night from `first` to `last`, inclusive.
pub fn Stretch.new(stored: Track, first: Night, last: Night) -> Stretch {
  require first <= last < stored.last_night()
  claim identical(result.track, stored)

  (from, to) = turning.nights_around(first, last + 1, stored.last_night())
  path = stored.path(from, to)
  var days = List<Day>(), earlier_turns: Size = 0
  days.reserve(last - first + 1)
  for night in first..last + 1 {
    // The days so far are the track's own.
    invariant days.size == night - first
    invariant earlier_turns
      == turning.turns_before(stored, night) - turning.turns_before(stored, first)
    invariant every i, day in days { day.is_of(stored, first, first + i) }

    at = night - from
    proof turning.has_turn_of_day(stored, night, path, from)
    turn = turning.sharpest_turn(path, at, at + 1)
    days.push(Day { start: path[at], end: path[at + 1], turn, earlier_turns })
    earlier_turns += turn
  }

  Stretch { first, days, track: proof_only(stored) }
}

pub fn Stretch.of_day(stored: Track, instant: Instant) -> Stretch {
  require instant.night < stored.last_night()

  Stretch(stored, instant.night, instant.night)
}

fn Stretch.day(self, instant: Instant) -> Day { @days[instant.night - @first] }

pub fn Stretch.position(self, instant: Instant) -> Point {
  claim result == @track.position(instant)

  day = @day(instant)
  day.start.toward(day.end, instant.ms, ms_per_day)
}

// The track's motion over the whole of the instant's day.
pub fn Stretch.step(self, instant: Instant) -> Step {
  claim result.x == @track.at(instant.night + 1).x - @track.at(instant.night).x
  claim result.y == @track.at(instant.night + 1).y - @track.at(instant.night).y

  day = @day(instant)
  Step { x: day.end.x - day.start.x, y: day.end.y - day.start.y }
}

pub fn Stretch.turn(self, instant: Instant) -> Turn {
  claim result == turning.turn_of_day(@track, instant.night)

  @day(instant).turn
}

pub fn Stretch.stored_is_within_widened(self, sighting: Sighting<Instant>, limit: Size) -> Bool {
  claim result == nearness.stored_is_within_widened(@track, sighting, limit)

  widening = turning.widening_at(sighting.time, @turn(sighting.time))
  @stored_is_within_unwidened(sighting, limit + widening)
}

pub fn Stretch.stored_is_within_unwidened(self, sighting: Sighting<Instant>, limit: Size) -> Bool {
  claim result == nearness.stored_is_within_unwidened(@track, sighting, limit)

  @position(sighting.time).is_within(limit, sighting.place)
}

// Adds up the day's turn for each millisecond from one time to another.
pub fn Stretch.turns_between(self, from: Instant, to: Instant) -> i128 {
  claim result == turning.turns_until(@track, to) - turning.turns_until(@track, from)

  @turns_until(to) - @turns_until(from)
}

fn Stretch.turns_until(self, instant: Instant) -> i128 {
  day = @day(instant)
  i128(day.earlier_turns) * ms_per_day + day.turn * instant.ms
}
