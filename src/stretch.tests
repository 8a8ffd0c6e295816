import ./fitting
import ./fixtures { track_along_x }
import ./plain

type DayOfSix = Int where 0 <= it < 6

test "any stretch of any track has the track's own positions and turns" (
  positions: [Point; 7],
  ends: (DayOfSix, DayOfSix),
) {
  stored = fitting.simplify(positions, 0)
  (first, last) = (min(ends.0, ends.1), max(ends.0, ends.1))
  stretch = Stretch(stored, first, last)
  for night in first..=last {
    (start, end) = (Instant { night, ms: 0 }, Instant { night, ms: ms_per_day })
    expect stretch.position(start) == positions[night]
    expect stretch.position(end) == positions[night + 1]
    expect stretch.turns_between(start, end) == plain.turn(positions, night) * ms_per_day
  }
}

fn day_turns(stored: Track) -> List<Turn> {
  List.filled_by(stored.last_night(), night => {
    midnight = Instant { night, ms: 0 }
    Stretch.of_day(stored, midnight).turn(midnight)
  })
}

test "a day has the larger of the turns at its ends, and the track's own ends have none" {
  expect day_turns(track_along_x([0, 100, 300, 450, 600, 750, 0])) == [100, 100, 50, 0, 900, 900]
  expect day_turns(track_along_x([0, 100])) == [0]
}

test "each day's share of a span has that day's own turn" {
  // The days' turns are 100, 100, 50, 0, 900 and 900.
  stored = track_along_x([0, 100, 300, 450, 600, 750, 0])
  (from, to) = (Instant { night: 1, ms: ms_per_day - 3 }, Instant { night: 4, ms: 7 })
  expect Stretch(stored, each(0, 1), each(4, 5)).turns_between(from, to)
    == 100 * 3 + 50 * ms_per_day + 900 * 7
}
