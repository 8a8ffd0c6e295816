import math { tau }
import random { Rng }
import system { FakeDisk }
import ./catalog { Row }
import ./chart { arcsecond, degree }
import ./fixtures { index_of, origin, points_along_x }
import ./plain
import ./sky

with Fs, Disk, FileInfo, FileControl = FakeDisk.new()

// The plain version, which looks only at the supplied positions.
fn supplied_was_within(row: Row, time: Int, place: Point, radius: Int) -> Bool {
  before = row.positions[time / 86_400_000]
  after = row.positions[time.ceil_div(86_400_000)]
  gone = i128(time % 86_400_000)
  x = (before.x - place.x) * (86_400_000 - gone) + (after.x - place.x) * gone
  y = (before.y - place.y) * (86_400_000 - gone) + (after.y - place.y) * gone
  limit = i128(radius) * 86_400_000
  x * x + y * y <= limit * limit
}

fn stored_path(known: Index, number: Size) -> List<Point> {
  known.object(number).track.path(0, known.layout.nights.last_night())
}

fn rounded_up(length: F64) -> Int { length.ceil().to_int() else panic("a length is finite") }

fn findings(known: Index, query: Query) -> Findings {
  identify(known, query) else panic("the time is inside the catalog")
}

fn expect_plain_answer(known: Index, rows: [Row], query: Query) {
  (time, place) = (query.sighting.time, query.sighting.place)
  names = findings(known, query).candidates.map(candidate => candidate.name)
  for number, row in rows {
    widening = rounded_up(plain.unrounded_widening(stored_path(known, number), time))
    furthest = query.radius + 2 * known.layout.tolerance + 4 + widening
    listed = names.count(name => name == row.name)
    if supplied_was_within(row, time, place, query.radius) { expect listed == 1 }
    if not supplied_was_within(row, time, place, furthest) { expect listed == 0 }
  }
}

type ShortInterval = Int where 1 <= it <= 50
type FourDays = Int where 0 <= it <= 4 * ms_per_day

test "objects that jump about match the plain version" (
  tracks: List<[Point; 5]>,
  tolerance: Length,
  interval: ShortInterval,
  time: FourDays,
  query: Query,
) {
  if tracks.is_empty() { return }
  rows = List.filled_by(tracks.size, i => Row { name: "{i}", positions: tracks[i][..] })
  sighting = Sighting { ..query.sighting, time }
  expect_plain_answer(index_of(rows, tolerance, interval), rows, Query { ..query, sighting })
}

test "each object of a made-up sky is found where it was, with its own drift" {
  rows = List.filled_by(600, number => sky.object(7, number, 40))
  known = index_of(rows, each(0, 30 * arcsecond, degree), each(1, 7, 50))
  var rng = random.new(1)
  for row in rows {
    night = rng.below(40)
    ms = if rng.chance(0.3) { 0 } else { rng.below(ms_per_day) }
    time = night * ms_per_day + ms
    query = Query {
      sighting: Sighting { time, place: plain.position(row.positions, time) },
      radius: if ms == 0 { 0 } else { 2 },
      drift: Drift { step: plain.motion(row.positions, night), error: 0 },
    }

    found = findings(known, query)
    expect found.candidates.any(candidate => candidate.name == row.name and candidate.drift_agrees)
    if rng.chance(0.05) {
      expect_plain_answer(known, rows, Query { ..query, radius: 15 * degree })
    }
  }
}

fn listing(known: Index, number: Size, query: Query) -> Candidate? {
  findings(known, query).candidates.first_where(candidate => candidate.number == number)
}

test "an object on any parabola is found at any hour, with its drift at that hour" (
  velocity: (i16, i16),
  pull: (i16, i16),
  interval: ShortInterval,
) {
  hourly = List.filled_by(4 * 24 + 1, hour => Point {
    x: hour * (velocity.0 + hour * pull.0),
    y: hour * (velocity.1 + hour * pull.1),
  })

  positions = List.filled_by(5, night => hourly[24 * night])
  known = index_of([Row { name: "Thrown", positions }], 0, interval)
  for hour, place in hourly {
    step = Step {
      x: 24 * (velocity.0 + 2 * hour * pull.0),
      y: 24 * (velocity.1 + 2 * hour * pull.1),
    }

    drift = Drift { step, error: 0 }
    query = Query { sighting: Sighting { time: hour * 3_600_000, place }, radius: 0, drift }
    expect listing(known, 0, query)?.drift_agrees == true
  }
}

// Each day it may carry on, stop, or set off another way at quite another speed.
fn zigzag(last_night: Int, edit rng: Rng) -> List<Point> {
  var positions: List<Point> = [origin], step = Step { x: 0, y: 0 }
  for night in 0..last_night {
    speed = if rng.chance(0.5) { 0 } else { (10 * degree) >> rng.below(20) }
    if rng.chance(0.5) { step = any_way(F64(speed), edit rng) }
    positions.push(Point { x: positions[night].x + step.x, y: positions[night].y + step.y })
  }

  positions
}

fn any_way(length: F64, edit rng: Rng) -> Step {
  heading = tau * rng.float()
  Step { x: rounded_up(length * heading.cos()), y: rounded_up(length * heading.sin()) }
}

// Looks from just outside the object's allowances, with the least radius and drift error that
// should do. Then it takes off as much as rounding may have added, and one more.
fn expect_exact_allowances(known: Index, number: Size, time: Int, edit rng: Rng) {
  path = stored_path(known, number)
  day = plain.day_of(path, time)
  point = path[day].toward(path[day + 1], time - day * ms_per_day, ms_per_day)
  stray = F64(known.layout.tolerance + 2) + plain.unrounded_widening(path, time)
  veer = F64(2 * known.layout.tolerance) + plain.unrounded_turn(path, day)
  (aside, askew) = (any_way(stray + 10.0, edit rng), any_way(veer + 10.0, edit rng))

  place = Point { x: point.x + aside.x, y: point.y + aside.y }
  radius = rounded_up(F64(aside.x).hypot(F64(aside.y)) - stray)
  motion = plain.motion(path, day)
  step = Step { x: motion.x + askew.x, y: motion.y + askew.y }
  error = rounded_up(F64(askew.x).hypot(F64(askew.y)) - veer)
  query = Query { sighting: Sighting { time, place }, radius, drift: Drift { step, error } }
  expect listing(known, number, query)?.drift_agrees == true

  stricter = Query { ..query, drift: Drift { step, error: error - 3 } }
  expect listing(known, number, stricter)?.drift_agrees == false
  expect listing(known, number, Query { ..query, radius: radius - 3 }) is none
}

test "each object has its own day's allowances, wherever the snapshots fall" (seed: u32) {
  var rng = random.new(seed)
  last_night = rng.between(1, 7)
  rows = List.filled_by(3, i => Row { name: "{i}", positions: zigzag(last_night, edit rng) })
  known = index_of(rows, degree >> rng.below(30), rng.between(1, last_night))
  for midnight in 0..last_night * ms_per_day by ms_per_day {
    for ms in [0, 1, rng.below(ms_per_day), ms_per_day - 1, ms_per_day] {
      expect_exact_allowances(known, rng.below(rows.size), midnight + ms, edit rng)
    }
  }
}

test "drift changes the order, and leaves nothing out" {
  rows = [
    Row { name: "Still", positions: [origin, origin] },
    Row { name: "Further", positions: [Point { x: 0, y: 20 }, Point { x: 505, y: 20 }] },
    Row { name: "Nearer", positions: [Point { x: 0, y: 10 }, Point { x: 500, y: 10 }] },
    Row { name: "Too quick", positions: [Point { x: 0, y: 5 }, Point { x: 506, y: 5 }] },
  ]

  drift = Drift { step: Step { x: 500, y: 0 }, error: 5 }
  query = Query { sighting: Sighting { time: 0, place: origin }, radius: 20, drift }
  found = findings(index_of(rows, 0, 16), query)
  expect found.candidates.map(candidate => "{candidate.name} {candidate.drift_agrees}").join(", ")
    == "Nearer true, Further true, Still false, Too quick false"
}

test "two rows with one name and one track are two objects" {
  twin = Row { name: "Twin", positions: [origin, Point { x: 9, y: 9 }] }
  query = Query { sighting: Sighting { time: 0, place: twin.positions[0] }, radius: 0, drift: none }
  found = findings(index_of([twin, twin], 0, 16), query)
  expect found.candidates.map(candidate => candidate.number) == [0, 1]
}

test "a true drift agrees even if the track is off in opposite ways on the two nights" {
  // No piece is tried that ends on night 5 or 6, so the wobble is dropped.
  positions = points_along_x([0, 0, 0, 0, 0, -400, 400, 0, 0, 0, 0, 0])
  known = index_of([Row { name: "Wobbler", positions }], 400, 16)
  drift = Drift { step: Step { x: 800, y: 0 }, error: 0 }
  query = Query {
    sighting: Sighting { time: 5 * ms_per_day, place: positions[5] },
    radius: 0,
    drift,
  }

  [candidate] = findings(known, query).candidates else panic("it was at that place")
  expect candidate.step == Step { x: 0, y: 0 } and candidate.drift_agrees
}

test "a drift agrees up to its error plus twice the tolerance, and no further" {
  known = index_of([Row { name: "Still", positions: [origin, origin] }], 200, 16)
  for (x, y, agrees) in [(500, 0, true), (501, 0, false), (-300, 400, true), (-300, 401, false)] {
    drift = Drift { step: Step { x, y }, error: 100 }
    query = Query { sighting: Sighting { time: 0, place: origin }, radius: 0, drift }
    expect findings(known, query).candidates[0].drift_agrees == agrees
  }
}

test "midnight has the drift of the day after it, unless it's the last" {
  positions = points_along_x([0, 100, 300])
  known = index_of([Row { name: "Quickening", positions }], 0, each(1, 16))
  for (time, x) in [(ms_per_day - 1, 100), (ms_per_day, 200), (2 * ms_per_day, 200)] {
    query = Query { sighting: Sighting { time, place: positions[0] }, radius: 300, drift: none }
    expect findings(known, query).candidates[0].step == Step { x, y: 0 }
  }
}

test "a check decodes few of the tracks, even with fast objects about" {
  rows = List.filled_by(3000, number => sky.object(1, number, 16))
  known = index_of(rows, 30 * arcsecond, 16)
  for row in rows[..50] {
    query = Query {
      sighting: Sighting { time: 0, place: row.positions[0] },
      radius: degree / 4,
      drift: none,
    }

    expect findings(known, query).tracks_decoded < rows.size / 20
  }
}

test "one object that turns sharply doesn't widen the search for the rest" {
  // They all move a degree a day, in lanes a tenth of a degree apart.
  steady = List.filled_by(200, lane => Row {
    name: "{lane}",
    positions: [0, 1, 2].map(x => Point { x: x * degree, y: lane * degree / 10 }),
  })

  turner = Row { name: "Turner", positions: [0, 1, 0].map(x => Point { x: x * degree, y: 0 }) }
  place = Point { x: degree / 2, y: each(0..10) * degree / 10 }
  query = Query { sighting: Sighting { time: ms_per_day / 2, place }, radius: 0, drift: none }
  without = findings(index_of(steady, 0, 16), query).tracks_decoded
  expect without <= 30
  expect findings(index_of(steady + [turner], 0, 16), query).tracks_decoded == without + 1
}
