import random { Rng }
import system { FakeDisk }
import ./calendar { ms_per_day }
import ./catalog { Row }
import ./chart { Point, arcsecond, degree, square }
import ./comparison { Standing }
import ./fixtures { exact, index_of, origin }
import ./plain
import ./search { Sighting }
import ./sky
import ./smudge { Frame }

with Fs, Disk, FileInfo, FileControl = FakeDisk.new()

fn screened(known: Index, frames: [Frame], limits: Limits) -> Screening {
  screen(known, Smudge { label: "A", frames }, limits) else panic("the times are in the catalog")
}

fn check_lists(known: Index, number: Size, frame: Frame, radius: Int) -> Bool {
  sighting = Sighting { unix_ms: frame.unix_ms, place: frame.place, radius, drift: none }
  found = search.identify(known, sighting) else panic("the time is in the catalog")
  found.candidates.any(candidate => candidate.number == number)
}

fn plain_allowance(path: [Point], tolerance: Int, from: Int, to: Int, limits: Limits) -> Int {
  var margin = 0
  for day in 0..path.size - 1 {
    share = max(min(to, (day + 1) * ms_per_day) - max(from, day * ms_per_day), 0)
    margin += share * (limits.drift_error + 2 * tolerance + plain.turn(path, day))
  }

  2 * limits.place_error + margin.ceil_div(ms_per_day) + 2
}

fn plain_near_count(path: [Point], tolerance: Int, frames: [Frame], radius: Int) -> Size {
  frames.count(frame => {
    turn = plain.turn(path, plain.day_of(path, frame.unix_ms))
    widening = if frame.unix_ms % ms_per_day == 0 { 0 } else { turn.ceil_div(4) }
    plain.position(path, frame.unix_ms).is_within(radius + tolerance + 2 + widening, frame.place)
  })
}

fn plain_comparison(known: Index, number: Size, frames: [Frame], limits: Limits) -> Comparison {
  path = known.object(number).track.path(0, known.layout.nights.last_night())
  offsets = frames.map(frame => {
    position = plain.position(path, frame.unix_ms)
    Point { x: frame.place.x - position.x, y: frame.place.y - position.y }
  })

  allowances = frames.map(frame => {
    plain_allowance(path, known.layout.tolerance, frames[0].unix_ms, frame.unix_ms, limits)
  })

  match_limit = min(limits.radius, limits.match_radius) + known.layout.tolerance + 2
  standing: Standing = if frames.size == 1 {
    :seen_once
  } else if any i in 1..frames.size { not offsets[i].is_within(allowances[i], offsets[0]) } {
    :differs
  } else if offsets.all(offset => offset.is_within(match_limit, origin)) {
    :matches
  } else {
    :agrees
  }

  Comparison {
    standing,
    near_count: plain_near_count(path, known.layout.tolerance, frames, limits.radius),
    squared_distance: offsets.map(offset => square(offset.x) + square(offset.y)).max()
      else panic("there's a sighting"),
  }
}

fn nudged(point: Point, most: Int, edit rng: Rng) -> Point {
  Point { x: point.x + rng.between(-most, most), y: point.y + rng.between(-most, most) }
}

fn any_scale(edit rng: Rng) -> Int { rng.below(1 << rng.below(16)) }

// Some are at a midnight, and some just beside one.
fn any_times(last_night: Int, edit rng: Rng) -> List<Int> {
  end = last_night * ms_per_day
  var times = List.filled_by(rng.between(1, 4), _ => if rng.chance(0.5) {
    rng.between(0, end)
  } else {
    (rng.between(0, last_night) * ms_per_day + rng.between(-1, 1)).clamp(0, end)
  })

  times.sort()
  times.dedup()
  times
}

test "a crowd of wandering objects matches the plain version" (seed: u32) {
  var rng = random.new(seed)
  last_night = rng.between(1, 5)
  rows = List.filled_by(6, _ => {
    spread = any_scale(edit rng)
    positions = List.filled_by(last_night + 1, _ => nudged(origin, spread, edit rng))
    Row { name: "{rng.below(3)}", positions }
  })

  known = index_of(rows, any_scale(edit rng), rng.between(1, last_night))
  frames = any_times(last_night, edit rng).map(unix_ms => {
    error = any_scale(edit rng)
    Frame { unix_ms, place: nudged(plain.position(rows[0].positions, unix_ms), error, edit rng) }
  })

  limits = Limits {
    radius: any_scale(edit rng),
    match_radius: any_scale(edit rng),
    place_error: any_scale(edit rng),
    drift_error: any_scale(edit rng),
  }

  var expected = List.filled_by(rows.size, number => Listing {
    number,
    name: rows[number].name,
    comparison: plain_comparison(known, number, frames, limits),
  })

  for listing in expected {
    expect frames.count(frame => check_lists(known, listing.number, frame, limits.radius))
      == listing.comparison.near_count
  }

  // Sorts are stable, so the last one counts the most.
  expected.retain(listing => listing.comparison.near_count > 0)
  expected.sort_by(listing => listing.name[..])
  expected.sort_by(listing => listing.comparison.squared_distance)
  expected.sort_by(listing => listing.comparison.standing is not :agrees)
  expected.sort_by(listing => listing.comparison.standing is not :matches)
  expect screened(known, frames, limits).listings == expected
}

test "each object of a made-up sky matches sightings that are off by the whole place error" {
  rows = List.filled_by(300, number => sky.object(7, number, 40))
  known = index_of(rows, each(0, 30 * arcsecond, degree), each(1, 16))
  limits = Limits { radius: 2002, match_radius: 2002, place_error: 2000, drift_error: 0 }
  var rng = random.new(1)
  for number, row in rows {
    (start, gap) = (rng.below(20 * ms_per_day), (10 * ms_per_day) >> rng.below(30))
    frames = [(0, 1), (1, -1), (2, -1)].map(((i, side)) => {
      unix_ms = start + i * gap
      position = plain.position(row.positions, unix_ms)
      Frame { unix_ms, place: Point { x: position.x + 1200 * side, y: position.y + 1600 * side } }
    })

    own = screened(known, frames, limits).listings.filter(listing => listing.number == number)
    expect own.map(listing => listing.comparison.standing) == [:matches]
  }
}

test "one sighting outside the catalog leaves a smudge without a verdict" {
  known = index_of([Row { name: "Still", positions: [origin, origin] }], 0, 16)
  frames = each([-1, 0, 1], [0, 1, ms_per_day + 1]).map(unix_ms => Frame { unix_ms, place: origin })
  expect screen(known, Smudge { label: "A", frames }, exact) is none
}

test "a track is decoded once for all of a smudge's sightings, and a far one not at all" {
  far = Point { x: 100 * degree, y: 0 }
  rows = [origin, far].map(point => Row { name: "Still", positions: [point, point, point] })
  frames = [0, 1, 2 * ms_per_day].map(unix_ms => Frame { unix_ms, place: origin })
  expect screened(index_of(rows, 0, 1), frames, exact).tracks_decoded == 1
}
