import random { Rng }
import system { FakeDisk }
import ./calendar { ms_per_day }
import ./catalog { Row }
import ./chart { Point, arcsecond, degree, square }
import ./comparison { Standing }
import ./fixtures { exact, index_of, origin }
import ./plain
import ./sky

with Fs, Disk, FileInfo, FileControl = FakeDisk.new()

fn screened(known: Index, sightings: [Sighting<UnixMs>], limits: Limits) -> Screening {
  screen(known, Smudge { label: "A", sightings }, limits) else panic("the times are in the catalog")
}

fn check_lists(known: Index, number: Size, sighting: Sighting<UnixMs>, radius: Int) -> Bool {
  query = Query { sighting, radius, drift: none }
  found = search.identify(known, query) else panic("the time is in the catalog")
  found.candidates.any(candidate => candidate.number == number)
}

fn plain_allowance(path: [Point], tolerance: Int, from: Int, to: Int, limits: Limits) -> Int {
  var margin = 0
  for day in 0..path.size - 1 {
    share = max(min(to, (day + 1) * ms_per_day) - max(from, day * ms_per_day), 0)
    margin += share * (limits.drift_error + 2 * tolerance + plain.turn(path, day))
  }

  2 * limits.place_error + margin.ceil_div(ms_per_day) + 2
}

fn plain_near_count(
  path: [Point],
  tolerance: Int,
  sightings: [Sighting<UnixMs>],
  radius: Int,
) -> Size {
  sightings.count(sighting => {
    turn = plain.turn(path, plain.day_of(path, sighting.time))
    widening = if sighting.time % ms_per_day == 0 { 0 } else { turn.ceil_div(4) }
    plain.position(path, sighting.time).is_within(radius + tolerance + 2 + widening, sighting.place)
  })
}

fn plain_comparison(
  known: Index,
  number: Size,
  sightings: [Sighting<UnixMs>],
  limits: Limits,
) -> Comparison {
  path = known.object(number).track.path(0, known.layout.nights.last_night())
  offsets = sightings.map(sighting => {
    position = plain.position(path, sighting.time)
    Point { x: sighting.place.x - position.x, y: sighting.place.y - position.y }
  })

  allowances = sightings.map(sighting => {
    plain_allowance(path, known.layout.tolerance, sightings[0].time, sighting.time, limits)
  })

  match_limit = min(limits.radius, limits.match_radius) + known.layout.tolerance + 2
  standing: Standing = if sightings.size == 1 {
    :seen_once
  } else if any i in 1..sightings.size { not offsets[i].is_within(allowances[i], offsets[0]) } {
    :differs
  } else if offsets.all(offset => offset.is_within(match_limit, origin)) {
    :matches
  } else {
    :agrees
  }

  Comparison {
    standing,
    near_count: plain_near_count(path, known.layout.tolerance, sightings, limits.radius),
    squared_distance: offsets.map(offset => square(offset.x) + square(offset.y)).max()
      else panic("there's a sighting"),
  }
}

fn nudged(point: Point, most: Int, edit rng: Rng) -> Point {
  Point { x: point.x + rng.between(-most, most), y: point.y + rng.between(-most, most) }
}

fn any_scale(edit rng: Rng) -> Int { rng.below(1 << rng.below(16)) }

// Some are at a midnight, and some just beside one.
fn any_times(last_night: Int, edit rng: Rng) -> List<Int> {
  end = last_night * ms_per_day
  var times = List.filled_by(rng.between(1, 4), _ => if rng.chance(0.5) {
    rng.between(0, end)
  } else {
    (rng.between(0, last_night) * ms_per_day + rng.between(-1, 1)).clamp(0, end)
  })

  times.sort()
  times.dedup()
  times
}

test "a crowd of wandering objects matches the plain version" (seed: u32) {
  var rng = random.new(seed)
  last_night = rng.between(1, 5)
  rows = List.filled_by(6, _ => {
    spread = any_scale(edit rng)
    positions = List.filled_by(last_night + 1, _ => nudged(origin, spread, edit rng))
    Row { name: "{rng.below(3)}", positions }
  })

  known = index_of(rows, any_scale(edit rng), rng.between(1, last_night))
  sightings = any_times(last_night, edit rng).map(time => {
    error = any_scale(edit rng)
    Sighting { time, place: nudged(plain.position(rows[0].positions, time), error, edit rng) }
  })

  limits = Limits {
    radius: any_scale(edit rng),
    match_radius: any_scale(edit rng),
    place_error: any_scale(edit rng),
    drift_error: any_scale(edit rng),
  }

  var expected = List.filled_by(rows.size, number => Listing {
    number,
    name: rows[number].name,
    comparison: plain_comparison(known, number, sightings, limits),
  })

  for listing in expected {
    expect sightings.count(sighting => check_lists(known, listing.number, sighting, limits.radius))
      == listing.comparison.near_count
  }

  // Sorts are stable, so the last one counts the most.
  expected.retain(listing => listing.comparison.near_count > 0)
  expected.sort_by(listing => listing.name[..])
  expected.sort_by(listing => listing.comparison.squared_distance)
  expected.sort_by(listing => listing.comparison.standing is not :agrees)
  expected.sort_by(listing => listing.comparison.standing is not :matches)
  expect screened(known, sightings, limits).listings == expected
}

test "each object of a made-up sky matches sightings that are off by the whole place error" {
  rows = List.filled_by(300, number => sky.object(7, number, 40))
  known = index_of(rows, each(0, 30 * arcsecond, degree), each(1, 16))
  limits = Limits { radius: 2002, match_radius: 2002, place_error: 2000, drift_error: 0 }
  var rng = random.new(1)
  for number, row in rows {
    (start, gap) = (rng.below(20 * ms_per_day), (10 * ms_per_day) >> rng.below(30))
    sightings = [(0, 1), (1, -1), (2, -1)].map(((i, side)) => {
      time = start + i * gap
      position = plain.position(row.positions, time)
      Sighting { time, place: Point { x: position.x + 1200 * side, y: position.y + 1600 * side } }
    })

    own = screened(known, sightings, limits).listings.filter(listing => listing.number == number)
    expect own.map(listing => listing.comparison.standing) == [:matches]
  }
}

test "one sighting outside the catalog leaves a smudge without a verdict" {
  known = index_of([Row { name: "Still", positions: [origin, origin] }], 0, 16)
  sightings = each([-1, 0, 1], [0, 1, ms_per_day + 1]).map(time => Sighting { time, place: origin })
  expect screen(known, Smudge { label: "A", sightings }, exact) is none
}

test "a track is decoded once for all of a smudge's sightings, and a far one not at all" {
  far = Point { x: 100 * degree, y: 0 }
  rows = [origin, far].map(point => Row { name: "Still", positions: [point, point, point] })
  sightings = [0, 1, 2 * ms_per_day].map(time => Sighting { time, place: origin })
  expect screened(index_of(rows, 0, 1), sightings, exact).tracks_decoded == 1
}
