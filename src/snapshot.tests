import random
import ./chart { degree }
import ./fixtures { origin }

fn found_by(probe: Probe, filings: [Filing]) -> List<Size> {
  encoded = encode(filings)
  visits = find(encoded.directory, probe)
  visits.flat_map(visit => visit.scan(encoded.blocks[visit.position], filings.size)).sorted()
}

fn could_reach(filing: Filing, probe: Probe) -> Bool {
  gap = max((filing.point.x - probe.place.x).abs(), (filing.point.y - probe.place.y).abs())
  gap <= probe.reach + filing.widening + filing.speed * probe.days
}

fn expect_none_missed(probe: Probe, filings: [Filing]) {
  found = found_by(probe, filings)
  distinct_found = Set.of(found)
  expect distinct_found.size == found.size
  for object, filing in filings {
    if could_reach(filing, probe) { expect distinct_found.has(object) }
  }
}

fn scattered(seed: Int, count: Size) -> List<Filing> {
  var rng = random.new(seed)
  List.filled_by(count, _ => Filing {
    point: Point { x: rng.between(-edge, edge), y: rng.between(-edge, edge) },
    speed: rng.below(degree),
    widening: 0,
  })
}

expect top_speed([origin, Point { x: 3, y: 1 }, Point { x: 4, y: -4 }, origin]) == 5

test "a fast object is found from afar, and a slow one beside it isn't" {
  point = Point { x: 80 * degree, y: 0 }
  filings = [
    Filing { point, speed: degree, widening: 0 },
    Filing { point, speed: 10 * degree, widening: 0 },
  ]
  expect found_by(Probe { place: origin, reach: 0, days: 8 }, filings) == [1]
  expect found_by(Probe { place: origin, reach: 0, days: 7 }, filings).is_empty()
}

test "an object that turns is found from afar, and one as fast that doesn't isn't" {
  steady = Filing { point: Point { x: 80 * degree, y: 0 }, speed: 10 * degree, widening: 0 }
  filings = [steady, Filing { ..steady, widening: degree }]
  expect found_by(Probe { place: origin, reach: 9 * degree, days: 7 }, filings) == [1]
  expect found_by(Probe { place: origin, reach: 9 * degree - 1, days: 7 }, filings).is_empty()
}

test "every object that could reach the probe is found once" (
  first: Filing,
  rest: List<Filing>,
  probe: Probe,
) {
  expect_none_missed(probe, [first] + rest)
}

test "none is missed among many blocks" (seed: u32, place: Point, days: u8) {
  expect_none_missed(Probe { place, reach: 20 * degree, days }, scattered(seed, 2000))
}

// A group's limit is under twice an object's own speed, or under 60" a day, and a cell is no wider.
// Its widening is under twice an object's own too, or under 60".
fn expect_none_far_off(probe: Probe, filings: [Filing]) {
  for object in found_by(probe, filings) {
    Filing { point, speed, widening } = filings[object]
    gap = max((point.x - probe.place.x).abs(), (point.y - probe.place.y).abs())
    expect gap
      <= probe.reach + max(2 * widening, 60_000) + max(2 * speed, 60_000) * (probe.days + 1)
  }
}

test "nothing is found that's far out of range" (first: Filing, rest: List<Filing>, probe: Probe) {
  expect_none_far_off(probe, [first] + rest)
}

test "in a crowd of mixed speeds and turns, none is missed and none is far off" (seed: u32) {
  var rng = random.new(seed)
  filings = List.filled_by(2000, _ => Filing {
    point: Point { x: rng.between(-degree, degree), y: rng.between(-degree, degree) },
    speed: rng.below(degree >> rng.below(10)),
    widening: rng.below(degree >> rng.below(10)),
  })

  probe = Probe { place: filings[0].point, reach: rng.below(degree / 4), days: rng.between(1, 8) }
  expect_none_missed(probe, filings)
  expect_none_far_off(probe, filings)
}

test "the largest key fits" {
  grid = Grid { speed_limit: 0, widening: 0 }
  key = grid.key(Point { x: edge, y: edge }, max_objects - 1, max_objects)
  expect grid.cell(key, max_objects).top == 2 * edge / min_cell_side
}

test "a small probe reads few of the blocks" {
  filings = scattered(1, 50_000)
  encoded = encode(filings)
  probe = Probe { place: origin, reach: 0, days: 8 }
  expect find(encoded.directory, probe).size < encoded.blocks.size / 10
  expect 0 < found_by(probe, filings).size < 50
}

test "a key that's off the chart is refused" {
  // 3 by 3 cells
  directory = encode([Filing { point: origin, speed: edge, widening: 0 }]).directory
  visit = find(directory, Probe { place: origin, reach: 0, days: 1 })[0]
  expect visit.scan([8], 1) == [0]
  expect visit.scan([9], 1) fails Damaged {}
}

test "any bytes are refused, or name objects that exist" (
  directory: List<u8>,
  block: List<u8>,
  objects: ObjectCount,
  probe: Probe,
) {
  found = find(directory, probe).flat_map(visit => visit.scan(block, objects)) catch _ { return }
  expect found.all(object => object < objects)
}
