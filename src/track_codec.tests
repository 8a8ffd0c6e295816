import ./sky

fn encoded(stored: Track, tolerance: Length) -> List<u8> {
  var out = List<u8>()
  encode(edit out, stored, tolerance)
  out
}

fn decoded(bytes: [u8], last_night: Night, tolerance: Length) -> Track {
  var reader = Reader(bytes)
  decode(edit reader, last_night, tolerance)
}

test "the format, worked by hand" {
  knots: List<Knot> = [
    Knot { night: 0, point: Point { x: 50, y: -10 } },
    Knot { night: 2, point: Point { x: 90, y: -10 } },
    Knot { night: 5, point: Point { x: 160, y: -30 } },
  ]

  // The grid's spacing is 10, and the last knot is predicted at (15, -1). Signs are zigzag coded.
  expect encoded(Track { knots }, 40) == [10, 1, 2, 8, 0, 3, 2, 3]
}

test "decoding undoes encoding" (first: Point, rest: List<Point>, last: Point, tolerance: Length) {
  stored = fitting.simplify([first] + rest + [last], tolerance)
  expect decoded(encoded(stored, tolerance), stored.last_night(), tolerance) == stored
}

test "a made-up object reads back, and takes about three bytes a piece" {
  for number in 1..=100 {
    stored = fitting.simplify(sky.object(1, number, 364).positions, 30_000)
    bytes = encoded(stored, 30_000)
    expect decoded(bytes, 364, 30_000) == stored
    expect bytes.size < 4 * stored.knots.size
  }
}

test "a track that's cut short, stalls, overruns or leaves the chart is refused" {
  expect decoded([0, 0, 2, 0, 0], 2, edge).knots.size == 2
  expect decoded([0, 0, 2, 0], 2, edge) fails Damaged {}
  expect decoded([0, 0, 0, 0, 0], 2, edge) fails Damaged {}
  expect decoded([0, 0, 3, 0, 0], 2, edge) fails Damaged {}
  expect decoded([0, 0, 2, 10, 0], 2, edge) fails Damaged {}
}
