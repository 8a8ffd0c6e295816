import ./fixtures { points_along_x }

fn knot_nights(positions: [Point], tolerance: Length) -> List<Night> {
  simplify(positions, tolerance).knots.map(knot => knot.night)
}

test "a steady track is one piece, however long it is" {
  positions = List.filled_by(100_000, night => Point { x: 7 * night, y: -3 * night })
  expect knot_nights(positions, 0) == [0, 99_999]
}

test "a wobble is dropped only if it's within the tolerance" {
  positions = points_along_x([0, 13, 20])
  expect knot_nights(positions, 3) == [0, 2]
  expect knot_nights(positions, 2) == [0, 1, 2]
}

// Every position here is on one line, so measuring only the distance to the line would lose the
// turn.
test "a track that doubles back keeps its turn" {
  expect knot_nights(points_along_x([0, 100, 200, 300, 200, 100, 0]), 4) == [0, 3, 6]
}

test "a knot at the chart's edge stays on the chart" {
  expect snap(edge, 500_000_000) == 1_000_000_000
  expect snap(-edge, 500_000_000) == -1_000_000_000
}

test "every position is within the tolerance" (
  first: Point,
  rest: List<Point>,
  last: Point,
  tolerance: Length,
) {
  positions = [first] + rest + [last]
  for night, stored in simplify(positions, tolerance).path(0, positions.size - 1) {
    expect stored.is_within(tolerance, positions[night])
  }
}
