import ./fixtures { origin }

test "a point exactly at the limit is within it" {
  expect origin.is_within(5, Point { x: 3, y: -4 })
  expect not origin.is_within(5, Point { x: 4, y: -4 })
  expect origin.is_within(0, origin)
}

test "opposite corners of the chart can be compared" {
  low = Point { x: -edge, y: -edge }
  high = Point { x: edge, y: edge }
  expect low.is_within(3 * edge, high) and not low.is_within(2 * edge, high)
  expect low.toward(high, 1 << 29, 1 << 30) == origin
}

test "a point along a line is rounded down" {
  end = Point { x: 10, y: -10 }
  expect origin.toward(end, 0, 3) == origin
  expect origin.toward(end, 1, 3) == Point { x: 3, y: -4 }
  expect origin.toward(end, 3, 3) == end
}

test "a square root is rounded up, even beyond 64 bits" {
  root = each(2, 3, 4, 5, 6, 6 * edge - 1, 6 * edge)
  expect ceil_sqrt(square(root) - 1) == root and ceil_sqrt(square(root)) == root
  expect ceil_sqrt(square(root) + 1) == root + 1
}
