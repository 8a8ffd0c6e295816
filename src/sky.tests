test "a seed always gives the same object, and another seed a different one" (
  seed: u32,
  number: u32,
) {
  expect object(seed, number, 3) == object(seed, number, 3)
  expect object(seed, number, 3) != object(Int(seed) + 1, number, 3)
}

test "objects stay on the chart for decades" {
  for number in 1..=50 { expect object(1, number, 10_000).positions.size == 10_001 }
}

test "the sky has very slow objects and very fast ones" {
  tracks = List.filled_by(1000, number => object(1, number, 1).positions)
  expect tracks.any(track => track[0].is_within(degree / 100, track[1]))
  expect tracks.any(track => not track[0].is_within(10 * degree, track[1]))
}
