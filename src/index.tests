import codec
import system { FakeDisk }
import ./chart { Length, degree }
import ./fixtures { index_of }
import ./sky

with Fs, Disk, FileInfo, FileControl = FakeDisk.new()

test "periods share their ends, and the last may be short" {
  layout = index_of([sky.object(1, 1, 9)], 0, 4).layout
  periods = List.filled_by(layout.snapshot_count(), number => layout.period(number))
  expect periods.map(period => (period.first, period.last)) == [(0, 4), (4, 8), (8, 9)]
}

test "every supplied position is within the tolerance of the track in the file" (
  seed: u32,
  tolerance: Length,
) {
  rows = List.filled_by(10, number => sky.object(seed, number, 40))
  built = index_of(rows, tolerance, 16)
  expect built.object_count == 10 and built.layout.tolerance == tolerance
  for number, row in rows {
    object = built.object(number)
    expect object.name == row.name
    for night, stored in object.track.path(0, 40) {
      expect stored.is_within(tolerance, row.positions[night])
    }
  }
}

test "an object that sits still and then bolts is near wherever it gets to" {
  bolt_night = each(0..12)
  positions =
    List.filled_by(13, night => Point { x: 25 * degree * max(night - bolt_night, 0), y: 0 })
  built = index_of([catalog.Row { name: "Bolt", positions }], 0, each(1, 5, 12, 100))
  for night in 0..12 {
    expect built.near(night, positions[night], 0) == [0]
    expect built.near(night, positions[night + 1], 0) == [0]
    expect built.near(night, Point { x: 0, y: 300 * degree }, 0).is_empty()
  }
}

test "a search is widened only by the days between it and its snapshot" {
  // The snapshot is of night 8, when the object is at the origin, and its cells are a degree wide.
  positions = List.filled_by(17, night => Point { x: (night - 8) * degree, y: 0 })
  built = index_of([catalog.Row { name: "Steady", positions }], 0, 16)
  for (night, days) in [(0, 8), (7, 1), (8, 1), (15, 8)] {
    expect built.near(night, Point { x: 0, y: -days * degree - 5 }, 5) == [0]
    expect built.near(night, Point { x: 0, y: -days * degree - 6 }, 5).is_empty()
  }
}

const saved_index = """
  434f4d4554495831ff000000000000000900000000000000b93623ff9000000000000000ca2b96fc9c00000000000000
  cc3a7788b700000000000000a18c1f79d10000000000000084049cf0d6000000000000001aa2da87d900000000000000
  944845e5ef0000000000000097b7b3edf400000000000000ecdef45af700000000000000592db619ff00000000000000
  0000032405022800536c6f77000001a01fcf0f01c03e0001c03e0001c03e0001c03e0046617374f02ee0a801e0a801df
  a801dfa80180ade2048101810181018101fe9ff2f9068b8e04807de0a801e0a801dfa801dfa80180d1ca0849494747fe
  9ff2f90681a201000aa01f03020205
  """

// The proofs show that a version reads what it writes, and not what an earlier one wrote. With
// other cells or snapshot nights, an old index would pass its checksums and lose objects. So if
// these bytes have to change, change the magic in records.stet too.
test "an index that was saved earlier still means the same" {
  rows = [("Slow", 1000), ("Fast", 1_000_000)].map(((name, pace)) => catalog.Row {
    name,
    positions: List.filled_by(6, night => Point { x: 2 * night * night * pace, y: -night * pace }),
  })

  _ = index_of(rows, 4000, 3)
  expect codec.hex(io.read("index")) == saved_index.replace("\n", "")
}
