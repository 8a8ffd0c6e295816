import codec
import system { FakeDisk }
import ./chart { Length, degree }
import ./fixtures { index_of }
import ./sky

with Fs, Disk, FileInfo, FileControl = FakeDisk.new()

test "periods share their ends, and the last may be short" {
  layout = index_of([sky.object(1, 1, 9)], 0, 4).layout
  periods = List.filled_by(layout.snapshot_count(), number => layout.period(number))
  expect periods.map(period => (period.first, period.last)) == [(0, 4), (4, 8), (8, 9)]
}

test "every supplied position is within the tolerance of the track in the file" (
  seed: u32,
  tolerance: Length,
) {
  rows = List.filled_by(10, number => sky.object(seed, number, 40))
  built = index_of(rows, tolerance, 16)
  expect built.object_count == 10 and built.layout.tolerance == tolerance
  for number, row in rows {
    object = built.object(number)
    expect object.name == row.name
    for night, stored in object.track.path(0, 40) {
      expect stored.is_within(tolerance, row.positions[night])
    }
  }
}

test "an object that sits still and then bolts is shortlisted wherever it gets to" {
  bolt_night = each(0..12)
  positions =
    List.filled_by(13, night => Point { x: 25 * degree * max(night - bolt_night, 0), y: 0 })
  built = index_of([catalog.Row { name: "Bolt", positions }], 0, each(1, 5, 12, 100))
  for night in 0..12 {
    expect built.shortlist(night, positions[night], 0) == [0]
    expect built.shortlist(night, positions[night + 1], 0) == [0]
    expect built.shortlist(night, Point { x: 0, y: 300 * degree }, 0).is_empty()
  }
}

test "a search is widened only by the days between it and its snapshot" {
  // The snapshot is of night 8, when the object is at the origin, and its cells are a degree wide.
  positions = List.filled_by(17, night => Point { x: (night - 8) * degree, y: 0 })
  built = index_of([catalog.Row { name: "Steady", positions }], 0, 16)
  for (night, days) in [(0, 8), (7, 1), (8, 1), (15, 8)] {
    expect built.shortlist(night, Point { x: 0, y: -days * degree - 5 }, 5) == [0]
    expect built.shortlist(night, Point { x: 0, y: -days * degree - 6 }, 5).is_empty()
  }
}

test "a turn at the end of a period widens the search on both sides, and on no other day" {
  // It's still until night 3, where it turns by 4 degrees.
  positions = [0, 0, 0, 0, 4, 8, 12].map(x => Point { x: x * degree, y: 0 })
  built = index_of([catalog.Row { name: "Bolt", positions }], 0, 1)
  expect built.layout.filings(built.object(0).track).map(filing => filing.widening)
    == [0, 0, degree, degree, 0, 0]
  expect built.shortlist(2, Point { x: 0, y: -degree }, 0) == [0]
  expect built.shortlist(2, Point { x: 0, y: -degree - 1 }, 0).is_empty()
}

const saved_index = """
  434f4d455449583209010000000000000900000000000000f27102c99000000000000000e47dc4059c00000000000000
  b3cafa82b70000000000000082bb8ec6d600000000000000846ad202db00000000000000a47a0a30de00000000000000
  73b41a94f90000000000000097d9fd1ffe00000000000000520624ed01010000000000001507ac730901000000000000
  0000032405022800536c6f77000001a01fcf0f01c03e0001c03e0001c03e0001c03e0046617374f02ec413e0a801e0a8
  01dfa801dfa80180ade204c0843d8101810181018101fe9ff2f9068b8e04807dc413e0a801e0a801dfa801dfa80180d1
  ca08c0843d49494747fe9ff2f90681a201000aa01f03020205
  """

// The proofs show that a version reads what it writes, and not what an earlier one wrote. With
// other cells or snapshot nights, an old index would pass its checksums and lose objects. So if
// these bytes have to change, change the magic in records.stet too.
test "an index that was saved earlier still means the same" {
  rows = [("Slow", 1000), ("Fast", 1_000_000)].map(((name, pace)) => catalog.Row {
    name,
    positions: List.filled_by(6, night => Point { x: 2 * night * night * pace, y: -night * pace }),
  })

  _ = index_of(rows, 4000, 3)
  expect codec.hex(io.read("index")) == saved_index.replace("\n", "")
}
