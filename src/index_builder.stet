// Writes the file that index.stet reads.
import parallel
import ./catalog { Row }
import ./index_header { Header }
import ./index_layout { Layout }
import ./records
import ./snapshot { Encoded, Filing }
import ./track { Track }
import ./track_codec

// All that an index needs of one object: its record, and its filing in each snapshot.
pub type Prepared {
  record: List<u8>,
  filings: List<Filing>,
  pub readonly layout: Layout,
  pub readonly row: ProofOnly<Row>,
  pub readonly track: ProofOnly<Track>,
}
  claim @track.stands_for(@row.positions, @layout.tolerance)
  claim @record == track_codec.bytes_of(@track, @layout.tolerance) + @row.name.bytes
  claim track_codec.is_storable(@track, @layout.nights.last_night(), @layout.tolerance)
  claim catalog.parse_name(@row.name) is not none
  claim @filings.size == @layout.snapshot_count()
  claim every number, filing in @filings { @layout.period(number).is_tethered(@track, filing) }

// This is most of a build's work, and can be done for many objects at once.
pub fn prepare(row: Row, layout: Layout) -> Prepared {
  require row.positions.size == layout.nights.last_night() + 1
  require catalog.parse_name(row.name) is not none
  claim result.row == row and result.layout == layout

  stored = track.simplify(row.positions, layout.tolerance)
  var record = List<u8>()
  track_codec.encode(edit record, stored, layout.tolerance)
  record.extend(row.name)

  filings = layout.filings(stored)
  Prepared { record, filings, layout, row: proof_only(row), track: proof_only(stored) }
}

pub type Builder { layout: Layout, writer: records.Writer, snapshots: List<List<Filing>> }

pub fn Builder.new(layout: Layout) -> Builder {
  snapshots = List.filled(layout.snapshot_count(), List<Filing>())
  Builder { layout, writer: records.Writer(), snapshots }
}

pub fn Builder.object_count(self) -> Size { @writer.count() }

pub fn Builder.add(edit self, object: Prepared) {
  @writer.add(object.record)
  for number, filing in object.filings { @snapshots[number].push(filing) }
}

// Returns the file's bytes.
pub fn Builder.finish(take self) -> List<u8> {
  require 1 <= @object_count() <= snapshot.max_objects

  object_count = @object_count()
  directories = write_snapshots(edit @writer, parallel.map(@snapshots, snapshot.encode))
  @writer.add(Header { layout: @layout, object_count, directories }.encode())
  @writer.finish()
}

// Returns the number of each directory's record.
fn write_snapshots(edit writer: records.Writer, snapshots: [Encoded]) -> List<Size> {
  var directories = List<Size>()
  for encoded in snapshots {
    directories.push(writer.count())
    writer.add(encoded.directory)
    for block in encoded.blocks { writer.add(block) }
  }

  directories
}
