// Writes the file that index.stet reads.
import parallel
import ./catalog { Row }
import ./fitting
import ./index_header { Header }
import ./index_layout { Layout }
import ./jumps { Jump }
import ./records
import ./snapshot { Encoded, Filing }
import ./track { Track }
import ./track_codec

// All that a build needs of one object: its record, its filing in each snapshot and its first jump.
pub type Prepared {
  pub readonly record: List<u8>,
  pub readonly filings: List<Filing>,
  pub readonly first_jump: Jump?,
  pub readonly layout: Layout,
  pub readonly row: ProofOnly<Row>,
  pub readonly track: ProofOnly<Track>,
}
  claim @track.stands_for(@row.positions, @layout.tolerance)
  claim @record == track_codec.bytes_of(@track, @layout.tolerance) + @row.name.bytes
  claim track_codec.is_storable(@track, @layout.nights.last_night(), @layout.tolerance)
  claim catalog.parse_name(@row.name) is not none
  claim @filings.size == @layout.snapshot_count()
  claim every number, filing in @filings { @layout.period(number).is_tethered(@track, filing) }

// This is most of a build's work, and can be done for many objects at once.
pub fn prepare(row: Row, layout: Layout) -> Prepared {
  require row.positions.size == layout.nights.last_night() + 1
  require catalog.parse_name(row.name) is not none
  claim result.row == row and result.layout == layout

  stored = fitting.simplify(row.positions, layout.tolerance)
  var record = List<u8>()
  track_codec.encode(edit record, stored, layout.tolerance)
  record.extend(row.name)

  filings = layout.filings(stored)
  first_jump = jumps.first_in(row)
  Prepared { record, filings, first_jump, layout, row: proof_only(row), track: proof_only(stored) }
}

pub type Builder {
  pub readonly layout: Layout,
  writer: records.Writer,
  snapshots: List<List<Filing>>,
  pub readonly objects: ProofOnly<List<Prepared>>,
}
  claim @writer.added.size == @objects.size and @snapshots.size == @layout.snapshot_count()
  claim every i, object in @objects {
    object.layout == @layout and @writer.added[i] == object.record
  }
  claim every number, filings in @snapshots {
    filings.size == @objects.size
      and every i, object in @objects { object.filings.get(number) == filings[i] }
  }

pub fn Builder.new(layout: Layout) -> Builder {
  claim result.layout == layout and result.objects.is_empty()

  snapshots = List.filled(layout.snapshot_count(), List<Filing>())
  Builder { layout, writer: records.Writer(), snapshots, objects: proof_only([]) }
}

pub fn Builder.object_count(self) -> Size { @writer.count() }

pub fn Builder.add(edit self, object: Prepared) {
  require object.layout == @layout
  claim @layout == old @layout and @objects == old @objects + [object]

  @writer.add(object.record)
  push_each(edit @snapshots, object.filings)
  @objects = proof_only(@objects + [object])
}

fn push_each(edit snapshots: [List<Filing>], filings: [Filing]) {
  require snapshots.size == filings.size
  claim every number, filing in filings { snapshots[number] == (old snapshots)[number] + [filing] }

  for number, filing in filings { snapshots[number].push(filing) }
}

// A finished index. The other fields tell a proof what its bytes stand for, so a claim about every
// `Built` covers every file that a build can write.
pub type Built {
  pub readonly bytes: List<u8>,
  pub readonly header: ProofOnly<Header>,
  pub readonly objects: ProofOnly<List<Prepared>>,
  pub readonly snapshots: ProofOnly<List<Encoded>>,
  pub readonly records: ProofOnly<List<List<u8>>>,
}
  claim records.is_file_of(@bytes, @records)
  claim @records.last() == @header.bytes() and @header.fits(@records.size)
  claim @objects.size == @header.object_count and @snapshots.size == @header.directories.size
  claim every i, object in @objects {
    object.layout == @header.layout and @records.get(i) == object.record
  }
  claim every number, encoded in @snapshots {
    is_stored_at(@records, @header.directories[number], encoded)
      and files_all(encoded, number, @objects)
  }

spec fn is_stored_at(stored: [List<u8>], directory: Int, encoded: Encoded) -> Bool {
  0 <= directory
    and directory + encoded.blocks.size < stored.size
    and stored[directory] == encoded.directory
    and every i, block in encoded.blocks { stored[directory + 1 + i] == block }
}

// Whether each object is filed as it should be in the snapshot with this number.
spec fn files_all(encoded: Encoded, number: Int, objects: [Prepared]) -> Bool {
  encoded.objects == objects.size and every i, object in objects {
    object.filings.get(number) is some(filing) and encoded.files(filing, i)
  }
}

pub fn Builder.finish(take self) -> Built {
  require 1 <= @object_count() <= snapshot.max_objects
  claim result.header.layout == @layout and result.objects == @objects

  Builder { layout, writer: objects_written, snapshots, objects } = take self
  var writer = objects_written
  object_count = writer.count()
  encoded = parallel.map(snapshots, snapshot.encode)
  prove every number in 0..encoded.size { files_all(encoded[number], number, objects) }
  header = Header { layout, object_count, directories: write_snapshots(edit writer, encoded) }
  writer.add(header.encode())
  Built {
    bytes: writer.finish(),
    header: proof_only(header),
    objects,
    snapshots: proof_only(encoded),
    records: writer.added,
  }
}

// Returns the number of each directory's record.
fn write_snapshots(edit writer: records.Writer, snapshots: [Encoded]) -> List<Size> {
  claim (old writer.added).is_prefix_of(writer.added) and result.size == snapshots.size
  claim every i, directory in result {
    old writer.added.size <= directory and is_stored_at(writer.added, directory, snapshots[i])
  }

  var directories = List<Size>()
  for done, encoded in snapshots {
    invariant (old writer.added).is_prefix_of(writer.added) and directories.size == done

    directories.push(writer.count())
    write_snapshot(edit writer, encoded)
  }

  directories
}

fn write_snapshot(edit writer: records.Writer, encoded: Encoded) {
  claim writer.added == old writer.added + [encoded.directory] + encoded.blocks

  writer.add(encoded.directory)
  for block in encoded.blocks { writer.add(block) }
}
