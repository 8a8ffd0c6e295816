// The index file, whose records are:
//
//   one for each object      its track, and then its name
//   some for each snapshot   its directory, and then its blocks
//   the header               the first and last dates, the tolerance, the snapshot interval,
//                            the number of objects, and the number of each directory's record
part proofs/tether

import parallel
import time { Date }
import ./calendar { Calendar, Instant, Night, ms_per_day }
import ./catalog { Row }
import ./chart { Length, Point, max_length }
import ./fields { Damaged, Reader }
import ./proofs/lengths
import ./records { RecordFile }
import ./snapshot { Filing, ObjectCount, Probe }
import ./track { Track }
import ./track_codec

// How many days each snapshot serves.
pub type Interval = Night where it >= 1

pub data Layout { nights: Calendar, tolerance: Length, interval: Interval }

pub fn Layout.snapshot_count(self) -> Size { @nights.last_night().ceil_div(@interval) }

// The nights that one snapshot serves. A period's last night is also the next one's first, so that
// any day, from one night to the next, is inside one period.
data Period { first: Night, last: Night } where first < last

fn Layout.period(self, number: Size) -> Period {
  require number < @snapshot_count()

  Period { first: number * @interval, last: min((number + 1) * @interval, @nights.last_night()) }
}

// Taking the snapshot in the middle halves how far an object can stray from it.
fn Period.snapshot_night(self) -> Night { (@first + @last) / 2 }

// `path` has an object's stored position for each night of the period.
fn Period.filing(self, path: [Point]) -> Filing {
  require path.size == @last - @first + 1

  Filing { point: path[@snapshot_night() - @first], speed: snapshot.top_speed(path) }
}

// Whether the track never gets further from where it's filed than its filed speed allows.
spec fn Period.is_tethered(self, stored: Track, filing: Filing) -> Bool {
  every night in @first..@last + 1 {
    days = (night - @snapshot_night()).abs()
    snapshot.is_in_square(stored.at(night), filing.point, filing.speed * days)
  }
}

// The probe covers the whole day from `night` to the next.
fn Period.probe(self, night: Night, place: Point, reach: Size) -> Probe {
  require @first <= night < @last

  Probe { place, reach, days: max(@snapshot_night() - night, night + 1 - @snapshot_night()) }
}

// All that an index needs of one object: its record, and its filing in each snapshot.
pub type Prepared {
  record: List<u8>,
  filings: List<Filing>,
  pub readonly layout: Layout,
  pub readonly row: ProofOnly<Row>,
  pub readonly track: ProofOnly<Track>,
}
  claim @track.stands_for(@row.positions, @layout.tolerance)
  claim @record == track_codec.bytes_of(@track, @layout.tolerance) + @row.name.bytes
  claim track_codec.is_storable(@track, @layout.nights.last_night(), @layout.tolerance)
  claim catalog.parse_name(@row.name) is not none
  claim @filings.size == @layout.snapshot_count()
  claim every number, filing in @filings { @layout.period(number).is_tethered(@track, filing) }

// This is most of a build's work, and can be done for many objects at once.
pub fn prepare(row: Row, layout: Layout) -> Prepared {
  require row.positions.size == layout.nights.last_night() + 1
  require catalog.parse_name(row.name) is not none
  claim result.row == row and result.layout == layout

  stored = track.simplify(row.positions, layout.tolerance)
  var record = List<u8>()
  track_codec.encode(edit record, stored, layout.tolerance)
  record.extend(row.name)

  filings = filings_of(stored, layout)
  Prepared { record, filings, layout, row: proof_only(row), track: proof_only(stored) }
}

fn filings_of(stored: Track, layout: Layout) -> List<Filing> {
  require stored.last_night() == layout.nights.last_night()
  claim result.size == layout.snapshot_count()
  claim every number, filing in result { layout.period(number).is_tethered(stored, filing) }

  path = stored.path(0, stored.last_night())
  List.filled_by(layout.snapshot_count(), number => {
    period = layout.period(number)
    proof filing_tethers(period, stored, path[period.first..period.last + 1])
    period.filing(path[period.first..period.last + 1])
  })
}

pub type Builder { layout: Layout, writer: records.Writer, snapshots: List<List<Filing>> }

pub fn Builder.new(layout: Layout) -> Builder {
  snapshots = List.filled(layout.snapshot_count(), List<Filing>())
  Builder { layout, writer: records.Writer(), snapshots }
}

pub fn Builder.object_count(self) -> Size { @writer.count() }

pub fn Builder.add(edit self, object: Prepared) {
  @writer.add(object.record)
  for number, filing in object.filings { @snapshots[number].push(filing) }
}

// Returns the file's bytes.
pub fn Builder.finish(take self) -> List<u8> {
  require 1 <= @object_count() <= snapshot.max_objects

  var header = List<u8>()
  @layout.write(edit header)
  fields.put(edit header, @object_count())
  for encoded in parallel.map(@snapshots, snapshot.encode) {
    fields.put(edit header, @writer.count())
    @writer.add(encoded.directory)
    for block in encoded.blocks { @writer.add(block) }
  }

  @writer.add(header)
  @writer.finish()
}

fn Layout.write(self, edit header: List<u8>) {
  fields.put_signed(edit header, @nights.first.day_number())
  fields.put_signed(edit header, @nights.last.day_number())
  fields.put(edit header, @tolerance)
  fields.put(edit header, @interval)
}

fn Layout.read(edit header: Reader) -> Layout {
  first = header.signed(calendar.first_day, calendar.last_day)
  last = header.signed(first + 1, calendar.last_day)
  Layout {
    nights: Calendar { first: Date.from_day_number(first), last: Date.from_day_number(last) },
    tolerance: header.number(0, max_length),
    interval: header.number(1, calendar.max_nights - 1),
  }
}

// An open index. Only its header is in memory.
pub type Index {
  file: RecordFile,
  directories: List<Size>,
  pub readonly layout: Layout,
  pub readonly object_count: ObjectCount,
}

pub data Object { name: Text, track: Track }

pub fn Index.open(path: Path) -> Index {
  file = RecordFile.open(path)
  record = file.read(file.count - 1)
  var header = Reader(record)
  layout = Layout.read(edit header)
  object_count = header.number(1, snapshot.max_objects)
  var directories = List<Size>()
  for _ in 0..layout.snapshot_count() { directories.push(header.number(object_count, file.count)) }
  Index { file, directories, layout, object_count }
}

// Reads the whole file, apart from the first objects if the caller has read those already. Other
// calls notice only the damage in the records that they need.
pub fn Index.check_for_damage(self, objects_read: Size = 0) { @file.check_from(objects_read) }

pub fn Index.object(self, number: Size) -> Object {
  require number < @object_count

  record = @file.read(number)
  var reader = Reader(record)
  stored = track_codec.decode(edit reader, @layout.nights.last_night(), @layout.tolerance)
  name = catalog.parse_name(reader.rest) else fail Damaged {}
  Object { name, track: stored }
}

// Returns the number of each object whose stored track could be within `reach` of the place, from
// this night to the next. It decodes no tracks.
pub fn Index.near(self, night: Night, place: Point, reach: Size) -> List<Size> {
  require night < @layout.nights.last_night()

  number = night / @layout.interval
  probe = @layout.period(number).probe(night, place, reach)
  directory = @directories[number]
  var found = List<Size>()
  for visit in snapshot.find(@file.read(directory), probe) {
    found.append(visit.scan(@file.read(directory + 1 + visit.position), @object_count))
  }

  found
}
