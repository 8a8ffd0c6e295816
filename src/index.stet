// The index file, whose records are:
//
//   one for each object      its track, and then its name
//   some for each snapshot   its directory, and then its blocks
//   the header               the first and last dates, the tolerance, the snapshot interval,
//                            the number of objects, and the number of each directory's record
import parallel
import time { Date }
import ./calendar { Calendar, Instant, Night, ms_per_day }
import ./catalog { Row }
import ./chart { Length, Point, max_length }
import ./fields { Damaged, Reader }
import ./proofs/lengths
import ./records { RecordFile }
import ./snapshot { Filing, ObjectCount, Probe }
import ./track { Track }
import ./track_codec

// How many days each snapshot serves.
pub type Interval = Night where it >= 1

pub data Layout { nights: Calendar, tolerance: Length, interval: Interval }

pub fn Layout.snapshot_count(self) -> Size { @nights.last_night().ceil_div(@interval) }

// The nights that one snapshot serves. A period's last night is also the next one's first, so that
// any day, from one night to the next, is inside one period.
data Period { first: Night, last: Night } where first < last

fn Layout.period(self, number: Size) -> Period {
  require number < @snapshot_count()

  Period { first: number * @interval, last: min((number + 1) * @interval, @nights.last_night()) }
}

// Taking the snapshot in the middle halves how far an object can stray from it.
fn Period.snapshot_night(self) -> Night { (@first + @last) / 2 }

// `path` has an object's stored position for each night of the period.
fn Period.filing(self, path: [Point]) -> Filing {
  require path.size == @last - @first + 1

  Filing { point: path[@snapshot_night() - @first], speed: snapshot.top_speed(path) }
}

// The probe covers the whole day from `night` to the next.
fn Period.probe(self, night: Night, place: Point, reach: Size) -> Probe {
  require @first <= night < @last

  Probe { place, reach, days: max(@snapshot_night() - night, night + 1 - @snapshot_night()) }
}

// All that an index needs of one object: its record, and its filing in each snapshot.
pub type Prepared { record: List<u8>, filings: List<Filing> }

// This is most of a build's work, and can be done for many objects at once.
pub fn prepare(row: Row, layout: Layout) -> Prepared {
  require row.positions.size == layout.nights.last_night() + 1

  stored = track.simplify(row.positions, layout.tolerance)
  var record = List<u8>()
  track_codec.encode(edit record, stored, layout.tolerance)
  record.extend(row.name)

  path = stored.path(0, stored.last_night())
  filings = List.filled_by(layout.snapshot_count(), number => {
    period = layout.period(number)
    period.filing(path[period.first..period.last + 1])
  })

  Prepared { record, filings }
}

pub type Builder { layout: Layout, writer: records.Writer, snapshots: List<List<Filing>> }

pub fn Builder.new(layout: Layout) -> Builder {
  snapshots = List.filled(layout.snapshot_count(), List<Filing>())
  Builder { layout, writer: records.Writer(), snapshots }
}

pub fn Builder.object_count(self) -> Size { @writer.count() }

pub fn Builder.add(edit self, object: Prepared) {
  @writer.add(object.record)
  for number, filing in object.filings { @snapshots[number].push(filing) }
}

// Returns the file's bytes.
pub fn Builder.finish(take self) -> List<u8> {
  require 1 <= @object_count() <= snapshot.max_objects

  var header = List<u8>()
  @layout.write(edit header)
  fields.put(edit header, @object_count())
  for encoded in parallel.map(@snapshots, snapshot.encode) {
    fields.put(edit header, @writer.count())
    @writer.add(encoded.directory)
    for block in encoded.blocks { @writer.add(block) }
  }

  @writer.add(header)
  @writer.finish()
}

fn Layout.write(self, edit header: List<u8>) {
  fields.put_signed(edit header, @nights.first.day_number())
  fields.put_signed(edit header, @nights.last.day_number())
  fields.put(edit header, @tolerance)
  fields.put(edit header, @interval)
}

fn Layout.read(edit header: Reader) -> Layout {
  first = header.signed(calendar.first_day, calendar.last_day)
  last = header.signed(first + 1, calendar.last_day)
  Layout {
    nights: Calendar { first: Date.from_day_number(first), last: Date.from_day_number(last) },
    tolerance: header.number(0, max_length),
    interval: header.number(1, calendar.max_nights - 1),
  }
}

// An open index. Only its header is in memory.
pub type Index {
  file: RecordFile,
  directories: List<Size>,
  pub readonly layout: Layout,
  pub readonly object_count: ObjectCount,
}

pub data Object { name: Text, track: Track }

pub fn Index.open(path: Path) -> Index {
  file = RecordFile.open(path)
  record = file.read(file.count - 1)
  var header = Reader(record)
  layout = Layout.read(edit header)
  object_count = header.number(1, snapshot.max_objects)
  var directories = List<Size>()
  for _ in 0..layout.snapshot_count() { directories.push(header.number(object_count, file.count)) }
  Index { file, directories, layout, object_count }
}

// Reads the whole file, apart from the first objects if the caller has read those already. Other
// calls notice only the damage in the records that they need.
pub fn Index.check_for_damage(self, objects_read: Size = 0) { @file.check_from(objects_read) }

pub fn Index.object(self, number: Size) -> Object {
  require number < @object_count

  record = @file.read(number)
  var reader = Reader(record)
  stored = track_codec.decode(edit reader, @layout.nights.last_night(), @layout.tolerance)
  name = catalog.parse_name(reader.rest) else fail Damaged {}
  Object { name, track: stored }
}

// Returns the number of each object whose stored track could be within `reach` of the place, from
// this night to the next. It decodes no tracks.
pub fn Index.near(self, night: Night, place: Point, reach: Size) -> List<Size> {
  require night < @layout.nights.last_night()

  number = night / @layout.interval
  probe = @layout.period(number).probe(night, place, reach)
  directory = @directories[number]
  var found = List<Size>()
  for visit in snapshot.find(@file.read(directory), probe) {
    found.append(visit.scan(@file.read(directory + 1 + visit.position), @object_count))
  }

  found
}

// Rule 2, for speed limits: if a stored track comes within reach of a place at any time in a
// period, it's filed in range of that place, however fast it is.
pub proof fn is_filed_in_range(
  period: Period,
  path: [Point],
  instant: Instant,
  place: Point,
  reach: Size,
) {
  require period.first <= instant.night < period.last, path.size == period.last - period.first + 1

  spec today = instant.night - period.first
  spec position = path[today].toward(path[today + 1], instant.ms, ms_per_day)

  require position.is_within(reach, place)

  claim snapshot.is_in_range(period.filing(path), period.probe(instant.night, place, reach))

  speed = snapshot.top_speed(path)
  filed = period.snapshot_night() - period.first
  days = period.probe(instant.night, place, reach).days
  snapshot.speed_bounds_straying(path, speed, min(today, filed), max(today, filed))
  snapshot.speed_bounds_straying(path, speed, min(today + 1, filed), max(today + 1, filed))
  mul_monotonic((today - filed).abs(), days, speed)
  mul_monotonic((today + 1 - filed).abs(), days, speed)
  lengths.bounds_each_axis(position.x - place.x, position.y - place.y, reach)
}
