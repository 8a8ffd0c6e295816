// The index file, whose records are:
//
//   one for each object      its track, and then its name
//   some for each snapshot   its directory, and then its blocks
//   the header               the first and last dates, the tolerance, the snapshot interval,
//                            the number of objects, and the number of each directory's record
import io
import ./calendar { Night }
import ./catalog
import ./chart { Point }
import ./fields { Damaged, Reader }
import ./index_builder { Built }
import ./index_header { Header }
import ./index_layout { Layout }
import ./records { RecordFile }
import ./snapshot { ObjectCount }
import ./track { Track }
import ./track_codec

// An open index. Only its header is in memory.
pub type Index {
  file: RecordFile,
  directories: List<Size>,
  pub readonly layout: Layout,
  pub readonly object_count: ObjectCount,
}

pub data Object { name: Text, track: Track }

// Whether this was opened on the file that a build wrote, and each read since has agreed with that.
pub spec fn Index.reads(self, built: Built) -> Bool {
  @is_open_on(built) and io.holds(@name(), built.bytes)
}

pub spec fn Index.name(self) -> Str { @file.name() }

pub spec fn Index.is_open_on(self, built: Built) -> Bool {
  @file.is_open_on(built.bytes)
    and @layout == built.header.layout
    and @object_count == built.header.object_count
    and @directories == built.header.directories
}

pub fn Index.open(path: Path) -> Index {
  claim never uses files except [files.read]
  claim if succeeds { result.name() == path.display() }
  claim every built: Built {
    if io.holds(path.display(), built.bytes) {
      fails io.Error or (succeeds and result.is_open_on(built))
    }
  }

  file = RecordFile.open(path)
  Header { layout, object_count, directories } =
    Header.decode(file.read(file.count - 1), file.count)
  Index { file, directories, layout, object_count }
}

// Reads the whole file, apart from the first objects if the caller has read those already. Other
// calls notice only the damage in the records that they need.
pub fn Index.check_for_damage(self, objects_read: Size = 0) { @file.check_from(objects_read) }

pub fn Index.object(self, number: Size) -> Object {
  require number < @object_count
  claim never uses files except [files.read]
  claim every built: Built {
    if @reads(built) {
      fails io.Error
        or (succeeds
          and result.name == built.objects[number].row.name
          and result.track == built.objects[number].track)
    }
  }

  // Rule 1: every supplied position is within the tolerance of the track that's read from the file.
  claim every built: Built {
    if succeeds and @reads(built) {
      result.track.stands_for(built.objects[number].row.positions, built.header.layout.tolerance)
    }
  }

  record = @file.read(number)
  var reader = Reader(record)
  stored = track_codec.decode(edit reader, @layout.nights.last_night(), @layout.tolerance)
  name = catalog.parse_name(reader.rest) else fail Damaged {}
  Object { name, track: stored }
}

// Returns the number of each object whose stored track could be within `reach` of the place, from
// this night to the next. It decodes no tracks.
pub fn Index.near(self, night: Night, place: Point, reach: Size) -> List<Size> {
  require night < @layout.nights.last_night()

  number = night / @layout.interval
  probe = @layout.period(number).probe(night, place, reach)
  directory = @directories[number]
  var found = List<Size>()
  for visit in snapshot.find(@file.read(directory), probe) {
    found.append(visit.scan(@file.read(directory + 1 + visit.position), @object_count))
  }

  found
}
