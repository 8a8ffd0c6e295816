// The index file, whose records are:
//
//   one for each object      its track, and then its name
//   some for each snapshot   its directory, and then its blocks
//   the header               the first and last dates, the tolerance, the snapshot interval,
//                            the number of objects, and the number of each directory's record
import io
import ./calendar { Instant, Night }
import ./catalog
import ./chart { Point }
import ./fields { Damaged, Reader }
import ./index_builder { Built }
import ./index_header { Header }
import ./index_layout { Layout }
import ./nearness { stored_is_within_widened }
import ./records { RecordFile }
import ./smudge { Sighting }
import ./snapshot { ObjectCount, Probe }
import ./track { Track }
import ./track_codec

// An open index. Only its header is in memory.
pub type Index {
  file: RecordFile,
  directories: List<Size>,
  pub readonly layout: Layout,
  pub readonly object_count: ObjectCount,
}

pub data Object { name: Text, track: Track }

// Whether this was opened on the file that a build wrote, and each read since has agreed with that.
pub spec fn Index.reads(self, built: Built) -> Bool {
  @is_open_on(built) and io.holds(@name(), built.bytes)
}

// The same, for any bytes at all, which may be damaged.
pub spec fn Index.holds(self, bytes: [u8]) -> Bool {
  @file.is_open_on(bytes) and io.holds(@name(), bytes)
}

pub spec fn Index.name(self) -> Str { @file.name() }

pub spec fn Index.is_open_on(self, built: Built) -> Bool {
  @file.is_open_on(built.bytes)
    and @layout == built.header.layout
    and @object_count == built.header.object_count
    and @directories == built.header.directories
}

pub fn Index.open(path: Path) -> Index {
  claim never uses files except [files.read]
  claim if succeeds { result.name() == path.display() }
  claim every bytes: List<u8> {
    if succeeds and io.holds(path.display(), bytes) { result.holds(bytes) }
  }

  claim every built: Built {
    if io.holds(path.display(), built.bytes) {
      fails io.Error or (succeeds and result.is_open_on(built))
    }
  }

  file = RecordFile.open(path)
  Header { layout, object_count, directories } =
    Header.decode(file.read(file.count - 1), file.count)
  Index { file, directories, layout, object_count }
}

// Reads the whole file, apart from the first objects if the caller has read those already. Other
// calls notice only the damage in the records that they need.
pub fn Index.check_for_damage(self, objects_read: Size = 0) {
  claim every bytes: List<u8> {
    if succeeds and @holds(bytes) {
      every number in objects_read..records.count_in(bytes) { records.is_intact(bytes, number) }
    }
  }

  @file.check_from(objects_read)
}

pub fn Index.object(self, number: Size) -> Object {
  require number < @object_count
  claim never uses files except [files.read]
  claim if succeeds { result.track.last_night() == @layout.nights.last_night() }
  claim every bytes: List<u8> {
    if succeeds and @holds(bytes) { records.is_intact(bytes, number) }
  }

  claim every built: Built {
    if @reads(built) {
      fails io.Error
        or (succeeds
          and result.name == built.objects[number].row.name
          and result.track == built.objects[number].track)
    }
  }

  // Rule 1: every supplied position is within the tolerance of the track that's read from the file.
  claim every built: Built {
    if succeeds and @reads(built) {
      result.track.stands_for(built.objects[number].row.positions, built.header.layout.tolerance)
    }
  }

  record = @file.read(number)
  var reader = Reader(record)
  stored = track_codec.decode(edit reader, @layout.nights.last_night(), @layout.tolerance)
  name = catalog.parse_name(reader.rest) else fail Damaged {}
  Object { name, track: stored }
}

// Returns the number of each object whose stored track could be within `reach` of the place, plus
// its own widening, from this night to the next. It decodes no tracks.
pub fn Index.shortlist(self, night: Night, place: Point, reach: Size) -> List<Size> {
  require night < @layout.nights.last_night()
  claim never uses files except [files.read]
  claim every built: Built {
    if @reads(built) { succeeds or fails io.Error }
  }

  // Rule 2, for stored tracks: none that comes within reach is left out, however fast it is.
  claim every built: Built, object: Size, sighting: Sighting<Instant> {
    if succeeds
        and @reads(built)
        and object < @object_count
        and sighting.time.night == night
        and sighting.place == place
        and stored_is_within_widened(built.objects[object].track, sighting, reach) {
      result.has(object)
    }
  } by {
    is_filed_where_probed(built, object, sighting, reach)
  }

  number = night / @layout.interval
  @search_snapshot(number, @layout.period(number).probe(night, place, reach))
}

// Whether a snapshot has the object filed where the probe has to find it.
spec fn has_in_range(built: Built, number: Int, object: Int, probe: Probe) -> Bool {
  built.objects.get(object) is some(prepared)
    and prepared.filings.get(number) is some(filing)
    and snapshot.is_in_range(filing, probe)
}

proof fn is_filed_where_probed(
  built: Built,
  object: Size,
  sighting: Sighting<Instant>,
  reach: Size,
) {
  spec layout = built.header.layout
  spec number = sighting.time.night / layout.interval

  require object < built.objects.size, sighting.time.night < layout.nights.last_night()
  require stored_is_within_widened(built.objects[object].track, sighting, reach)

  claim has_in_range(
    built,
    number,
    object,
    layout.period(number).probe(sighting.time.night, sighting.place, reach),
  )

  prepared = built.objects[object]
  index_layout.is_filed_in_range(
    layout.period(number),
    prepared.track,
    prepared.filings[number],
    sighting,
    reach,
  )
}

fn Index.search_snapshot(self, number: Size, probe: Probe) -> List<Size> {
  require number < @directories.size
  claim every built: Built {
    if @reads(built) { succeeds or fails io.Error }
  }

  claim every built: Built, object: Size {
    if succeeds and @reads(built) and has_in_range(built, number, object, probe) {
      result.has(object)
    }
  }

  directory = @directories[number]
  visits = snapshot.find(@file.read(directory), probe)
  var found = List<Size>()
  for done, visit in visits {
    invariant every built: Built {
      if @reads(built) {
        every planned in visits { planned.is_to(built.snapshots[number]) }
      }
    }

    invariant every built: Built, object: Size {
      if @reads(built) and has_in_range(built, number, object, probe) {
        found.has(object)
          or any i in done..visits.size { visits[i].finds(built.snapshots[number], object) }
      }
    }

    found.append(visit.scan(@file.read(directory + 1 + visit.position), @object_count))
  }

  found
}
