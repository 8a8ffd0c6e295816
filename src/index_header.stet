// An index's last record, which says how to read the others.
import time { Date }
import ./calendar { Calendar }
import ./chart { max_length }
import ./fields { Reader }
import ./index_layout { Layout }
import ./snapshot { ObjectCount }

// `directories` has the number of each snapshot's first record.
pub data Header { layout: Layout, object_count: ObjectCount, directories: List<Size> }

pub spec fn Header.bytes(self) -> List<u8> {
  layout_bytes(@layout) + fields.bytes_of(@object_count) + number_bytes(@directories)
}

spec fn layout_bytes(layout: Layout) -> List<u8> {
  fields.signed_bytes_of(layout.nights.first.day_number())
    + fields.signed_bytes_of(layout.nights.last.day_number())
    + fields.bytes_of(layout.tolerance)
    + fields.bytes_of(layout.interval)
}

spec fn number_bytes(numbers: [Size]) -> List<u8> {
  numbers.flat_map(number => fields.bytes_of(number))
}

// Whether this could be the header of a file with so many records.
pub spec fn Header.fits(self, record_count: Int) -> Bool {
  @directories.size == @layout.snapshot_count()
    and every directory in @directories { @object_count <= directory <= record_count }
}

pub fn Header.encode(self) -> List<u8> {
  claim result == @bytes()

  var out = List<u8>()
  put_layout(edit out, @layout)
  fields.put(edit out, @object_count)
  for directory in @directories { fields.put(edit out, directory) }
  out
}

pub fn Header.decode(record: [u8], record_count: Size) -> Header {
  claim every written: Header {
    if record == written.bytes() and written.fits(record_count) { succeeds and result == written }
  }

  var reader = Reader(record)
  layout = read_layout(edit reader)
  object_count = reader.number(1, snapshot.max_objects)
  var directories = List<Size>()
  for done in 0..layout.snapshot_count() {
    invariant every written: Header {
      if record == written.bytes() and written.fits(record_count) {
        layout == written.layout
          and object_count == written.object_count
          and directories == written.directories[..done]
          and reader.rest == number_bytes(written.directories[done..])
      }
    }

    directories.push(reader.number(object_count, record_count))
  }

  Header { layout, object_count, directories }
}

fn put_layout(edit out: List<u8>, layout: Layout) {
  claim out == old out + layout_bytes(layout)

  fields.put_signed(edit out, layout.nights.first.day_number())
  fields.put_signed(edit out, layout.nights.last.day_number())
  fields.put(edit out, layout.tolerance)
  fields.put(edit out, layout.interval)
}

fn read_layout(edit reader: Reader) -> Layout {
  claim every layout: Layout {
    if (old reader.rest).starts_with(layout_bytes(layout)) {
      succeeds and result == layout and old reader.rest == layout_bytes(layout) + reader.rest
    }
  }

  first = reader.signed(calendar.first_day, calendar.last_day)
  last = reader.signed(first + 1, calendar.last_day)
  Layout {
    nights: Calendar { first: Date.from_day_number(first), last: Date.from_day_number(last) },
    tolerance: reader.number(0, max_length),
    interval: reader.number(1, calendar.max_nights - 1),
  }
}
