// An index's last record, which says how to read the others.
import time { Date }
import ./calendar { Calendar }
import ./chart { max_length }
import ./fields { Reader }
import ./index_layout { Layout }
import ./snapshot { ObjectCount }

// `directories` has the number of each snapshot's first record.
pub data Header { layout: Layout, object_count: ObjectCount, directories: List<Size> }

pub fn Header.encode(self) -> List<u8> {
  var out = List<u8>()
  put_layout(edit out, @layout)
  fields.put(edit out, @object_count)
  for directory in @directories { fields.put(edit out, directory) }
  out
}

pub fn Header.decode(record: [u8], record_count: Size) -> Header {
  var reader = Reader(record)
  layout = read_layout(edit reader)
  object_count = reader.number(1, snapshot.max_objects)
  var directories = List<Size>()
  for _ in 0..layout.snapshot_count() {
    directories.push(reader.number(object_count, record_count))
  }

  Header { layout, object_count, directories }
}

fn put_layout(edit out: List<u8>, layout: Layout) {
  fields.put_signed(edit out, layout.nights.first.day_number())
  fields.put_signed(edit out, layout.nights.last.day_number())
  fields.put(edit out, layout.tolerance)
  fields.put(edit out, layout.interval)
}

fn read_layout(edit reader: Reader) -> Layout {
  first = reader.signed(calendar.first_day, calendar.last_day)
  last = reader.signed(first + 1, calendar.last_day)
  Layout {
    nights: Calendar { first: Date.from_day_number(first), last: Date.from_day_number(last) },
    tolerance: reader.number(0, max_length),
    interval: reader.number(1, calendar.max_nights - 1),
  }
}
