// A file of numbered records, any of which can be read and checked without reading the others.
//
//   8 bytes    "COMETIX1"
//   8 bytes    the file's size
//   8 bytes    how many records there are
//   4 bytes    the stamp, which is the CRC-32 of all the records
//   12 each    where each record starts, and its checksum
//   8 bytes    where the last record ends
//   the rest   the records
//
// Numbers are little-endian.
import crc
import io
import ./fields { Damaged }

const magic = "COMETIX1"
const prelude_size = 28
const entry_size = 12

pub data NotAnIndex {}

pub NotAnIndex is Shown {
  fn text(self) -> Text { "that file isn't an index made by comet build" }
}

// This covers more than the record's bytes, so that a sound record from another place in the file,
// or from another file that was partly copied over this one, doesn't pass.
fn checksum(stamp: u32, count: Size, number: Size, record: [u8]) -> u32 {
  of_file = crc.crc32(stamp, u64(count).le_bytes())
  crc.crc32(crc.crc32(of_file, u64(number).le_bytes()), record)
}

pub type Writer { contents: List<u8>, bounds: List<Size> }

pub fn Writer.new() -> Writer { Writer { contents: [], bounds: [0] } }

// This is also the number that the next record will get.
pub fn Writer.count(self) -> Size { @bounds.size - 1 }

pub fn Writer.add(edit self, record: [u8]) {
  @contents.extend(record)
  @bounds.push(@contents.size)
}

pub fn Writer.finish(self) -> List<u8> {
  stamp = crc.crc32(0, @contents)
  contents_start = prelude_size + entry_size * @count() + 8
  file_size = u64(contents_start + @contents.size)
  var out = copy magic.bytes
  out.put_le64(file_size)
  out.put_le64(u64(@count()))
  out.put_le32(stamp)
  for number in 0..@count() {
    record = @contents[@bounds[number]..@bounds[number + 1]]
    out.put_le64(u64(contents_start + @bounds[number]))
    out.put_le32(checksum(stamp, @count(), number, record))
  }

  out.put_le64(file_size)
  out.extend(@contents)
  out
}

pub type RecordFile { file: io.File, size: Size, stamp: u32, pub readonly count: Size }

pub fn RecordFile.open(path: Path) -> RecordFile {
  file = io.open(path)
  prelude = file.read_exact(0, prelude_size) else fail NotAnIndex {}
  if not prelude.starts_with(magic) { fail NotAnIndex {} }
  size = file.size()
  count = prelude.load_le64(16)
  if prelude.load_le64(8) != u64(size) or count > u64(size / entry_size) { fail Damaged {} }
  RecordFile { file, size, stamp: prelude.load_le32(24), count: Int(count) }
}

pub fn RecordFile.read(self, number: Int) -> List<u8> {
  if not 0 <= number < @count { fail Damaged {} }
  entry = @file.read_exact(prelude_size + entry_size * number, entry_size + 8) else fail Damaged {}
  (start, end) = (entry.load_le64(0), entry.load_le64(entry_size))
  if not start <= end <= u64(@size) { fail Damaged {} }
  record = @file.read_exact(Int(start), Int(end - start)) else fail Damaged {}
  if checksum(@stamp, @count, number, record) != entry.load_le32(8) { fail Damaged {} }
  record
}

// Fails if this record or any later one is damaged. Between them, the records' checksums cover
// every byte of the file.
pub fn RecordFile.check_from(self, first: Size) {
  for number in first..@count { _ = @read(number) }
}
