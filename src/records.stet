// A file of numbered records, any of which can be read and checked without reading the others.
//
//   8 bytes    "COMETIX2"
//   8 bytes    the file's size
//   8 bytes    how many records there are
//   4 bytes    the stamp, which is the CRC-32 of all the records
//   12 each    where each record starts, and its checksum
//   8 bytes    where the last record ends
//   the rest   the records
//
// Numbers are little-endian.
import crc
import io
import ./fields { Damaged }

const magic = "COMETIX2"
const outdated_magic = "COMETIX1"  // Its snapshots have no widenings.
pub const magic_size = magic.size
const prelude_size = 28
const entry_size = 12

pub data NotAnIndex {}

pub NotAnIndex is Shown {
  fn text(self) -> Text { "that file isn't an index made by comet build" }
}

pub data Outdated {}

pub Outdated is Shown {
  fn text(self) -> Text {
    "the index was made by an earlier version of comet, so build it again"
  }
}

// Whether the bytes begin as an index does, in this format or an earlier one.
pub fn has_magic(bytes: [u8]) -> Bool {
  bytes.starts_with(magic) or bytes.starts_with(outdated_magic)
}

// This covers more than the record's bytes, so that a sound record from another place in the file,
// or from another file that was partly copied over this one, doesn't pass.
fn checksum(stamp: u32, count: Size, number: Size, record: [u8]) -> u32 {
  of_file = crc.crc32(stamp, u64(count).le_bytes())
  crc.crc32(crc.crc32(of_file, u64(number).le_bytes()), record)
}

// Whether `bytes` is a whole file, in which these records are all intact.
pub spec fn is_file_of(bytes: [u8], records: [List<u8>]) -> Bool {
  has_sound_prelude(bytes) and count_in(bytes) == records.size and every number in 0..records.size {
    is_intact(bytes, number) and record_in(bytes, number) == records[number]
  }
}

pub spec fn is_undamaged(bytes: [u8]) -> Bool {
  has_sound_prelude(bytes) and every number in 0..count_in(bytes) { is_intact(bytes, number) }
}

pub spec fn has_sound_prelude(bytes: [u8]) -> Bool {
  bytes.size >= prelude_size
    and bytes.starts_with(magic)
    and Int(bytes.load_le64(8)) == bytes.size
    and count_in(bytes) <= bytes.size / entry_size
}

pub spec fn count_in(bytes: [u8]) -> Int { Int(bytes.le64(16) else 0) }

spec fn stamp_in(bytes: [u8]) -> u32 { bytes.le32(24) else 0 }

spec fn entry_at(number: Int) -> Int { prelude_size + entry_size * number }

spec fn start_in(bytes: [u8], number: Int) -> Int { Int(bytes.le64(entry_at(number)) else 0) }

pub spec fn record_in(bytes: [u8], number: Int) -> [u8] {
  (start, end) = (start_in(bytes, number), start_in(bytes, number + 1))
  if start <= end <= bytes.size { bytes[start..end] } else { [] }
}

// Whether the record is inside the file, and matches its checksum.
pub spec fn is_intact(bytes: [u8], number: Int) -> Bool {
  0 <= number < count_in(bytes) <= bytes.size <= Size.max_items()
    and entry_at(number + 1) + 8 <= bytes.size
    and start_in(bytes, number) <= start_in(bytes, number + 1) <= bytes.size
    and bytes.load_le32(entry_at(number) + 8)
      == checksum(stamp_in(bytes), count_in(bytes), number, record_in(bytes, number))
}

pub type Writer {
  contents: List<u8>,
  bounds: List<Size>,
  pub readonly added: ProofOnly<List<List<u8>>>,
}
  claim @bounds.size == @added.size + 1 and @bounds[@added.size] == @contents.size
  claim every i in 0..@added.size {
    @bounds[i] <= @bounds[i + 1] <= @contents.size
      and @contents[@bounds[i]..@bounds[i + 1]] == @added[i]
  }

pub fn Writer.new() -> Writer {
  claim result.added.is_empty()

  Writer { contents: [], bounds: [0], added: proof_only([]) }
}

// This is also the number that the next record will get.
pub fn Writer.count(self) -> Size { @bounds.size - 1 }

pub fn Writer.add(edit self, record: [u8]) {
  claim @added == old @added + [record]

  @contents.extend(record)
  @bounds.push(@contents.size)
  @added = proof_only(@added + [record])
}

pub fn Writer.finish(self) -> List<u8> {
  claim is_file_of(result, @added)

  stamp = crc.crc32(0, @contents)
  contents_start = prelude_size + entry_size * @count() + 8
  file_size = u64(contents_start + @contents.size)
  var out = copy magic.bytes
  out.put_le64(file_size)
  out.put_le64(u64(@count()))
  out.put_le32(stamp)
  for number in 0..@count() {
    invariant out.size == entry_at(number) and out.starts_with(magic)
    invariant out.load_le64(8) == file_size and count_in(out) == @count() and stamp_in(out) == stamp
    invariant every i in 0..number {
      start_in(out, i) == contents_start + @bounds[i]
        and out.load_le32(entry_at(i) + 8) == checksum(stamp, @count(), i, @added[i])
    }

    record = @contents[@bounds[number]..@bounds[number + 1]]
    out.put_le64(u64(contents_start + @bounds[number]))
    out.put_le32(checksum(stamp, @count(), number, record))
  }

  out.put_le64(file_size)
  out.extend(@contents)
  out
}

pub type RecordFile { file: io.File, size: Size, stamp: u32, pub readonly count: Size }

pub spec fn RecordFile.name(self) -> Str { @file.name }

// Whether the file had these bytes when it was opened.
pub spec fn RecordFile.is_open_on(self, bytes: [u8]) -> Bool {
  @size == bytes.size
    and @stamp == stamp_in(bytes)
    and @count == count_in(bytes)
    and has_sound_prelude(bytes)
}

pub fn RecordFile.open(path: Path) -> RecordFile {
  claim never uses files except [files.read]
  claim if succeeds { result.name() == path.display() }
  claim every bytes: List<u8> {
    if io.holds(path.display(), bytes) {
      if succeeds {
        result.is_open_on(bytes)
      } else {
        fails io.Error or not has_sound_prelude(bytes)
      }
    }
  }

  file = io.open(path)
  prelude = file.read_exact(0, prelude_size) else fail NotAnIndex {}
  if prelude.starts_with(outdated_magic) { fail Outdated {} }
  if not prelude.starts_with(magic) { fail NotAnIndex {} }
  size = file.size()
  count = prelude.load_le64(16)
  if prelude.load_le64(8) != u64(size) or count > u64(size / entry_size) { fail Damaged {} }
  RecordFile { file, size, stamp: prelude.load_le32(24), count: Int(count) }
}

pub fn RecordFile.read(self, number: Int) -> List<u8> {
  claim never uses files except [files.read]

  // Rule 5: unless the disk fails, a record is refused exactly if it isn't intact.
  claim every bytes: List<u8> {
    if @is_open_on(bytes) and io.holds(@name(), bytes) {
      if succeeds {
        is_intact(bytes, number) and result == record_in(bytes, number)
      } else {
        fails io.Error or not is_intact(bytes, number)
      }
    }
  }

  if not 0 <= number < @count { fail Damaged {} }
  entry = @file.read_exact(prelude_size + entry_size * number, entry_size + 8) else fail Damaged {}
  (start, end) = (entry.load_le64(0), entry.load_le64(entry_size))
  if not start <= end <= u64(@size) { fail Damaged {} }
  record = @file.read_exact(Int(start), Int(end - start)) else fail Damaged {}
  if checksum(@stamp, @count, number, record) != entry.load_le32(8) { fail Damaged {} }
  record
}

// Fails if this record or any later one is damaged. Between them, the records' checksums cover
// every byte of the file.
pub fn RecordFile.check_from(self, first: Size) {
  claim every bytes: List<u8> {
    if succeeds and @is_open_on(bytes) and io.holds(@name(), bytes) {
      every number in first..@count { is_intact(bytes, number) }
    }
  }

  for number in first..@count { _ = @read(number) }
}

// Whether a file or a record has been refused, or couldn't be read.
pub spec fn has_met_damage() -> Bool { RecordFile.open failed _ or RecordFile.read failed _ }
