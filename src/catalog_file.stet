// Reads a catalog a batch of rows at a time, since a year of one can be most of a gigabyte.
import parallel
import ./calendar { Calendar }
import ./catalog { Problem, Row }
import ./lines { Line, LineReader }

const bytes_per_batch = 4 << 20

// This has room for the first cell, and every date that there is.
const max_header_size = 100 + calendar.max_nights * ",2027-01-01".size

pub data BadLine { number: Size, problem: Problem }

pub BadLine is Shown {
  fn text(self) -> Text { "line {@number} of the catalog: {@problem}" }
}

pub type CatalogFile {
  reader: LineReader,
  rows_read: Size = 0,
  stated_count: Int?,
  pub readonly nights: Calendar,
}

// Reads standard input if there's no path.
pub fn CatalogFile.open(path: Path?) -> CatalogFile {
  var reader = LineReader.open(path)
  line = reader.read(max_header_size) else fail BadLine { number: 1, problem: :bad_header }
  header = catalog.parse_header(line.bytes) catch problem { fail BadLine { number: 1, problem } }
  CatalogFile { reader, stated_count: header.object_count, nights: header.nights }
}

// Parses the next batch of rows and calls `work` on each, on all cores. Returns the results in
// order, or none after the last row.
pub fn CatalogFile.next_rows<T: Owned>(edit self, work: pure fn(Row) -> T) -> List<T>? {
  claim @stated_count == old @stated_count
  claim if succeeds and result is some(rows) { @rows_read == old @rows_read + rows.size }

  // The rows end only once there have been as many as the header says.
  claim if succeeds and result is none {
    old @rows_read > 0 and (@stated_count is none or @stated_count == old @rows_read)
  }

  batch = @read_batch()
  if batch.is_empty() {
    @check_row_count()
    return none
  }

  @rows_read += batch.size
  parallel.map(batch, line => work(parse_line(line, @nights)))
}

// A pipe looks finished even if its writer died, so only a count can show that rows are missing.
fn CatalogFile.check_row_count(self) {
  if @rows_read == 0 {
    fail BadLine { number: @reader.lines_read + 1, problem: :no_objects }
  }

  if @stated_count is some(stated) and stated != @rows_read {
    fail BadLine { number: 1, problem: :wrong_count(stated, @rows_read) }
  }
}

fn CatalogFile.read_batch(edit self) -> List<Line> {
  var batch = List<Line>(), size = 0
  while size < bytes_per_batch {
    line = @reader.read() else break
    if not line.has_ending {
      fail BadLine { number: line.number, problem: :unfinished_line }
    }

    size += line.bytes.size
    if not line.bytes.is_empty() { batch.push(line) }
  }

  batch
}

fn parse_line(line: Line, nights: Calendar) -> Row {
  catalog.parse_row(line.bytes, nights) catch problem {
    fail BadLine { number: line.number, problem }
  }
}
