// Reads a file's lines with their numbers, and notices a last line that has no ending.
import io
import system

const byte_order_mark = "\u{feff}"

// A line needs its ending, since a number that's been cut short still reads as a number.
pub data Line { number: Size, bytes: List<u8>, has_ending: Bool }

pub type LineReader { reader: io.Reader, pub readonly lines_read: Size = 0 }

// Reads standard input if there's no path.
pub fn LineReader.open(path: Path?) -> LineReader {
  LineReader { reader: io.reader_or_stdin(path) }
}

pub fn LineReader.read(edit self, max_size: Size = system.no_limit) -> Line? {
  start = @reader.position()
  bytes = try @reader.read_line(max_size)
  @lines_read += 1
  dropped = @reader.position() - start - bytes.size
  Line { number: @lines_read, bytes, has_ending: dropped != 0 and dropped != byte_order_mark.size }
}
