// Reads a night's sightings. Lines with the same label are one smudge's, and nothing is quoted.
//
//   smudge,time,x,y
//   A,2027-01-01T21:00:00Z,843,4
//
// Times and places are read as the command line's are.
import /src/calendar { UnixMs }
import /src/catalog
import /src/chart { Arcseconds, Coordinate, Point, arcsecond, edge }
import /src/lines { Line, LineReader }
import /src/smudge { Sighting, Smudge }
import ./arguments { Time }

const header = "smudge,time,x,y"

pub type Problem =
  | bad_header
  | no_sightings
  | wrong_cell_count
  | bad_label
  | bad_time
  | bad_place
  | same_moment
  | unfinished_line

pub Problem is Shown {
  fn text(self) -> Text {
    match self {
      :bad_header => "expected the header {header}"
      :no_sightings => "the file has no sightings"
      :wrong_cell_count => "expected four cells, as in A,2027-03-04T21:30:00Z,843,4"
      :bad_label => "a label has to be UTF-8, and can't be blank or have control characters"
      :bad_time => "the time {Time.misfit}"
      :bad_place => "x and y have to be arcseconds from -{edge / arcsecond} to {edge / arcsecond}, "
        + "with at most 3 decimals"
      :same_moment => "this smudge already has a sighting at the same moment"
      :unfinished_line => "{catalog.Problem.unfinished_line}"
    }
  }
}

pub data BadSighting { line: Size, problem: Problem }

pub BadSighting is Shown {
  fn text(self) -> Text { "line {@line} of the sightings: {@problem}" }
}

// Returns the smudges in order of first appearance. Reads standard input if there's no path.
pub fn read_smudges(path: Path?) -> List<Smudge> {
  claim never uses files except [files.read]
  claim if succeeds { not result.is_empty() }

  var input = LineReader.open(path)
  if not (read_line(edit input) is some(first) and first.bytes == header) {
    fail BadSighting { line: 1, problem: :bad_header }
  }

  var by_label = Map<Text, Map<Int, Sighting<UnixMs>>>()
  while read_line(edit input) is some(line) {
    if line.bytes.is_empty() { continue }
    (label, sighting) = parse_sighting(line.bytes) catch problem {
      fail BadSighting { line: line.number, problem }
    }

    edit by_time = by_label.get_or_insert(label, Map())
    if by_time.has(sighting.time) {
      fail BadSighting { line: line.number, problem: :same_moment }
    }

    by_time[sighting.time] = sighting
  }

  if by_label.is_empty() {
    fail BadSighting { line: input.lines_read + 1, problem: :no_sightings }
  }

  by_label.map((label, by_time) => {
    Smudge { label, sightings: by_time.values().sorted_by(sighting => sighting.time) }
  })
}

fn read_line(edit input: LineReader) -> Line? {
  line = try input.read()
  if not line.has_ending {
    fail BadSighting { line: line.number, problem: :unfinished_line }
  }

  line
}

fn parse_sighting(line: [u8]) -> (Str, Sighting<UnixMs>) fails Problem {
  [label_cell, time_cell, x, y] = line.split(',').list() else fail :wrong_cell_count
  label = catalog.parse_name(label_cell) else fail :bad_label
  time = Time.read(time_cell.utf8_lossy()) else fail :bad_time
  place = Point { x: parse_coordinate(x), y: parse_coordinate(y) }
  (label, Sighting { time: time.moment.ms(), place })
}

fn parse_coordinate(cell: [u8]) -> Coordinate fails Problem {
  length = Arcseconds.read(cell.utf8_lossy()) else fail :bad_place
  Coordinate.of(length.units) else fail :bad_place
}
