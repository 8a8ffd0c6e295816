// The supplied positions, as text: a row for each object and a column for each night.
//
//   object,2027-01-01,2027-01-02
//   2P/Encke,1000.5 -200,1900 -150.25
//
// A cell is x and y in arcseconds, with a space between them. Nothing is quoted. The first cell may
// say how many rows there are, as in `objects=1`.
import time { Date }
import ./calendar { Calendar }
import ./chart { Coordinate, Point, arcsecond, edge }

pub data Header { nights: Calendar, object_count: Int? }

pub data Row { name: Text, positions: List<Point> }

pub type Problem =
  | bad_header
  | too_few_nights
  | not_nightly(Date)
  | no_objects
  | wrong_count(stated: Int, found: Size)
  | bad_name
  | missing_position(Date)
  | bad_position(Date)
  | too_many_positions
  | unfinished_line

pub Problem is Shown {
  fn text(self) -> Text {
    match self {
      :bad_header => "expected a header such as object,2027-01-01,2027-01-02"
      :too_few_nights => "a catalog needs at least two nights"
      :not_nightly(date) => "{date} isn't the day after the date before it"
      :no_objects => "the catalog has no objects"
      :wrong_count(stated, found) =>
        "the catalog should have {stated.with_noun("object", "objects")}, "
          + "but it has {found.with_commas()}"
      :bad_name => "a name has to be UTF-8, and can't be blank or have control characters"
      :missing_position(date) => "there's no position for {date}"
      :bad_position(date) => "the position for {date} has to be X Y, in arcseconds from "
        + "-{edge / arcsecond} to {edge / arcsecond}, with at most 3 decimals"
      :too_many_positions => "there are more positions than dates"
      :unfinished_line => "it doesn't end with a newline, so it may have been cut short"
    }
  }
}

pub fn parse_header(line: [u8]) -> Header fails Problem {
  (corner, some(dates)) = line.cut(',') else fail :bad_header
  Header { object_count: parse_object_count(corner), nights: parse_nights(dates) }
}

fn parse_object_count(corner: [u8]) -> Int? fails Problem {
  if corner == "object" { return none }
  digits = corner.strip_prefix("objects=") else fail :bad_header
  count = digits.parse_digits(10) else fail :bad_header
  count
}

fn parse_nights(dates: [u8]) -> Calendar fails Problem {
  first = Date.parse(dates.cut(',').0) else fail :bad_header
  var last = first, expected_day: Int = first.day_number()
  for cell in dates.split(',') {
    last = Date.parse(cell) else fail :bad_header
    if last.day_number() != expected_day { fail :not_nightly(last) }
    expected_day += 1
  }

  if last == first { fail :too_few_nights }
  Calendar { first, last }
}

pub fn parse_row(line: [u8], nights: Calendar) -> Row fails Problem {
  var at: Size = line.find_or_end(',')
  name = parse_name(line[..at]) else fail :bad_name
  var positions = List<Point>()
  positions.reserve(nights.last_night() + 1)
  for night in 0..=nights.last_night() {
    if not skip(line, edit at, ',') { fail :missing_position(nights.date(night)) }
    point = parse_cell(line, edit at) else fail :bad_position(nights.date(night))
    positions.push(point)
  }

  if at < line.size { fail :too_many_positions }
  Row { name, positions }
}

pub fn parse_name(bytes: [u8]) -> Str? {
  name = try bytes.utf8()
  if name.is_blank() or name.chars.any(c => c < ' ' or c.is_unsafe_to_print()) { return none }
  name
}

inline fn parse_cell(line: [u8], edit at: Size) -> Point? {
  x = try parse_coordinate(line, edit at)
  if not skip(line, edit at, ' ') { return none }
  y = try parse_coordinate(line, edit at)
  if at < line.size and line[at] != ',' { return none }
  Point { x, y }
}

// A build spends much of its time here, so this finds the number's end and its value in one pass.
inline fn parse_coordinate(line: [u8], edit at: Size) -> Coordinate? {
  is_negative = skip(line, edit at, '-')
  var whole = try next_digit(line, edit at)
  while next_digit(line, edit at) is some(digit) {
    if whole > edge { return none }
    whole = whole * 10 + digit
  }

  var length = whole * arcsecond
  if skip(line, edit at, '.') {
    for place in [100, 10, 1] {
      digit = next_digit(line, edit at) else break
      length += digit * place
    }
  }

  Coordinate.of(if is_negative { -length } else { length })
}

inline fn next_digit(line: [u8], edit at: Size) -> Int? {
  byte = try line.get(at)
  if not byte.is_digit() { return none }
  at += 1
  Int(byte - '0')
}

// Moves past the next byte if it's the expected one.
inline fn skip(line: [u8], edit at: Size, expected: u8) -> Bool {
  is_next = line.get(at) == expected
  at += Int(is_next)
  is_next
}

pub fn format_header(nights: Calendar, object_count: Int) -> Text {
  dates = nights.first.through(nights.last).map(date => "{date}")
  "objects={object_count},{dates.join(",")}\n"
}

pub fn format_row(row: Row) -> List<u8> {
  var line = copy row.name.bytes
  for point in row.positions {
    line.push(',')
    put_coordinate(edit line, point.x)
    line.push(' ')
    put_coordinate(edit line, point.y)
  }

  line.push('\n')
  line
}

fn put_coordinate(edit line: List<u8>, coordinate: Coordinate) {
  if coordinate < 0 { line.push('-') }
  length = coordinate.abs()
  line.extend_number(length / arcsecond, 10)
  line.push('.')
  for place in [100, 10, 1] { line.push('0' + u8(length / place % 10)) }
}
