import ./chart { Arcseconds }

fn parse_two_nights(line: [u8]) -> Row {
  parse_row(line, parse_header("object,2027-12-31,2028-01-01").nights)
}

test "a row, worked by hand" {
  expect parse_two_nights("C/2027 A1,1000.5 -0.025,-1296000 1296000.00") == Row {
    name: "C/2027 A1",
    positions: [Point { x: 1_000_500, y: -25 }, Point { x: -edge, y: edge }],
  }
}

test "a row reads back as it was written" (first: Point, second: Point) {
  row = Row { name: "Čapek", positions: [first, second] }
  expect parse_two_nights(format_row(row).trim_end()) == row
}

test "a coordinate reads as the library's decimals do" (coordinate: Coordinate) {
  text = Arcseconds.units(coordinate).text().without_trailing_zeros()
  var at: Size = 0
  expect parse_coordinate(text, edit at) == coordinate
  expect at == text.size
}

test "a header has to list two or more nights in a row" {
  dates = "2028-02-28,2028-02-29,2028-03-01"
  expect format_header(parse_header("object,{dates}").nights, 7) == "objects=7,{dates}\n"
  expect parse_header(each("", "a,1 2,3 4", "object,2027-01-01,")) fails :bad_header
  expect parse_header("object,2027-01-01") fails :too_few_nights
  expect parse_header("object,2027-01-02,2027-01-0{each(1, 2, 4)}") fails :not_nightly(_)
}

test "a header may say how many objects there are" {
  dates = "2027-01-01,2027-01-02"
  expect parse_header("object,{dates}").object_count is none
  expect parse_header("objects=100000,{dates}").object_count == 100_000
  corner = each("objects", "objects=", "objects=-1", "objects=1x", "objects=99999999999999999999")
  expect parse_header("{corner},{dates}") fails :bad_header
}

test "a position is never rounded or guessed" {
  cell = each(
    "",
    "1",
    "1 ",
    "1  2",
    "1 2 3",
    "1 2.0001",
    "1e3 2",
    "- 2",
    "1296000.001 0",
    "0 99999999999999999999",
  )
  expect parse_two_nights("a,0 0,{cell}") fails :bad_position(Date { year: 2028, .. })
}

test "a row needs a name and one position for each night" {
  expect parse_two_nights("a,0 0") fails :missing_position(Date { year: 2028, .. })
  expect parse_two_nights("a,0 0,1 1,2 2") fails :too_many_positions
  expect parse_two_nights("{each("", " ", "a\tb", "\u{1b}[2J")},0 0,1 1") fails :bad_name
}
