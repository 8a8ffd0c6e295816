fn shown(text: Str) -> Text? { time.format(Moment.from_ms(try parse(text))) }

test "each form counts from its own midnight or noon" {
  expect shown(each("2027-03-04.875", "JD2461469.375", "MJD61468.875"))
    == "2027-03-04T21:00:00.000Z"
  expect shown("JD2451545.0") == "2000-01-01T12:00:00.000Z"
  expect shown(each("MJD0.0", "JD2400000.5")) == "1858-11-17T00:00:00.000Z"
  expect shown("MJD{"0".repeat(30)}61468.875000000000") == "2027-03-04T21:00:00.000Z"
}

test "a day that had a leap second has 86,400 seconds too" {
  expect shown("2016-12-31.99999") == "2016-12-31T23:59:59.136Z"
}

test "an exact half goes to the later millisecond, before 1970 too" {
  date = each("2027-03-04", "1969-12-31", "0000-01-01")
  expect shown("{date}.000000156249") == "{date}T00:00:00.013Z"
  expect shown("{date}.00000015625") == "{date}T00:00:00.014Z"
  expect shown("{date}.00000046875") == "{date}T00:00:00.041Z"
}

test "a Julian date's last decimal counts" {
  expect shown("JD2461469.375000156249") == "2027-03-04T21:00:00.013Z"
  expect shown("JD2461469.375000156250") == "2027-03-04T21:00:00.014Z"
}

test "rounding can carry into the next date" {
  expect shown("2027-12-31.999999994212") == "2027-12-31T23:59:59.999Z"
  expect shown("2027-12-31.999999994213") == "2028-01-01T00:00:00.000Z"
}

test "the rounded time has to be in the years 0000 to 9999" {
  for first in ["0000-01-01.0", "JD1721059.5", "JD1721059.499999994213"] {
    expect shown(first) == "0000-01-01T00:00:00.000Z"
  }

  for last in ["9999-12-31.999999994212", "JD5373484.499999994212", "MJD2973483.999999994212"] {
    expect shown(last) == "9999-12-31T23:59:59.999Z"
  }

  for outside in [
    "JD0.0",
    "JD1721059.499999994212",
    "9999-12-31.999999994213",
    "JD5373484.499999994213",
    "MJD2973483.999999994213",
    "10000-01-01.0",
    "JD{Int.max_value()}.9",
    "MJD{"9".repeat(50)}.0",
  ] {
    expect parse(outside) is none
  }
}

test "a day needs a point and 1 to 12 plain decimals" {
  day = each("2027-03-04", "JD2461469", "MJD61468")
  for ending in [
    "",
    ".",
    ",5",
    "..5",
    ".5.",
    ".5.5",
    ". 5",
    " .5",
    ".5 ",
    ".+5",
    ".-5",
    ".5e0",
    ".5_0",
    ".5Z",
    ".5+01:00",
    ".٥",
    ".5000000000000",
    ".{"0".repeat(50)}",
  ] {
    expect parse(day + ending) is none
  }
}

test "a malformed day is refused" {
  for day in [
    "", "JD", "MJD", "2461469", "jd2461469", "Mjd61468", "JD 2461469", " JD2461469", "JD+2461469",
    "MJD-1", "MJD-0", "MJD6e4", "MJD61_468", "JDJD2461469", "MMJD61468", "JD2027-03-04",
    "2027-02-29", "2027-03-00", "2027-3-4", "+2027-03-04", "2027-03-04T21", "2027-03-04T21:00:00",
  ] {
    expect parse("{day}.5") is none
  }
}
