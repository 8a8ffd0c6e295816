// Reads a time that's written as days with decimals. Each of these is 2027-03-04T21:00:00Z:
//
//   2027-03-04.875   JD2461469.375   MJD61468.875
//
// They're in UTC, and no day has a leap second. The arithmetic is in integers, since a float can't
// hold all of a Julian date's digits.
must not panic

import time { Date }
import ./calendar { first_day, last_day, ms_per_day }

const max_decimals = 12

// JD0.0 and MJD0.0, in milliseconds since 1970. A Julian day begins at noon.
const julian_epoch = -2_440_588 * ms_per_day + ms_per_day / 2
const modified_julian_epoch = -40_587 * ms_per_day

// A time in the years 0000 to 9999, in milliseconds since 1970.
pub type UnixMsInYears = Int where first_day * ms_per_day <= it < (last_day + 1) * ms_per_day

pub fn parse(text: [u8]) -> UnixMsInYears? {
  claim if exact_time(text) is some(exact) and is_in_years(nearest_ms(exact)) {
    result is some(ms) and ms == nearest_ms(exact)
  } else {
    result is none
  }

  // A time never moves by more than half a millisecond, and by just that only to the later one.
  claim if result is some(ms) {
    exact_time(text) is some(exact)
      and -trillion < 2 * (ms * trillion - exact * 86_400_000) <= trillion
  }

  // Rule 9: a day without decimals gives no time of day.
  (day, some(decimals)) = text.cut('.') else return none
  UnixMsInYears.of(try parse_day_start(day) + try parse_fraction_ms(decimals))
}

// This isn't limited to the years, since the year 0000 begins in the middle of a Julian day.
fn parse_day_start(day: [u8]) -> i128? {
  if day.strip_prefix("JD") is some(digits) { return days_after(julian_epoch, digits) }
  if day.strip_prefix("MJD") is some(digits) { return days_after(modified_julian_epoch, digits) }
  (try Date.parse(day)).day_number() * ms_per_day
}

fn days_after(epoch: Int, digits: [u8]) -> i128? {
  epoch + i128(try digits.parse_digits(10)) * ms_per_day
}

// Rounds to the nearest millisecond, and an exact half to the later one.
fn parse_fraction_ms(decimals: [u8]) -> Int? {
  if decimals.size > max_decimals { return none }
  ms_per_day.mul_div(try decimals.parse_digits(10), 10.pow(decimals.size), :half_up)
}

const trillion = 1_000_000_000_000

// What a text means, in trillionths of a day since 1970, or none if it's malformed. This follows
// README.md's definitions, and so doesn't use the epochs above.
pub spec fn exact_time(text: [u8]) -> Int? {
  (day, some(decimals)) = text.cut('.') else return none
  if not is_plain_number(decimals) or decimals.size > 12 { return none }
  fraction = value_of_digits(decimals, 10) * 10.power(12 - decimals.size)
  if day.starts_with("JD") and is_plain_number(day[2..]) {
    from_julian(value_of_digits(day[2..], 10) * trillion + fraction)
  } else if day.starts_with("MJD") and is_plain_number(day[3..]) {
    from_julian((value_of_digits(day[3..], 10) + 2_400_000) * trillion + trillion / 2 + fraction)
  } else {
    (try time.parsed_date(day)).day_number() * trillion + fraction
  }
}

// JD2451545.0 is 2000-01-01T12:00:00Z.
spec fn from_julian(trillionths: Int) -> Int {
  noon = Date { year: 2000, month: 1, day: 1 }.day_number() * trillion + trillion / 2
  noon + trillionths - 2_451_545 * trillion
}

spec fn is_plain_number(text: [u8]) -> Bool {
  text.size > 0 and every byte in text { '0' <= byte <= '9' }
}

pub spec fn nearest_ms(trillionths: Int) -> Int {
  (trillionths * 86_400_000 + trillion / 2).floor_div(trillion)
}

spec fn is_in_years(unix_ms: Int) -> Bool { time.min_millis <= unix_ms <= time.max_millis }
