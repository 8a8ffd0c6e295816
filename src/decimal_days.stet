// Reads a time that's written as days with decimals. Each of these is 2027-03-04T21:00:00Z:
//
//   2027-03-04.875   JD2461469.375   MJD61468.875
//
// They're in UTC, and no day has a leap second. The arithmetic is in integers, since a float can't
// hold all of a Julian date's digits.
must not panic

import time { Date }
import ./calendar { first_day, last_day, ms_per_day }

const max_decimals = 12

// JD0.0 and MJD0.0, in milliseconds since 1970. A Julian day begins at noon.
const julian_epoch = -2_440_588 * ms_per_day + ms_per_day / 2
const modified_julian_epoch = -40_587 * ms_per_day

// A time in the years 0000 to 9999, in milliseconds since 1970.
pub type UnixMs = Int where first_day * ms_per_day <= it < (last_day + 1) * ms_per_day

pub fn parse(text: [u8]) -> UnixMs? {
  // Rule 9: a day without decimals gives no time of day.
  (day, some(decimals)) = text.cut('.') else return none
  UnixMs.of(try parse_day_start(day) + try parse_fraction_ms(decimals))
}

// This isn't limited to the years, since the year 0000 begins in the middle of a Julian day.
fn parse_day_start(day: [u8]) -> i128? {
  if day.strip_prefix("JD") is some(digits) { return days_after(julian_epoch, digits) }
  if day.strip_prefix("MJD") is some(digits) { return days_after(modified_julian_epoch, digits) }
  (try Date.parse(day)).day_number() * ms_per_day
}

fn days_after(epoch: Int, digits: [u8]) -> i128? {
  epoch + i128(try digits.parse_digits(10)) * ms_per_day
}

// Rounds to the nearest millisecond, and an exact half to the later one.
fn parse_fraction_ms(decimals: [u8]) -> Int? {
  if decimals.size > max_decimals { return none }
  ms_per_day.mul_div(try decimals.parse_digits(10), 10.pow(decimals.size), :half_up)
}
