// The values that options take.
import time { Timestamp }
import /src/chart { Arcseconds, edge, max_length }
import /src/decimal_days

pub const hours_per_day = 24

pub type Distance = Arcseconds where 0 <= it.units <= max_length, "has to be from 0 to 3888000"

pub type Position = Arcseconds where -edge <= it.units <= edge, "has to be from -1296000 to 1296000"

// In arcseconds an hour. Nothing can cross more than the whole chart in a day.
pub type Rate = Arcseconds
  where -max_rate <= it.units <= max_rate, "has to be from -108000 to 108000"

const max_rate = 2 * edge / hours_per_day

pub data Time { moment: Moment }

pub Time is Shown {
  fn text(self) -> Text { time.format(@moment) }
}

pub Time is FromText {
  misfit = "needs a date and time of day in the years 0000 to 9999, like 2027-03-04T21:30:00Z "
    + "(with a zone and at most 3 decimals), "
    + "or 2027-03-04.875, JD2461469.375 or MJD61468.875 (with 1 to 12 decimals)"

  fn read(text: Str) -> Time? {
    Time { moment: parse_timestamp(text) else Moment.from_ms(try decimal_days.parse(text)) }
  }
}

fn parse_timestamp(text: Str) -> Moment? {
  timestamp = Timestamp.parse(text) catch _ { return none }
  if is_finer_than_ms(text) { return none }
  moment = timestamp.moment()

  // `Timestamp.parse` moves a leap second to the next date, so take it back to just before that.
  if is_leap_second(text) { return Moment.from_seconds(moment.seconds()) - 1ms }

  moment
}

fn is_leap_second(timestamp: Str) -> Bool { timestamp.contains(":60") }

// This looks at the text, since `Timestamp.parse` drops any digits after the ninth.
fn is_finer_than_ms(text: Str) -> Bool {
  fraction = text.cut('.').1 else return false
  digits = fraction.bytes[..fraction.skip(0, ascii_digits)]
  any i in 3..digits.size { digits[i] != '0' }
}

const ascii_digits = ascii_set("0123456789")
