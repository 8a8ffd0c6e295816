// The values that options take.
import time { Timestamp }
import /src/chart { Arcseconds, edge, max_length }
import /src/decimal_days

pub const hours_per_day = 24

pub type Distance = Arcseconds where 0 <= it.units <= max_length, "has to be from 0 to 3888000"

pub type Position = Arcseconds where -edge <= it.units <= edge, "has to be from -1296000 to 1296000"

// In arcseconds an hour. Nothing can cross more than the whole chart in a day.
pub type Rate = Arcseconds
  where -max_rate <= it.units <= max_rate, "has to be from -108000 to 108000"

const max_rate = 2 * edge / hours_per_day

pub data Time { moment: Moment }

pub Time is Shown {
  fn text(self) -> Text { time.format(@moment) }
}

pub Time is FromText {
  misfit = "needs a date and time of day in the years 0000 to 9999, like 2027-03-04T21:30:00Z "
    + "(with a zone and at most 3 decimals), "
    + "or 2027-03-04.875, JD2461469.375 or MJD61468.875 (with 1 to 12 decimals)"

  fn read(text: Str) -> Time? {
    // Rule 13: the other forms have no say in what a timestamp means, or whether it's refused.
    claim if time.is_valid_timestamp(text) { result?.moment == parse_timestamp(text) }
    claim if not time.is_valid_timestamp(text) and decimal_days.parse(text) is none {
      result is none
    }

    claim if decimal_days.parse(text) is some(ms) { result?.moment == Moment.from_ms(ms) }

    Time { moment: parse_timestamp(text) else Moment.from_ms(try decimal_days.parse(text)) }
  }
}

// Rule 13. A `Time` doesn't keep its form, so no command can answer differently for these two.
pub proof fn forms_agree(timestamp: Str, in_days: Str) {
  require Time.read(timestamp) is not none, not timestamp.contains(":60")
  require time.parsed_timestamp(timestamp) is some((seconds, ns, _))
    and decimal_days.exact_time(in_days) is some(exact)
    and decimal_days.nearest_ms(exact) * 1_000_000 == seconds * 1_000_000_000 + ns
  claim Time.read(in_days) == Time.read(timestamp)
}

fn parse_timestamp(text: Str) -> Moment? {
  claim if result is some(moment) and not text.contains(":60") {
    time.parsed_timestamp(text) is some((seconds, ns, _))
      and moment.micros() == seconds * 1_000_000 + ns / 1000
  }

  timestamp = Timestamp.parse(text) catch _ { return none }
  if is_finer_than_ms(text) { return none }
  moment = timestamp.moment()

  // `Timestamp.parse` moves a leap second to the next date, so take it back to just before that.
  if is_leap_second(text) { return Moment.from_seconds(moment.seconds()) - 1ms }

  moment
}

fn is_leap_second(timestamp: Str) -> Bool { timestamp.contains(":60") }

// This looks at the text, since `Timestamp.parse` drops any digits after the ninth.
fn is_finer_than_ms(text: Str) -> Bool {
  fraction = text.cut('.').1 else return false
  digits = fraction.bytes[..fraction.skip(0, ascii_digits)]
  any i in 3..digits.size { digits[i] != '0' }
}

const ascii_digits = ascii_set("0123456789")
