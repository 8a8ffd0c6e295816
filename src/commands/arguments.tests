import time { Date }
import /src/calendar { first_day, last_day, ms_per_day }

type Day = Int where first_day < it < last_day
type MinuteOfDay = Int where 0 <= it < 24 * 60
type MsOfMinute = Int where 0 <= it < 60_000
type ZoneMinutes = Int where -24 * 60 < it < 24 * 60
type Year = Int where 0 <= it < 9999
type MsOfLeapSecond = Int where 60_000 <= it < 61_000

fn hours_and_minutes(minutes: Int) -> Text {
  "{(minutes / 60).zero_pad(2)}:{(minutes % 60).zero_pad(2)}"
}

// Writes a time in UTC as a clock in the zone shows it, and reads that.
fn read_back(day: Int, minute: MinuteOfDay, ms: Int, zone: ZoneMinutes) -> Int? {
  date = Date.from_day_number(day + (minute + zone).floor_div(24 * 60))
  clock = hours_and_minutes((minute + zone).floor_mod(24 * 60))
  seconds = "{(ms / 1000).zero_pad(2)}.{(ms % 1000).zero_pad(3)}"
  sign = if zone < 0 { "-" } else { "+" }
  parsed = try Time.read("{date}T{clock}:{seconds}{sign}{hours_and_minutes(zone.abs())}")
  parsed.moment.ms()
}

test "a time reads exactly, in any zone" (
  day: Day,
  minute: MinuteOfDay,
  ms: MsOfMinute,
  zone: ZoneMinutes,
) {
  expect read_back(day, minute, ms, zone) == day * ms_per_day + minute * 60_000 + ms
}

test "a leap second stays at the end of its own date" (
  year: Year,
  ms: MsOfLeapSecond,
  zone: ZoneMinutes,
) {
  for date in [Date { year, month: 6, day: 30 }, Date { year, month: 12, day: 31 }] {
    day: Int = date.day_number()
    expect read_back(day, 24 * 60 - 1, ms, zone) == (day + 1) * ms_per_day - 1
  }
}

test "no part of a time is guessed if it's left out" (
  day: Day,
  minute: MinuteOfDay,
  ms: MsOfMinute,
) {
  parts: List<Text> = [
    "{Date.from_day_number(day)}",
    "T",
    (minute / 60).zero_pad(2),
    ":{(minute % 60).zero_pad(2)}",
    ":{(ms / 1000).zero_pad(2)}",
    each("Z", "+02:00"),
  ]

  expect Time.read(parts.join("")) is not none
  for start in 0..parts.size {
    for end in start + 1..=parts.size {
      expect Time.read(parts[..start].join("") + parts[end..].join("")) is none
    }
  }
}

type AnyDay = Int where first_day <= it <= last_day
type Trillionths = Int where 0 <= it < trillion
type MsOfDay = Int where 0 <= it < ms_per_day

const trillion = 1_000_000_000_000

// Writes a time in each form that counts days, by the definitions in README.md.
fn in_days(day: AnyDay, fraction: Trillionths) -> List<Text> {
  date = Date.from_day_number(day)
  since_2000 = time.days_between(Date { year: 2000, month: 1, day: 1 }, date)
  julian = i128(2_451_545 + since_2000) * trillion - trillion / 2 + fraction
  modified = julian - (2_400_000 * trillion + trillion / 2)

  var forms: List<Text> = ["{date}.{fraction.zero_pad(12)}", "JD{with_point(julian)}"]
  if modified >= 0 { forms.push("MJD{with_point(modified)}") }
  forms
}

fn with_point(trillionths: i128) -> Text {
  "{trillionths / trillion}.{Int(trillionths % trillion).zero_pad(12)}"
}

test "a moment reads the same in every form" (day: AnyDay, ms: MsOfDay) {
  written = Time { moment: Moment.from_ms(day * ms_per_day + ms) }
  expect Time.read("{written}") == written

  // Nine decimals are enough to tell one millisecond from the next.
  for form in in_days(day, Int(i128(ms) * trillion / ms_per_day)) {
    for dropped in 0..=3 { expect Time.read(form[..form.size - dropped]) == written }
  }
}

test "every form of days rounds to the nearest millisecond" (day: Day, fraction: Trillionths) {
  tenths_of_ns = fraction * 864
  nearest = day * ms_per_day + (tenths_of_ns + 5_000_000) / 10_000_000
  for form in in_days(day, fraction) {
    expect Time.read(form) == Time { moment: Moment.from_ms(nearest) }
  }
}
