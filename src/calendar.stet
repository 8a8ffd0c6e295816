// The nights that a catalog covers. A night's position is the one at 00:00 UTC on its date.
import time { Date }

pub const ms_per_day = 86_400_000

pub const first_day: Int = Date { year: 0, month: 1, day: 1 }.day_number()
pub const last_day: Int = Date { year: 9999, month: 12, day: 31 }.day_number()
pub const max_nights = last_day - first_day + 1

// A night's number in its catalog. The first is 0.
pub type Night = Int where 0 <= it < max_nights

pub data Calendar { first: Date, last: Date } where first.day_number() < last.day_number()

// A time in milliseconds since 1970.
pub type UnixMs = Int

// A time that's `ms` of the way from one night to the next.
pub data Instant { night: Night, ms: Int } where 0 <= ms <= ms_per_day

// A catalog's last midnight is the end of a day, and every other is the start of one.
pub fn Instant.is_midnight(self) -> Bool { @ms % ms_per_day == 0 }

// The time since the catalog's first night.
pub fn Instant.elapsed_ms(self) -> Size { @night * ms_per_day + @ms }

pub fn Calendar.last_night(self) -> Night { @last.day_number() - @first.day_number() }

pub fn Calendar.date(self, night: Night) -> Date {
  require night <= @last_night()

  Date.from_day_number(@first.day_number() + night)
}

// Places a time among the nights. Returns none if it's outside them.
pub fn Calendar.instant(self, unix_ms: UnixMs) -> Instant? {
  claim (result is not none)
    == (@first.day_number() * ms_per_day <= unix_ms <= @last.day_number() * ms_per_day)
  claim if result is some(instant) {
    instant.night < @last_night()
      and (@first.day_number() + instant.night) * ms_per_day + instant.ms == unix_ms
  }

  claim if result is some(instant) and instant.ms == ms_per_day {
    instant.night + 1 == @last_night()
  }

  elapsed = try unix_ms.checked_sub(@first.day_number() * ms_per_day)
  if elapsed < 0 or elapsed > @last_night() * ms_per_day { return none }

  // The last night counts as the end of the day before it, since no night follows.
  night = min(elapsed / ms_per_day, @last_night() - 1)
  Instant { night, ms: elapsed - night * ms_per_day }
}
