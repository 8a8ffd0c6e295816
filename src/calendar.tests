const leap_days = Calendar {
  first: Date { year: 2028, month: 2, day: 28 },
  last: Date { year: 2028, month: 3, day: 1 },
}

fn instant_at(text: Str) -> Instant? { leap_days.instant((try time.parse(text)).ms()) }

test "the first and last nights are inside the catalog" {
  expect instant_at("2028-02-28T00:00:00Z") == Instant { night: 0, ms: 0 }
  expect instant_at("2028-02-29T00:00:01Z") == Instant { night: 1, ms: 1000 }
  expect instant_at("2028-03-01T00:00:00Z") == Instant { night: 1, ms: ms_per_day }
}

test "a millisecond beyond either is outside" {
  expect instant_at("2028-02-27T23:59:59.999Z") is none
  expect instant_at("2028-03-01T00:00:00.001Z") is none
  expect leap_days.instant(each(Int.min_value(), Int.max_value())) is none
}

expect "{leap_days.date(1)}" == "2028-02-29"
