import cli
import io
import parallel
import time { Date }
import /src/calendar { Calendar }
import /src/catalog
import /src/sky

const positions_per_batch = 1 << 19

pub data Options {
  objects: Int = 100_000,                               // how many objects
  nights: Int = 365,                                    // how many nights
  start: Date = Date { year: 2027, month: 1, day: 1 },  // the first night
  seed: Int = 1,                                        // the same seed gives the same sky
}
  where objects >= 1, "--objects has to be at least 1",
    nights >= 2, "--nights has to be at least 2",
    start.plus_days(nights - 1) is not none, "the nights run past the year 9999"

pub Options is cli.Cli

pub fn run(options: Options) {
  last = options.start.plus_days(options.nights - 1) else panic("Options checks the last date")
  nights = Calendar { first: options.start, last }
  batch_size = positions_per_batch.ceil_div(options.nights)
  io.with_stdout(add => {
    add(catalog.format_header(nights, options.objects))
    for done in 0..options.objects by batch_size {
      lines = parallel.filled_by(min(batch_size, options.objects - done), i => {
        catalog.format_row(sky.object(options.seed, done + i + 1, nights.last_night()))
      })

      for line in lines { add(line) }
    }
  })
}
