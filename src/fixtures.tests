// Builds indexes for other modules' tests, which provide the disk.
import io
import time { Date }
import ./calendar { Calendar }
import ./catalog { Row }
import ./chart { Length }
import ./index { Index }
import ./index_builder { Builder, prepare }
import ./index_layout { Interval, Layout }

// The first night is 1970-01-01, so a time is also the time since that night.
pub fn index_of(rows: [Row], tolerance: Length, interval: Interval) -> Index {
  last = Date.from_day_number(rows[0].positions.size - 1)
  layout = Layout { nights: Calendar { first: Date.from_day_number(0), last }, tolerance, interval }
  var builder = Builder(layout)
  for row in rows { builder.add(prepare(row, layout)) }
  io.save("index", builder.finish().bytes)
  Index.open("index")
}
