// What several modules' tests share. The scenarios' fixtures are in main.tests.
import io
import time { Date }
import ./calendar { Calendar }
import ./catalog { Row }
import ./chart { Coordinate, Length, Point }
import ./comparison { Limits }
import ./fitting
import ./index { Index }
import ./index_builder { Builder, prepare }
import ./index_layout { Interval, Layout }
import ./track { Track }

pub const origin = Point { x: 0, y: 0 }
pub const exact = Limits { radius: 0, match_radius: 0, place_error: 0, drift_error: 0 }

pub fn points_along_x(xs: [Coordinate]) -> List<Point> { xs.map(x => Point { x, y: 0 }) }

pub fn track_along_x(xs: [Coordinate]) -> Track { fitting.simplify(points_along_x(xs), 0) }

// The first night is 1970-01-01, so a time is also the time since that night. The test has to
// provide the disk.
pub fn index_of(rows: [Row], tolerance: Length, interval: Interval) -> Index {
  last = Date.from_day_number(rows[0].positions.size - 1)
  layout = Layout { nights: Calendar { first: Date.from_day_number(0), last }, tolerance, interval }
  var builder = Builder(layout)
  for row in rows { builder.add(prepare(row, layout)) }
  io.save("index", builder.finish().bytes)
  Index.open("index")
}
