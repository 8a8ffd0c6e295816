// Makes up moving objects. They have about the speeds and loops of real ones, but no real orbits.
import math { tau }
import random { Rng }
import ./calendar { Night }
import ./catalog { Row }
import ./chart { Coordinate, Point, degree, edge }

const days_per_year = 365.25

// `sun_distance` is in astronomical units. The last three are in degrees: how far an object gets
// north or south, how far it's swept as it passes the Earth, and how far a day at most.
table Kind   | label: Str | sun_distance: F64 | tilt: F64 | sweep: F64 | top_speed: F64 {
  asteroid   | "Asteroid" | 2.7               | 20.0      | 0.0        | 0.0
  distant    | "Distant"  | 40.0              | 25.0      | 0.0        | 0.0
  comet      | "Comet"    | 3.0               | 60.0      | 60.0       | 3.0
  near_earth | "NEO"      | 1.6               | 25.0      | 120.0      | 30.0
}

table kind_at(percentile: Int) -> Kind {
  0..=1 => :near_earth
  2..=4 => :comet
  5..=8 => :distant
  else  => :asteroid
}

data Wave { size: F64, period: F64, phase: F64 }

fn Wave.at(self, day: F64) -> F64 { @size * (tau * (day / @period + @phase)).sin() }

// A rush across the chart, which is fastest on the closest day.
data Flyby { x: F64, y: F64, closest_day: F64, rate: F64 }

fn Flyby.new(kind: Kind, last_night: Night, edit rng: Rng) -> Flyby {
  heading = tau * rng.float()
  Flyby {
    x: kind.sweep / 2.0 * heading.cos(),
    y: kind.sweep / 2.0 * heading.sin(),
    closest_day: F64(last_night) * rng.float(),
    rate: if kind.sweep > 0.0 { 2.0 * kind.top_speed * rng.float() / kind.sweep } else { 0.0 },
  }
}

// Runs from -1 long before the closest day to 1 long after it.
fn Flyby.progress(self, day: F64) -> F64 {
  time = (day - @closest_day) * @rate
  time / (1.0 + time * time).sqrt()
}

// Each object has its own random stream, so they can be made in any order.
pub fn object(seed: Int, number: Int, last_night: Night) -> Row {
  var rng = random.stream(seed, number)
  kind = kind_at(rng.below(100))
  sun_distance = kind.sun_distance * (0.8 + 0.4 * rng.float())
  period = days_per_year * sun_distance.pow(1.5)

  // The chart doesn't wrap, so an orbit swings to and fro. All the parts add up to under 360°.
  center = 360.0 * rng.float() - 180.0
  orbit = Wave { size: 60.0, period, phase: rng.float() }
  tilt = Wave { size: kind.tilt * rng.float(), period, phase: rng.float() }

  // The Earth's own orbit adds a yearly loop, which is larger for a nearer object.
  loop_x = Wave { size: 40.0 / sun_distance, period: days_per_year, phase: rng.float() }
  loop_y = Wave { ..loop_x, size: loop_x.size * tilt.size / 90.0, phase: loop_x.phase + 0.25 }
  flyby = Flyby(kind, last_night, edit rng)

  positions = List.filled_by(last_night + 1, night => {
    day = F64(night)
    progress = flyby.progress(day)
    Point {
      x: from_degrees(center + orbit.at(day) + loop_x.at(day) + flyby.x * progress),
      y: from_degrees(tilt.at(day) + loop_y.at(day) + flyby.y * progress),
    }
  })

  Row { name: "{kind.label} {number}", positions }
}

fn from_degrees(degrees: F64) -> Coordinate {
  (degrees * F64(degree)).to_int(-edge, edge) else panic("a made-up object stays on the chart")
}
