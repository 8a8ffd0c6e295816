// Slow, plain versions of README.md's definitions, for tests to take their answers from. A path has
// a position for each night, and a time counts from the first. Keep this apart from the program's
// code for days and turns, or one slip would change both.
import ./chart { Point, Step }

const ms_per_day = 86_400_000

pub fn day_of(path: [Point], time: Int) -> Int { min(time / ms_per_day, path.size - 2) }

pub fn position(path: [Point], time: Int) -> Point {
  day = day_of(path, time)
  path[day].toward(path[day + 1], time - day * ms_per_day, ms_per_day)
}

pub fn motion(path: [Point], day: Int) -> Step {
  Step { x: path[day + 1].x - path[day].x, y: path[day + 1].y - path[day].y }
}

fn squared_turn_at(path: [Point], night: Int) -> i128 {
  if night == 0 or night == path.size - 1 { return 0 }
  (before, after) = (motion(path, night - 1), motion(path, night))
  (x, y) = (i128(after.x - before.x), i128(after.y - before.y))
  x * x + y * y
}

fn squared_turn(path: [Point], day: Int) -> i128 {
  max(squared_turn_at(path, day), squared_turn_at(path, day + 1))
}

pub fn unrounded_turn(path: [Point], day: Int) -> F64 { F64(squared_turn(path, day)).sqrt() }

pub fn turn(path: [Point], day: Int) -> Int {
  var root = unrounded_turn(path, day).floor().to_int() else panic("a turn is finite")
  while i128(root) * root < squared_turn(path, day) { root += 1 }
  root
}

pub fn unrounded_widening(path: [Point], time: Int) -> F64 {
  if time % ms_per_day == 0 { 0.0 } else { unrounded_turn(path, day_of(path, time)) / 4.0 }
}
