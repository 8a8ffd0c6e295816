// Fits straight pieces to an object's nightly positions.
import ./calendar { Night, max_nights }
import ./chart { Coordinate, Length, Point, are_within, edge }
import ./track { Knot, Track, on_piece }

// Knots lie on a grid with this spacing. That uses up a little of the tolerance, and lets most
// coordinates be stored in one byte.
pub fn grid_spacing(tolerance: Length) -> Length { max(tolerance / 4, 1) }

pub spec fn is_on_grid(knot: Knot, tolerance: Length) -> Bool {
  knot.point.x % grid_spacing(tolerance) == 0 and knot.point.y % grid_spacing(tolerance) == 0
}

// Replaces a position for each night with a few straight pieces.
pub fn simplify(positions: [Point], tolerance: Length) -> Track {
  require 2 <= positions.size <= max_nights
  claim result.last_night() == positions.size - 1
  claim every knot in result.knots { is_on_grid(knot, tolerance) }
  claim every i in 1..result.knots.size {
    follows(result.knots[i - 1], result.knots[i], positions, tolerance)
  }

  claim result.stands_for(positions, tolerance)

  var start = knot_on_grid(positions, 0, tolerance)
  var knots: List<Knot> = [start]
  while start.night < positions.size - 1 {
    invariant knots.size >= 1 and knots[0].night == 0 and knots[knots.size - 1] == start

    start = end_of_piece(start, positions, tolerance)
    knots.push(start)
  }

  Track { knots }
}

// Whether a piece is within the tolerance of the position for each of its nights.
pub spec fn follows(start: Knot, end: Knot, positions: [Point], tolerance: Int) -> Bool {
  start.night < end.night < positions.size and every night in start.night..end.night + 1 {
    are_within(on_piece(start, end, night), positions[night], tolerance)
  }
}

// Finds a long piece by doubling its length until it strays, and then bisecting. Adding a night at
// a time would take quadratic time on a straight track.
fn end_of_piece(start: Knot, positions: [Point], tolerance: Length) -> Knot {
  require start.night + 1 < positions.size <= max_nights
  proved require are_within(start.point, positions[start.night], tolerance)
  claim follows(start, result, positions, tolerance) and is_on_grid(result, tolerance)
  claim are_within(result.point, positions[result.night], tolerance)

  var best = knot_on_grid(positions, start.night + 1, tolerance), too_far = positions.size
  while best.night + 1 < too_far {
    // The search only ever keeps a piece that it has found to fit.
    invariant too_far <= positions.size and follows(start, best, positions, tolerance)

    night = min(2 * best.night - start.night, (best.night + too_far) / 2)
    end = knot_on_grid(positions, night, tolerance)
    if fits(start, end, positions, tolerance) { best = end } else { too_far = night }
  }

  best
}

fn fits(start: Knot, end: Knot, positions: [Point], tolerance: Length) -> Bool {
  require start.night < end.night < positions.size
  claim result == follows(start, end, positions, tolerance)

  for night in start.night..end.night + 1 {
    if not on_piece(start, end, night).is_within(tolerance, positions[night]) { return false }
  }

  true
}

fn knot_on_grid(positions: [Point], night: Night, tolerance: Length) -> Knot {
  require night < positions.size
  claim result.night == night and are_within(result.point, positions[night], tolerance)
  claim is_on_grid(result, tolerance)

  spacing = grid_spacing(tolerance)
  supplied = positions[night]
  Knot { night, point: Point { x: snap(supplied.x, spacing), y: snap(supplied.y, spacing) } }
}

// Returns the nearest grid line that's on the chart.
fn snap(coordinate: Coordinate, spacing: Length) -> Coordinate {
  require spacing >= 1
  claim result % spacing == 0 and -spacing < result - coordinate < spacing

  nearest = (coordinate + spacing / 2).floor_div(spacing) * spacing
  if nearest > edge { return nearest - spacing }
  if nearest < -edge { return nearest + spacing }
  nearest
}
