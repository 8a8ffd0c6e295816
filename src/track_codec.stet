// A track as varints, which count in steps of the knots' grid:
//
//   x, y            the first knot
//   nights, x, y    for each piece, its length, and how far it ends from where it would have if it
//                   had kept the speed and heading of the piece before
//
// A piece ends about when the track has bent by the tolerance, so it usually takes three bytes,
// however fast the object is.
import ./calendar { Night }
import ./chart { Coordinate, Length, Offset, Point, edge }
import ./fields { Damaged, Reader }
import ./fitting { grid_spacing, is_on_grid }
import ./track { Knot, Track }

type Spacing = Length where it >= 1
type PieceNights = Night where it >= 1

// The latest piece's end and its motion, along one axis and in grid steps.
type Axis { spacing: Spacing, end: Coordinate = 0, move: Offset = 0, nights: PieceNights = 1 }

fn Axis.predict(self, nights: PieceNights) -> Int { @end + @move * nights / @nights }

fn Axis.advance(edit self, end: Coordinate, nights: PieceNights) {
  self = Axis { spacing: @spacing, end, move: end - @end, nights }
}

spec fn Axis.bytes_for(self, coordinate: Coordinate, nights: PieceNights) -> List<u8> {
  fields.signed_bytes_of(coordinate / @spacing - @predict(nights))
}

spec fn Axis.moved_to(self, coordinate: Coordinate, nights: PieceNights) -> Axis {
  end = coordinate / @spacing
  Axis { spacing: @spacing, end, move: end - @end, nights }
}

fn Axis.write(edit self, edit out: List<u8>, coordinate: Coordinate, nights: PieceNights) {
  require coordinate % @spacing == 0
  claim out == old out + (old self).bytes_for(coordinate, nights)
  claim self == (old self).moved_to(coordinate, nights)

  end = coordinate / @spacing
  fields.put_signed(edit out, end - @predict(nights))
  @advance(end, nights)
}

fn Axis.read(edit self, edit reader: Reader, nights: PieceNights) -> Coordinate {
  claim every coordinate: Coordinate {
    written = (old self).bytes_for(coordinate, nights)
    if coordinate % old @spacing == 0 and (old reader.rest).starts_with(written) {
      succeeds
        and result == coordinate
        and self == (old self).moved_to(coordinate, nights)
        and old reader.rest == written + reader.rest
    }
  }

  predicted = @predict(nights)
  end = predicted + reader.signed(-edge - predicted, edge - predicted)
  @advance(end, nights)
  Coordinate.of(end * @spacing) else fail Damaged {}
}

// The bytes that stand for a track.
pub spec fn bytes_of(stored: Track, tolerance: Length) -> List<u8> {
  start = Axis { spacing: grid_spacing(tolerance) }
  first = stored.knots[0].point
  x = Axis { ..start.moved_to(first.x, 1), move: 0 }
  y = Axis { ..start.moved_to(first.y, 1), move: 0 }
  start.bytes_for(first.x, 1) + start.bytes_for(first.y, 1) + bytes_from(stored, 1, x, y)
}

// The bytes for the piece that ends at knot `i`, and for those after it.
spec fn bytes_from(stored: Track, i: Int, x: Axis, y: Axis) -> List<u8> {
  decreases stored.knots.size - i

  if not 1 <= i < stored.knots.size { return [] }
  end = stored.knots[i].point
  nights = stored.knots[i].night - stored.knots[i - 1].night
  fields.bytes_of(nights)
    + x.bytes_for(end.x, nights)
    + y.bytes_for(end.y, nights)
    + bytes_from(stored, i + 1, x.moved_to(end.x, nights), y.moved_to(end.y, nights))
}

pub spec fn is_storable(stored: Track, last_night: Int, tolerance: Length) -> Bool {
  stored.last_night() == last_night and every knot in stored.knots { is_on_grid(knot, tolerance) }
}

// The track has to have been simplified with the same tolerance.
pub fn encode(edit out: List<u8>, stored: Track, tolerance: Length) {
  claim out == old out + bytes_of(stored, tolerance)

  var x = Axis { spacing: grid_spacing(tolerance) }, y = copy x
  x.write(edit out, stored.knots[0].point.x, 1)
  y.write(edit out, stored.knots[0].point.y, 1)
  (x.move, y.move) = (0, 0)  // Getting to the first knot isn't motion.
  for i in 1..stored.knots.size {
    invariant out + bytes_from(stored, i, x, y) == old out + bytes_of(stored, tolerance)

    knot = stored.knots[i]
    nights = knot.night - stored.knots[i - 1].night
    fields.put(edit out, nights)
    x.write(edit out, knot.point.x, nights)
    y.write(edit out, knot.point.y, nights)
  }
}

pub fn decode(edit reader: Reader, last_night: Night, tolerance: Length) -> Track fails Damaged {
  require last_night >= 1
  claim never panics
  claim if succeeds { result.last_night() == last_night }

  // What `encode` wrote is accepted, and gives the same track.
  claim every stored: Track {
    written = bytes_of(stored, tolerance)
    if is_storable(stored, last_night, tolerance) and (old reader.rest).starts_with(written) {
      succeeds and result == stored and old reader.rest == written + reader.rest
    }
  }

  var x = Axis { spacing: grid_spacing(tolerance) }, y = copy x
  first = Point { x: x.read(edit reader, 1), y: y.read(edit reader, 1) }
  (x.move, y.move) = (0, 0)
  var knots: List<Knot> = [Knot { night: 0, point: first }], night: Night = 0
  while night < last_night {
    invariant knots[knots.size - 1].night == night and night <= last_night
    invariant x.spacing == grid_spacing(tolerance) and y.spacing == x.spacing
    invariant every stored: Track {
      written = bytes_of(stored, tolerance)
      if is_storable(stored, last_night, tolerance) and (old reader.rest).starts_with(written) {
        knots.is_prefix_of(stored.knots)
          and reader.rest
            == bytes_from(stored, knots.size, x, y) + (old reader.rest)[written.size..]
      }
    }

    nights = reader.number(1, last_night - night)
    night += nights
    point = Point { x: x.read(edit reader, nights), y: y.read(edit reader, nights) }
    knots.push(Knot { night, point })
  }

  Track { knots }
}
