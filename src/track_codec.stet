// A track as varints, which count in steps of the knots' grid:
//
//   x, y            the first knot
//   nights, x, y    for each piece, its length, and how far it ends from where it would have if it
//                   had kept the speed and heading of the piece before
//
// A piece ends about when the track has bent by the tolerance, so it usually takes three bytes,
// however fast the object is.
import ./calendar { Night }
import ./chart { Coordinate, Length, Offset, Point, edge }
import ./fields { Damaged, Reader }
import ./track { Knot, Track, grid_spacing }

type Spacing = Length where it >= 1
type PieceNights = Night where it >= 1

// The latest piece's end and its motion, along one axis and in grid steps.
type Axis { spacing: Spacing, end: Coordinate = 0, move: Offset = 0, nights: PieceNights = 1 }

fn Axis.predict(self, nights: PieceNights) -> Int { @end + @move * nights / @nights }

fn Axis.advance(edit self, end: Coordinate, nights: PieceNights) {
  self = Axis { spacing: @spacing, end, move: end - @end, nights }
}

fn Axis.write(edit self, edit out: List<u8>, coordinate: Coordinate, nights: PieceNights) {
  require coordinate % @spacing == 0

  end = coordinate / @spacing
  fields.put_signed(edit out, end - @predict(nights))
  @advance(end, nights)
}

fn Axis.read(edit self, edit reader: Reader, nights: PieceNights) -> Coordinate {
  predicted = @predict(nights)
  end = predicted + reader.signed(-edge - predicted, edge - predicted)
  @advance(end, nights)
  Coordinate.of(end * @spacing) else fail Damaged {}
}

// The track has to have been simplified with the same tolerance.
pub fn encode(edit out: List<u8>, stored: Track, tolerance: Length) {
  var x = Axis { spacing: grid_spacing(tolerance) }, y = copy x
  x.write(edit out, stored.knots[0].point.x, 1)
  y.write(edit out, stored.knots[0].point.y, 1)
  (x.move, y.move) = (0, 0)  // Getting to the first knot isn't motion.
  for i in 1..stored.knots.size {
    knot = stored.knots[i]
    nights = knot.night - stored.knots[i - 1].night
    fields.put(edit out, nights)
    x.write(edit out, knot.point.x, nights)
    y.write(edit out, knot.point.y, nights)
  }
}

pub fn decode(edit reader: Reader, last_night: Night, tolerance: Length) -> Track fails Damaged {
  require last_night >= 1
  claim never panics
  claim if succeeds { result.last_night() == last_night }

  var x = Axis { spacing: grid_spacing(tolerance) }, y = copy x
  first = Point { x: x.read(edit reader, 1), y: y.read(edit reader, 1) }
  (x.move, y.move) = (0, 0)
  var knots: List<Knot> = [Knot { night: 0, point: first }], night: Night = 0
  while night < last_night {
    invariant knots[knots.size - 1].night == night and night <= last_night

    nights = reader.number(1, last_night - night)
    night += nights
    point = Point { x: x.read(edit reader, nights), y: y.read(edit reader, nights) }
    knots.push(Knot { night, point })
  }

  Track { knots }
}
