// Decides which known objects a smudge could be, from all of its sightings together.
import ./calendar { Calendar }
import ./comparison { Comparison, Limits, Observation, Trail, compare }
import ./index { Index, Object }
import ./search { reach_for }
import ./smudge { Smudge }
import ./stretch { Stretch }

// `number` is the object's place in the catalog.
pub data Listing { number: Size, name: Text, comparison: Comparison }

// The best listings come first.
pub data Screening { listings: List<Listing>, tracks_decoded: Size }

// Returns none, which is no verdict, if any sighting is outside the catalog.
pub fn screen(known: Index, seen: Smudge, limits: Limits) -> Screening? {
  trail = try trail_of(seen, known.layout.nights)
  tolerance = known.layout.tolerance
  var field = Field {}
  for observation in trail.observations {
    field.search(known, observation, reach_for(limits.radius, tolerance))
  }

  var listings = List<Listing>()
  for number in field.near.keys() {
    object = field.decoded[number]
    comparison = compare(object.track, tolerance, trail, limits)
    listings.push(Listing { number, name: object.name, comparison })
  }

  listings.sort_by(listing => listing.rank())
  Screening { listings, tracks_decoded: field.decoded.size }
}

fn Listing.rank(self) -> (Int, i128, Str, Size) {
  (Int(@comparison.standing), @comparison.squared_distance, @name[..], @number)
}

fn trail_of(seen: Smudge, nights: Calendar) -> Trail? {
  var observations = List<Observation>()
  for frame in seen.frames {
    observations.push(Observation {
      instant: try nights.instant(frame.unix_ms),
      place: frame.place,
    })
  }

  Trail { observations }
}

// The objects that have been decoded for a smudge, and the numbers of those that were near it.
// Its sightings are usually close together, so the snapshots offer much the same ones for each.
data Field { decoded: Map<Size, Object> = Map(), near: Set<Size> = Set() }

fn Field.search(edit self, known: Index, observation: Observation, reach: Size) {
  Observation { instant, place } = observation
  for number in known.near(instant.night, place, reach) {
    if not @decoded.has(number) { @decoded[number] = known.object(number) }
    day = Stretch(@decoded[number].track, instant.night, instant.night)
    if day.reaches(instant, place, reach) { @near.add(number) }
  }
}
