// Decides which known objects a smudge could be, from all of its sightings together.
import io
import ./calendar { Calendar, Instant, UnixMs, ms_per_day }
import ./chart { Length }
import ./comparison { Comparison, Limits, Trail, compare }
import ./index { Index, Object }
import ./index_builder { Built }
import ./nearness { stored_is_within_unwidened, stored_is_within_widened }
import ./records
import ./search { Candidate, Query, reach_for }
import ./smudge { Sighting, Smudge, in_catalog }
import ./stretch { Stretch }
import ./track_codec

// `number` is the object's place in the catalog.
pub data Listing { number: Size, name: Text, comparison: Comparison }

// The best listings come first.
pub data Screening { listings: List<Listing>, tracks_decoded: Size }

// Returns none, which is no verdict, if any sighting is outside the catalog.
pub fn screen(known: Index, smudge: Smudge, limits: Limits) -> Screening? {
  claim if succeeds { not records.has_met_damage() }
  claim if succeeds {
    (result is none) == leaves_catalog(smudge, known.layout.nights)
  }

  claim every built: Built {
    if known.reads(built) { succeeds or fails io.Error }
  }

  claim every built: Built {
    if succeeds and known.reads(built) and result is some(found) {
      is_right_answer(found.listings, built, smudge, limits)
    }
  }

  claim if succeeds and result is some(found) {
    track_codec.decode.calls.size == found.tracks_decoded
  }

  trail = try trail_of(smudge, known.layout.nights)
  field = search_field(known, trail, limits.radius)
  listings = field.list(known.layout.tolerance, trail, limits)
  Screening { listings, tracks_decoded: field.decoded.size }
}

fn trail_of(smudge: Smudge, nights: Calendar) -> Trail? {
  claim (result is none) == leaves_catalog(smudge, nights)
  claim if result is some(trail) { is_trail_of(trail, smudge, nights) }

  var sightings = List<Sighting<Instant>>()
  for sighting in smudge.sightings { sightings.push(try in_catalog(sighting, nights)) }
  Trail { sightings }
}

// The objects that have been decoded for a smudge. Its sightings are usually close together, so
// the snapshots offer much the same ones for each. `near` has the numbers of those whose stored
// track is within a sighting's radius, widened.
data Field { decoded: Map<Size, Object> = Map(), near: Set<Size> = Set() }

fn search_field(known: Index, trail: Trail, radius: Length) -> Field {
  claim if succeeds { not records.has_met_damage() }
  claim every built: Built {
    if known.reads(built) { fails io.Error or (succeeds and result.is_from(built)) }
  }

  claim every built: Built, number: Size {
    if succeeds and known.reads(built) {
      result.near.has(number) == any sighting in trail.sightings {
        has_stored_within_widened(built, number, sighting, radius)
      }
    }
  }

  claim if succeeds { track_codec.decode.calls.size == result.decoded.size }

  var field = Field {}
  for sighting in trail.sightings {
    invariant every built: Built {
      if known.reads(built) { field.is_from(built) }
    }

    field.search(known, sighting, radius)
  }

  field
}

fn Field.search(edit self, known: Index, sighting: Sighting<Instant>, radius: Length) {
  claim if succeeds { not records.has_met_damage() }
  claim every built: Built {
    if known.reads(built) and (old self).is_from(built) {
      fails io.Error or (succeeds and @is_from(built))
    }
  }

  claim every built: Built, number: Size {
    if succeeds and known.reads(built) and (old self).is_from(built) {
      @near.has(number)
        == ((old @near).has(number) or has_stored_within_widened(built, number, sighting, radius))
    }
  }

  claim if succeeds {
    track_codec.decode.calls.size == @decoded.size - old @decoded.size
  }

  offered =
    known.shortlist(sighting.time.night, sighting.place, reach_for(radius, known.layout.tolerance))
  prove every built: Built, number: Size {
    if known.reads(built) and has_stored_within_widened(built, number, sighting, radius) {
      offered.has(number)
    }
  } by {
    reach_covers_radius(built, number, sighting, radius)
  }

  for done, number in offered {
    invariant track_codec.decode.calls.size == @decoded.size - old @decoded.size
    invariant every built: Built {
      if known.reads(built) and (old self).is_from(built) { @is_from(built) }
    }

    invariant every built: Built, other: Size {
      if known.reads(built) and (old self).is_from(built) {
        @near.has(other)
          == ((old @near).has(other)
            or (offered[..done].has(other)
              and has_stored_within_widened(built, other, sighting, radius)))
      }
    }

    @consider(known, number, sighting, radius)
  }
}

fn Field.consider(
  edit self,
  known: Index,
  number: Size,
  sighting: Sighting<Instant>,
  radius: Length,
) {
  require number < known.object_count
  claim every built: Built {
    if known.reads(built) and (old self).is_from(built) {
      fails io.Error or (succeeds and @is_from(built))
    }
  }

  claim every built: Built, other: Size {
    if succeeds and known.reads(built) and (old self).is_from(built) {
      @near.has(other)
        == ((old @near).has(other)
          or (other == number and has_stored_within_widened(built, number, sighting, radius)))
    }
  }

  claim if succeeds {
    track_codec.decode.calls.size == @decoded.size - old @decoded.size
  }

  if not @decoded.has(number) { @decoded[number] = known.object(number) }
  day = Stretch.of_day(@decoded[number].track, sighting.time)
  if day.stored_is_within_widened(sighting, reach_for(radius, known.layout.tolerance)) {
    @near.add(number)
  }
}

fn Field.list(self, tolerance: Length, trail: Trail, limits: Limits) -> List<Listing> {
  claim every number: Size { is_listed(result, number) == @near.has(number) }
  claim every built: Built {
    if @is_from(built) and tolerance == built.header.layout.tolerance {
      every listing in result { listing.is_true_to(built, trail, limits) }
    }
  }

  numbers = @near.keys()
  var listings = List<Listing>()
  for done, number in numbers {
    invariant listings.size == done and every i in 0..done { listings[i].number == numbers[i] }

    listings.push(@listing(number, tolerance, trail, limits))
  }

  listings.sort_by(listing => listing.rank())
  listings
}

fn Field.listing(self, number: Size, tolerance: Length, trail: Trail, limits: Limits) -> Listing {
  claim result.number == number
  claim every built: Built {
    if @is_from(built) and tolerance == built.header.layout.tolerance {
      result.is_true_to(built, trail, limits)
    }
  }

  object = @decoded[number]
  Listing { number, name: object.name, comparison: compare(object.track, tolerance, trail, limits) }
}

fn Listing.rank(self) -> (Int, i128, Str, Size) {
  (Int(@comparison.standing), @comparison.squared_distance, @name[..], @number)
}

pub spec fn leaves_catalog(smudge: Smudge, nights: Calendar) -> Bool {
  any sighting in smudge.sightings {
    sighting.time < nights.first.day_number() * ms_per_day
      or sighting.time > nights.last.day_number() * ms_per_day
  }
}

// Whether just the objects that were near a sighting are listed, each with its own figures.
pub spec fn is_right_answer(
  listings: [Listing],
  built: Built,
  smudge: Smudge,
  limits: Limits,
) -> Bool {
  opaque

  any trail: Trail {
    is_trail_of(trail, smudge, built.header.layout.nights)
      and is_right_for(listings, built, trail, limits)
  }
}

spec fn is_right_for(listings: [Listing], built: Built, trail: Trail, limits: Limits) -> Bool {
  (every listing in listings { listing.is_true_to(built, trail, limits) }) and every number: Size {
    is_listed(listings, number) == any sighting in trail.sightings {
      has_stored_within_widened(built, number, sighting, limits.radius)
    }
  }
}

spec fn is_trail_of(trail: Trail, smudge: Smudge, nights: Calendar) -> Bool {
  trail.sightings.size == smudge.sightings.size
    and every i, sighting in smudge.sightings { in_catalog(sighting, nights) == trail.sightings[i] }
}

spec fn is_listed(listings: [Listing], number: Int) -> Bool {
  any listing in listings { listing.number == number }
}

spec fn has_stored_within_widened(
  built: Built,
  number: Int,
  sighting: Sighting<Instant>,
  radius: Int,
) -> Bool {
  opaque

  built.objects.get(number) is some(object)
    and stored_is_within_widened(object.track, sighting, radius + built.header.layout.tolerance + 2)
}

proof fn reach_covers_radius(
  built: Built,
  number: Size,
  sighting: Sighting<Instant>,
  radius: Length,
) {
  require has_stored_within_widened(built, number, sighting, radius)

  spec reach = reach_for(radius, built.header.layout.tolerance)
  claim number < built.objects.size
    and stored_is_within_widened(built.objects[number].track, sighting, reach)
}

spec fn Listing.is_true_to(self, built: Built, trail: Trail, limits: Limits) -> Bool {
  opaque

  built.objects.get(@number) is some(object)
    and @name == object.row.name
    and @comparison.is_true_to(object.track, built.header.layout.tolerance, trail, limits)
}

spec fn Field.is_from(self, built: Built) -> Bool {
  every number, decoded in @decoded {
    built.objects.get(number) is some(object)
      and decoded.name == object.row.name
      and decoded.track == object.track
  }
}

// Rule 10: every object that `check` would list for one of the sightings is listed.
pub proof fn lists_all_that_check_does(
  listings: [Listing],
  candidates: [Candidate],
  built: Built,
  smudge: Smudge,
  query: Query,
  limits: Limits,
) {
  require is_right_answer(listings, built, smudge, limits)
  require search.is_right_answer(candidates, built, query), query.radius == limits.radius
  require smudge.sightings.has(query.sighting)
  claim every candidate in candidates { is_listed(listings, candidate.number) }
}

// Rule 11: an object that moved straight matches two or more good sightings of it.
pub proof fn matches_its_own_sightings(
  listings: [Listing],
  built: Built,
  number: Size,
  smudge: Smudge,
  limits: Limits,
) {
  require is_right_answer(listings, built, smudge, limits)
  require number < built.objects.size, smudge.sightings.size >= 2
  require every sighting in smudge.sightings {
    in_catalog(sighting, built.header.layout.nights) is some(placed)
      and comparison.is_sighting_of(placed, built.objects[number].row, limits)
  }

  claim has_match(listings, number)

  (object, layout) = (built.objects[number], built.header.layout)
  prove every trail: Trail {
    if is_trail_of(trail, smudge, layout.nights) and is_right_for(listings, built, trail, limits) {
      has_match(listings, number)
    }
  } by {
    comparison.straight_object_matches(object.track, object.row, layout.tolerance, trail, limits)
    prove is_listed(listings, number)
  }
}

spec fn has_match(listings: [Listing], number: Int) -> Bool {
  any listing in listings {
    listing.number == number and listing.comparison.standing is :matches
  }
}

// Rule 14: however its track turns, a match is never far from any of the sightings.
pub proof fn no_match_is_far(listings: [Listing], built: Built, smudge: Smudge, limits: Limits) {
  require is_right_answer(listings, built, smudge, limits)

  spec farthest = limits.match_radius + built.header.layout.tolerance + 2
  claim every listing in listings {
    if listing.comparison.standing is :matches {
      every sighting in smudge.sightings {
        has_stored_within_unwidened(built, listing.number, sighting, farthest)
      }
    }
  }

  layout = built.header.layout
  prove every trail: Trail, listing: Listing {
    if is_trail_of(trail, smudge, layout.nights)
        and listing.is_true_to(built, trail, limits)
        and listing.comparison.standing is :matches {
      every sighting in smudge.sightings {
        has_stored_within_unwidened(built, listing.number, sighting, farthest)
      }
    }
  } by {
    stored = built.objects[listing.number].track
    comparison.match_needs_no_widening(listing.comparison, stored, layout.tolerance, trail, limits)
  }
}

spec fn has_stored_within_unwidened(
  built: Built,
  number: Int,
  sighting: Sighting<UnixMs>,
  limit: Int,
) -> Bool {
  built.objects.get(number) is some(object)
    and in_catalog(sighting, built.header.layout.nights) is some(placed)
    and stored_is_within_unwidened(object.track, placed, limit)
}
