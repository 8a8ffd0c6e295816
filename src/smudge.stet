// Something that the observer saw, and each sighting of it.
import ./calendar { Calendar, Instant, UnixMs }
import ./chart { Point }

// Its time is a `UnixMs` as the observer gave it, or an `Instant` once it's placed in a catalog.
pub data Sighting<Time> { time: Time, place: Point }

// The sightings have only one order, so nothing that's worked out from them depends on the file's.
pub data Smudge { label: Text, sightings: List<Sighting<UnixMs>> }
  where sightings.size >= 1,
    every i in 1..sightings.size { sightings[i - 1].time < sightings[i].time }

// Returns none if the sighting is outside the catalog.
pub fn in_catalog(sighting: Sighting<UnixMs>, nights: Calendar) -> Sighting<Instant>? {
  claim result?.time == nights.instant(sighting.time)
  claim if result is some(placed) { placed.place == sighting.place }

  Sighting { time: try nights.instant(sighting.time), place: sighting.place }
}
