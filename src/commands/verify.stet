import cli
import io
import time { Date }
import /src/catalog { Row }
import /src/catalog_file { CatalogFile }
import /src/chart { Arcseconds, are_within }
import /src/index { Index }
import /src/records
import ./outcome { Outcome }

pub data Options {
  index: cli.File,          // made by comet build
  catalog: cli.FileOrDash,  // the nightly positions, or - for standard input
}

pub Options is cli.Cli { index as "INDEX", catalog as "CATALOG" }

type Mismatch = other_nights | missing(Text) | strays(Text, Date) | extra_objects

Mismatch is Shown {
  fn text(self) -> Text {
    match self {
      :other_nights => "they cover different nights"
      :missing(name) => "{name} isn't in the index, or isn't in the same order"
      :strays(name, date) => "{name} is beyond the tolerance on {date}"
      :extra_objects => "the index has more objects"
    }
  }
}

pub fn run(options: Options) -> Outcome {
  claim never uses files except [files.read]
  claim if succeeds { not records.has_met_damage() }

  // Rule 5: there's no verdict, either way, unless every record matches its checksum.
  claim every bytes: List<u8> {
    if succeeds and io.holds(options.index.path().display(), bytes) { records.is_undamaged(bytes) }
  }

  claim if succeeds {
    result == if compare returned _ { :success } else { :mismatch }
  }

  known = Index.open(options.index.path())
  compare(known, CatalogFile.open(options.catalog.path())) catch Mismatch(mismatch) {
    known.check_for_damage()
    Console.print("The index doesn't match the catalog: {mismatch}.")
    return :mismatch
  }

  known.check_for_damage(objects_read: known.object_count)
  positions = known.object_count * (known.layout.nights.last_night() + 1)
  tolerance = Arcseconds.units(known.layout.tolerance).text().without_trailing_zeros()
  Console.print("All {positions.with_commas()} positions are within {tolerance}\" of their tracks.")
  :success
}

spec fn has_intact_objects(known: Index, count: Int) -> Bool {
  every bytes: List<u8> {
    if known.holds(bytes) {
      every number in 0..count { records.is_intact(bytes, number) }
    }
  }
}

fn compare(known: Index, take input: CatalogFile) {
  claim if succeeds { has_intact_objects(known, known.object_count) }

  if input.nights != known.layout.nights { fail Mismatch.other_nights }
  var compared: Size = 0
  while input.next_rows(row => row) is some(rows) {
    invariant has_intact_objects(known, compared)

    for row in rows {
      invariant has_intact_objects(known, compared)

      compare_object(known, compared, row)
      compared += 1
    }
  }

  if compared < known.object_count { fail Mismatch.extra_objects }
}

fn compare_object(known: Index, number: Size, row: Row) {
  require row.positions.size == known.layout.nights.last_night() + 1
  claim if succeeds {
    any Index.object(_, asked) returned stored {
      asked == number
        and stored.name == row.name
        and stored.track.stands_for(row.positions, known.layout.tolerance)
    }
  }

  if number >= known.object_count { fail Mismatch.missing(row.name) }
  object = known.object(number)
  if object.name != row.name { fail Mismatch.missing(row.name) }
  for night, stored in object.track.path(0, object.track.last_night()) {
    invariant every i in 0..night {
      are_within(object.track.at(i), row.positions[i], known.layout.tolerance)
    }

    if not stored.is_within(known.layout.tolerance, row.positions[night]) {
      fail Mismatch.strays(row.name, known.layout.nights.date(night))
    }
  }
}
