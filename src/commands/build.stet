import cli
import error
import io
import /src/catalog_file { CatalogFile }
import /src/destination
import /src/index_builder { Builder, Prepared, prepare }
import /src/index_layout { Interval, Layout }
import /src/jumps
import /src/snapshot
import ./arguments { Distance }

pub data Options {
  catalog: cli.FileOrDash,        // the nightly positions, or - for standard input
  out: cli.File,                  // where to save the index
  tolerance: Distance = 30,       // how far a stored track may be from a position
  snapshot_every: Interval = 16,  // fewer days make a larger index, and quicker checks
}

pub Options is cli.Cli {
  catalog as "CATALOG",
  out as "-o --out INDEX",
  tolerance as "--tolerance ARCSEC",
  snapshot_every as "--snapshot-every DAYS"
}

spec fn objects_read() -> List<Prepared> {
  CatalogFile.next_rows<Prepared>.calls.flat_map(call => if call.result is some(some(batch)) {
    batch
  } else {
    []
  })
}

pub fn run(options: Options) {
  // What's saved has every row that was read, in order, at the tolerance that was asked for.
  claim before destination.save(path, bytes) {
    last Builder.finish returned built
      and path == options.out.path()
      and bytes == built.bytes
      and built.objects == objects_read()
      and built.header.layout.tolerance == options.tolerance.units
      and last CatalogFile.next_rows<Prepared> returned none
  }

  // It's the catalog that was named, under that catalog's own dates.
  claim before Builder.finish(finished) {
    any CatalogFile.open(source) returned opened {
      source == options.catalog.path() and finished.layout.nights == opened.nights
    }
  }

  claim if succeeds { destination.save returned _ }

  // The index may be going to standard output, so nothing else does.
  claim never uses Console
  claim never uses Stdout

  // The save would refuse it too, but only after all the work.
  destination.refuse_if_occupied(options.out.path())

  var input = CatalogFile.open(options.catalog.path())
  layout = Layout {
    nights: input.nights,
    tolerance: options.tolerance.units,
    interval: options.snapshot_every,
  }

  var builder = Builder(layout)
  jumped = add_objects(edit builder, edit input)
  objects = builder.object_count()
  if objects > snapshot.max_objects { fail error.other("the catalog has too many objects") }

  built = builder.finish()
  destination.save(options.out.path(), built.bytes)
  io.print_error(summary(objects, layout, built.bytes.size))
  if jumped.warning(layout.nights) is some(warning) { io.print_error(warning) }
}

// Adds every row of the catalog, and returns a tally of those that jump.
fn add_objects(edit builder: Builder, edit input: CatalogFile) -> jumps.Tally {
  claim builder.layout == old builder.layout
  claim if succeeds {
    builder.objects == old builder.objects + objects_read()
      and last CatalogFile.next_rows<Prepared> returned none
  }

  layout = builder.layout
  var jumped = jumps.Tally {}
  while input.next_rows(row => prepare(row, layout)) is some(batch) {
    invariant builder.layout == layout and builder.objects == old builder.objects + objects_read()

    spec earlier = builder.objects
    for done, object in batch {
      invariant builder.layout == layout and builder.objects == earlier + batch[..done]

      builder.add(object)
      if object.first_jump is some(jump) { jumped.add(jump) }
    }
  }

  jumped
}

fn summary(objects: Size, layout: Layout, bytes: Size) -> Text {
  "Indexed {objects.with_noun("object", "objects")} from {layout.nights.first} to "
    + "{layout.nights.last}: {layout.snapshot_count().with_noun("snapshot", "snapshots")}, "
    + "{bytes.with_commas()} bytes."
}
