import cli
import io
import unicode
import /src/chart { Point, Step }
import /src/index { Index }
import /src/index_builder { Built }
import /src/records
import /src/search { Candidate, Drift, Query }
import /src/smudge { Sighting }
import ./arguments { Distance, Position, Rate, Time, hours_per_day }
import ./outcome { Outcome }
import ./output { in_arcseconds }

pub data Options {
  index: cli.File,  // made by comet build
  // when you saw it, such as 2027-03-04T21:00:00Z, 2027-03-04.875, JD2461469.375 or MJD61468.875
  time: Time,
  place: (Position, Position),  // where, in arcseconds
  radius: Distance = 900,       // how far from there to search
  drift: (Rate, Rate)?,         // how it moved, in arcseconds an hour
  drift_error: Distance = 5,    // how far off the drift may be, each hour
}

pub Options is cli.Cli {
  index as "INDEX",
  time as "--time TIME",
  place as "--place X Y",
  radius as "--radius ARCSEC",
  drift as "--drift DX DY",
  drift_error as "--drift-error ARCSEC"
}

pub fn run(options: Options) -> Outcome {
  claim never uses files except [files.read]
  claim if succeeds { not records.has_met_damage() }

  // What's reported is the right answer for the file and the query that were given.
  claim every built: Built {
    if io.holds(options.index.path().display(), built.bytes) {
      fails io.Error
        or (succeeds
          and if built.header.layout.nights.instant(options.time.moment.ms()) is none {
            result is :no_verdict and report never called
          } else {
            any report(candidates, query) returned ending {
              query == options.query()
                and search.is_right_answer(candidates, built, query)
                and result == ending
            }
          })
    }
  }

  known = Index.open(options.index.path())
  query = options.query()
  some(findings) = search.identify(known, query) else {
    nights = known.layout.nights
    Console.print(
      "No verdict: {options.time} is outside the catalog, which runs from "
        + "{nights.first.start_of_day()} to {nights.last.start_of_day()}."
    )
    return :no_verdict
  }

  ending = report(findings.candidates, query)
  Console.print(
    "Decoded {findings.tracks_decoded.with_commas()} of "
      + "{known.object_count.with_noun("track", "tracks")}."
  )
  ending
}

fn report(candidates: [Candidate], query: Query) -> Outcome {
  claim result == if candidates.is_empty() { :nothing_known } else { :success }
  claim candidates.is_empty() or any candidate_table(listed, asked) returned text {
    listed == candidates and asked == query and Console.print(text) called
  }

  claim any verdict(listed, _) returned text { listed == candidates and Console.print(text) called }

  Console.print(verdict(candidates, query))
  if candidates.is_empty() { return :nothing_known }
  Console.print(candidate_table(candidates, query))
  :success
}

fn Options.query(self) -> Query {
  claim result.sighting.time == @time.moment.ms() and result.radius == @radius.units
  claim result.sighting.place.x == @place.0.units and result.sighting.place.y == @place.1.units
  claim if @drift is some((x, y)) {
    result.drift is some(daily)
      and daily.step.x == 24 * x.units
      and daily.step.y == 24 * y.units
      and daily.error == 24 * @drift_error.units
  } else {
    result.drift is none
  }

  Query {
    sighting: Sighting {
      time: @time.moment.ms(),
      place: Point { x: @place.0.units, y: @place.1.units },
    },
    radius: @radius.units,
    drift: @drift.map(((x, y)) => Drift {
      step: Step { x: x.units * hours_per_day, y: y.units * hours_per_day },
      error: @drift_error.units * hours_per_day,
    }),
  }
}

fn verdict(candidates: [Candidate], query: Query) -> Text {
  claim (result == "No known object was within the radius.") == candidates.is_empty()

  if candidates.is_empty() { return "No known object was within the radius." }
  nearby = "{candidates.size.with_noun("known object", "known objects")} nearby"
  if query.drift is none { return "{nearby}." }
  "{nearby}, {candidates.count(candidate => candidate.drift_agrees).with_commas()} with that drift."
}

fn candidate_table(candidates: [Candidate], query: Query) -> Text {
  claim any unicode.format_table(rows, _) returned text {
    result == text.trim_end()
      and rows.size == 1 + candidates.size
      and every i, candidate in candidates { shows(rows[1 + i], candidate, query) }
  }

  var rows: List<List<Text>> = [["object", "distance", "x", "y", "dx/h", "dy/h"]]
  if query.drift is not none { rows[0].push("drift") }
  for done, candidate in candidates {
    invariant rows.size == 1 + done
      and every i in 0..done { shows(rows[1 + i], candidates[i], query) }

    var row: List<Text> = [
      candidate.name,
      in_arcseconds(candidate.point.distance(query.sighting.place)),
      in_arcseconds(F64(candidate.point.x)),
      in_arcseconds(F64(candidate.point.y)),
      in_arcseconds(F64(candidate.step.x) / F64(hours_per_day)),
      in_arcseconds(F64(candidate.step.y) / F64(hours_per_day)),
    ]

    if query.drift is not none {
      row.push(if candidate.drift_agrees { "agrees" } else { "differs" })
    }

    rows.push(row)
  }

  unicode.format_table(rows, [:left, :right, :right, :right, :right, :right]).trim_end()
}

spec fn shows(row: [Text], candidate: Candidate, query: Query) -> Bool {
  row.first() == candidate.name
    and (query.drift is none
      or row.last() == if candidate.drift_agrees { "agrees" } else { "differs" })
}
