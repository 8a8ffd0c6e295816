import cli
import unicode
import /src/chart { Point, Step, arcsecond }
import /src/index { Index }
import /src/search { Candidate, Drift, Sighting }
import ./arguments { Distance, Position, Rate, Time, hours_per_day }
import ./outcome { Outcome }

pub data Options {
  index: cli.File,              // made by comet build
  time: Time,                   // when you saw it, such as 2027-03-04T21:30:00Z
  place: (Position, Position),  // where, in arcseconds
  radius: Distance = 900,       // how far from there to search
  drift: (Rate, Rate)?,         // how it moved, in arcseconds an hour
  drift_error: Distance = 5,    // how far off the drift may be, each hour
}

pub Options is cli.Cli {
  index as "INDEX",
  time as "--time TIME",
  place as "--place X Y",
  radius as "--radius ARCSEC",
  drift as "--drift DX DY",
  drift_error as "--drift-error ARCSEC"
}

pub fn run(options: Options) -> Outcome {
  known = Index.open(options.index.path())
  sighting = options.sighting()
  some(findings) = search.identify(known, sighting) else {
    nights = known.layout.nights
    Console.print(
      "No verdict: {options.time} is outside the catalog, which runs from "
        + "{nights.first.start_of_day()} to {nights.last.start_of_day()}."
    )
    return :no_verdict
  }

  candidates = findings.candidates
  Console.print(verdict(candidates, sighting))
  if not candidates.is_empty() {
    Console.print(candidate_table(candidates, sighting).trim_end())
  }

  Console.print(
    "Decoded {findings.tracks_decoded.with_commas()} of "
      + "{known.object_count.with_noun("track", "tracks")}."
  )
  if candidates.is_empty() { :nothing_known } else { :success }
}

fn Options.sighting(self) -> Sighting {
  Sighting {
    unix_ms: @time.moment.ms(),
    place: Point { x: @place.0.units, y: @place.1.units },
    radius: @radius.units,
    drift: @drift.map(((x, y)) => Drift {
      step: Step { x: x.units * hours_per_day, y: y.units * hours_per_day },
      error: @drift_error.units * hours_per_day,
    }),
  }
}

fn verdict(candidates: [Candidate], sighting: Sighting) -> Text {
  if candidates.is_empty() { return "No known object was within the radius." }
  nearby = "{candidates.size.with_noun("known object", "known objects")} nearby"
  if sighting.drift is none { return "{nearby}." }
  "{nearby}, {candidates.count(candidate => candidate.drift_agrees).with_commas()} with that drift."
}

fn candidate_table(candidates: [Candidate], sighting: Sighting) -> Text {
  var rows: List<List<Text>> = [["object", "distance", "x", "y", "dx/h", "dy/h"]]
  if sighting.drift is not none { rows[0].push("drift") }
  for candidate in candidates {
    var row: List<Text> = [
      candidate.name,
      in_arcseconds(candidate.point.distance(sighting.place)),
      in_arcseconds(F64(candidate.point.x)),
      in_arcseconds(F64(candidate.point.y)),
      in_arcseconds(F64(candidate.step.x) / F64(hours_per_day)),
      in_arcseconds(F64(candidate.step.y) / F64(hours_per_day)),
    ]

    if sighting.drift is not none {
      row.push(if candidate.drift_agrees { "agrees" } else { "differs" })
    }

    rows.push(row)
  }

  unicode.format_table(rows, [:left, :right, :right, :right, :right, :right])
}

fn in_arcseconds(length: F64) -> Text { (length / F64(arcsecond)).to_fixed(1) }
