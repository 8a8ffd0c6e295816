import cli
import io
import /src/comparison { Limits, Standing }
import /src/index { Index }
import /src/records
import /src/screening { Listing, Screening }
import ./arguments { Distance, hours_per_day }
import ./outcome { Outcome }
import ./output { in_arcseconds }
import ./sightings_file

pub data Options {
  index: cli.File,              // made by comet build
  sightings: cli.FileOrDash,    // lines of smudge,time,x,y, or - for standard input
  radius: Distance = 900,       // how far from each sighting to search
  match_radius: Distance = 60,  // how far from each sighting a match may be
  place_error: Distance = 2,    // how far off each sighting's place may be
  drift_error: Distance = 5,    // how far off the drift may be, each hour
}

pub Options is cli.Cli {
  index as "INDEX",
  sightings as "SIGHTINGS",
  radius as "--radius ARCSEC",
  match_radius as "--match-radius ARCSEC",
  place_error as "--place-error ARCSEC",
  drift_error as "--drift-error ARCSEC"
}

// `found` is none if the smudge gets no verdict.
data Answer { label: Text, found: Screening? }

type Verdict = matched | only_nearby | clear | no_verdict

pub fn run(options: Options) -> Outcome {
  claim never uses files except [files.read]
  claim if succeeds { not records.has_met_damage() }
  claim before Console.print(_) { not records.has_met_damage() and Stdout.flush never called }

  known = Index.open(options.index.path())
  smudges = sightings_file.read_smudges(options.sightings.path())

  // Nothing is printed until they're all screened, since the last may meet damage in the index.
  var answers = List<Answer>()
  for seen in smudges {
    found = screening.screen(known, seen, options.limits())
    answers.push(Answer { label: seen.label, found })
  }

  print_table(answers)
  output.flush()  // There's no summary of a table that was lost.
  io.print_error(summary(answers))
  outcome_of(answers)
}

fn Options.limits(self) -> Limits {
  Limits {
    radius: @radius.units,
    match_radius: @match_radius.units,
    place_error: @place_error.units,
    drift_error: @drift_error.units * hours_per_day,
  }
}

fn print_table(answers: [Answer]) {
  Console.print("smudge,verdict,object,near,distance,drift")
  for answer in answers {
    for row in answer.rows() { Console.print(row) }
  }
}

fn Answer.rows(self) -> List<Text> {
  some(found) = @found else return ["{@label},no verdict,,,,"]
  if found.listings.is_empty() { return ["{@label},clear,,,,"] }
  found.listings.map(listing => listing_row(@label, listing))
}

fn listing_row(label: Str, listing: Listing) -> Text {
  fit = listing.comparison
  (verdict, drift) = words_for(fit.standing)
  distance = in_arcseconds(F64(fit.squared_distance).sqrt())
  "{label},{verdict},{listing.name},{fit.near_count},{distance},{drift}"
}

table words_for(standing: Standing) -> (Str, Str) {
  :matches   => ("match", "agrees")
  :agrees    => ("nearby", "agrees")
  :differs   => ("nearby", "differs")
  :seen_once => ("nearby", "")
}

fn Answer.verdict(self) -> Verdict {
  some(found) = @found else return :no_verdict
  if found.listings.any(listing => listing.comparison.standing is :matches) { return :matched }
  if found.listings.is_empty() { :clear } else { :only_nearby }
}

fn outcome_of(answers: [Answer]) -> Outcome {
  if answers.any(answer => answer.verdict() is :no_verdict) { return :no_verdict }
  if answers.all(answer => answer.verdict() is :matched) { :success } else { :unmatched }
}

fn summary(answers: [Answer]) -> Text {
  decoded = answers.sum(answer => answer.found?.tracks_decoded else 0)
  "Screened {answers.size.with_noun("smudge", "smudges")}: {tally(answers, :matched)} matched, "
    + "{tally(answers, :only_nearby)} only nearby, {tally(answers, :clear)} clear, "
    + "{tally(answers, :no_verdict)} without a verdict. "
    + "Decoded {decoded.with_noun("track", "tracks")}."
}

fn tally(answers: [Answer], verdict: Verdict) -> Text {
  answers.count(answer => answer.verdict() == verdict).with_commas()
}
