import cli
import io
import /src/comparison { Limits, Standing }
import /src/index { Index }
import /src/index_builder { Built }
import /src/records
import /src/screening { Listing, Screening }
import /src/smudge { Smudge }
import ./arguments { Distance, hours_per_day }
import ./outcome { Outcome }
import ./output { in_arcseconds }
import ./sightings_file { BadSighting, read_smudges }

pub data Options {
  index: cli.File,              // made by comet build
  sightings: cli.FileOrDash,    // lines of smudge,time,x,y, or - for standard input
  radius: Distance = 900,       // how far from each sighting to search
  match_radius: Distance = 60,  // how far from each sighting a match may be
  place_error: Distance = 2,    // how far off each sighting's place may be
  drift_error: Distance = 5,    // how far off the drift may be, each hour
}

pub Options is cli.Cli {
  index as "INDEX",
  sightings as "SIGHTINGS",
  radius as "--radius ARCSEC",
  match_radius as "--match-radius ARCSEC",
  place_error as "--place-error ARCSEC",
  drift_error as "--drift-error ARCSEC"
}

// `found` is none if the smudge gets no verdict.
data Answer { label: Text, found: Screening? }

type Verdict = matched | only_nearby | clear | no_verdict

pub fn run(options: Options) -> Outcome {
  claim never uses files except [files.read]
  claim if succeeds { not records.has_met_damage() }
  claim before Console.print(_) { not records.has_met_damage() and Stdout.flush never called }
  claim before Console.print(_) { read_smudges returned _ and screen_all returned _ }

  // What's printed is the right answer for the index and each smudge that were asked about.
  claim before screen_all(_, smudges, _) {
    last read_smudges(source) returned parsed
      and source == options.sightings.path()
      and parsed == smudges
  }

  claim every built: Built {
    if io.holds(options.index.path().display(), built.bytes) {
      fails io.Error
        or fails BadSighting
        or (succeeds and any screen_all(_, smudges, limits) returned answers {
          limits == options.limits()
            and are_right(answers, built, smudges, limits)
            and print_table(answers) returned _
            and result == outcome_of(answers)
        })
    }
  }

  known = Index.open(options.index.path())
  smudges = read_smudges(options.sightings.path())

  // Nothing is printed until they're all screened, since the last may meet damage in the index.
  answers = screen_all(known, smudges, options.limits())
  print_table(answers)
  output.flush()  // There's no summary of a table that was lost.
  io.print_error(summary(answers))
  outcome_of(answers)
}

fn screen_all(known: Index, smudges: [Smudge], limits: Limits) -> List<Answer> {
  claim if succeeds { not records.has_met_damage() }
  claim every built: Built {
    if known.reads(built) {
      fails io.Error or (succeeds and are_right(result, built, smudges, limits))
    }
  }

  var answers = List<Answer>()
  for smudge in smudges {
    answers.push(Answer { label: smudge.label, found: screening.screen(known, smudge, limits) })
  }

  answers
}

spec fn are_right(answers: [Answer], built: Built, smudges: [Smudge], limits: Limits) -> Bool {
  answers.size == smudges.size
    and every i, smudge in smudges { answers[i].is_right(built, smudge, limits) }
}

spec fn Answer.is_right(self, built: Built, smudge: Smudge, limits: Limits) -> Bool {
  opaque

  @label == smudge.label
    and (@found is none) == screening.leaves_catalog(smudge, built.header.layout.nights)
    and if @found is some(found) {
      screening.is_right_answer(found.listings, built, smudge, limits)
    } else {
      true
    }
}

fn Options.limits(self) -> Limits {
  claim result.radius == @radius.units and result.match_radius == @match_radius.units
  claim result.place_error == @place_error.units and result.drift_error == 24 * @drift_error.units

  Limits {
    radius: @radius.units,
    match_radius: @match_radius.units,
    place_error: @place_error.units,
    drift_error: @drift_error.units * hours_per_day,
  }
}

fn print_table(answers: [Answer]) {
  claim every answer in answers {
    every row in answer.rows() { Console.print(row) called }
  }

  Console.print("smudge,verdict,object,near,distance,drift")
  for answer in answers {
    for row in answer.rows() { Console.print(row) }
  }
}

fn Answer.rows(self) -> List<Text> {
  claim if @found is none { result == ["{as_cell(@label)},no verdict,,,,"] }
  claim if @found is some(found) and found.listings.is_empty() {
    result == ["{as_cell(@label)},clear,,,,"]
  }

  claim if @found is some(found) and not found.listings.is_empty() {
    result.size == found.listings.size
      and every i, listing in found.listings { result[i] == listing_row(@label, listing) }
  }

  some(found) = @found else return ["{as_cell(@label)},no verdict,,,,"]
  if found.listings.is_empty() { return ["{as_cell(@label)},clear,,,,"] }
  found.listings.map(listing => listing_row(@label, listing))
}

fn listing_row(label: Str, listing: Listing) -> Text {
  spec standing = listing.comparison.standing
  claim result.starts_with(
    if standing is :matches {
      "{as_cell(label)},match,{as_cell(listing.name)},"
    } else {
      "{as_cell(label)},nearby,{as_cell(listing.name)},"
    }
  )
  claim result.ends_with(match standing {
    :matches | :agrees => ",agrees"
    :differs => ",differs"
    :seen_once => ","
  })

  fit = listing.comparison
  (verdict, drift) = words_for(fit.standing)
  distance = in_arcseconds(F64(fit.squared_distance).sqrt())
  "{as_cell(label)},{verdict},{as_cell(listing.name)},{fit.near_count},{distance},{drift}"
}

// A label or a name has no comma or line break, so only a quotation mark calls for quoting. The
// csv library's writer would also quote one that begins with a byte-order mark.
fn as_cell(text: Str) -> Text {
  claim if not text.has('"') { result == text }

  if not text.has('"') { return text }
  doubled = text.replace(`"`, `""`)
  "\"{doubled}\""
}

table words_for(standing: Standing) -> (Str, Str) {
  :matches   => ("match", "agrees")
  :agrees    => ("nearby", "agrees")
  :differs   => ("nearby", "differs")
  :seen_once => ("nearby", "")
}

fn Answer.verdict(self) -> Verdict {
  some(found) = @found else return :no_verdict
  if found.listings.any(listing => listing.comparison.standing is :matches) { return :matched }
  if found.listings.is_empty() { :clear } else { :only_nearby }
}

fn outcome_of(answers: [Answer]) -> Outcome {
  claim result is :no_verdict | :unmatched | :success
  claim (result is :no_verdict) == any answer in answers { answer.found is none }
  claim (result is :success) == every answer in answers {
    answer.found is some(found)
      and any listing in found.listings { listing.comparison.standing is :matches }
  }

  if answers.any(answer => answer.verdict() is :no_verdict) { return :no_verdict }
  if answers.all(answer => answer.verdict() is :matched) { :success } else { :unmatched }
}

fn summary(answers: [Answer]) -> Text {
  decoded = answers.sum(answer => answer.found?.tracks_decoded else 0)
  "Screened {answers.size.with_noun("smudge", "smudges")}: {tally(answers, :matched)} matched, "
    + "{tally(answers, :only_nearby)} only nearby, {tally(answers, :clear)} clear, "
    + "{tally(answers, :no_verdict)} without a verdict. "
    + "Decoded {decoded.with_noun("track", "tracks")}."
}

fn tally(answers: [Answer], verdict: Verdict) -> Text {
  answers.count(answer => answer.verdict() == verdict).with_commas()
}
