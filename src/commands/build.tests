// The tests of what a build replaces are in destination.tests.
import random
import server/scenarios { CommandResult, read_file, read_file_bytes, run_command, write_file }
import /src/chart { Arcseconds }
import /src/main { counted, four_nights, is_refused, sample, with_index, with_tool }

test "build takes standard input, CR LF and empty lines" with scenarios {
  with_index(() => {
    result = run_command("build - -o piped --tolerance 4", input: sample.replace("\n", "\r\n\r\n"))
    expect result.stderr.starts_with("Indexed 4 objects from 2027-01-01 to 2027-01-03: 1 snapshot,")
    expect read_file_bytes("piped") == read_file_bytes("index")
  })
}

test "by default, the tolerance is 30 and a snapshot serves 16 days" with scenarios {
  with_tool(() => {
    for (nights, snapshots) in [(17, ": 1 snapshot,"), (18, ": 2 snapshots,")] {
      write_file("made.csv", run_command("generate --objects 1 --nights {nights}").stdout)
      expect run_command("build made.csv -o index").stderr.contains(snapshots)
      expect run_command("verify index made.csv").stdout.contains("within 30\"")
    }
  })
}

test "a refused build says why, and changes no file" with scenarios {
  with_index(() => {
    before = read_file_bytes("index")
    expect run_command("build - -o index", input: sample + "\nShort,0 0,1 1\n") == CommandResult {
      exit_code: 2,
      stderr: "comet: line 7 of the catalog: there's no position for 2027-01-03\n",
    }

    expect is_refused(run_command("build - -o index"), "expected a header")
    expect is_refused(run_command("build - -o index", input: sample.lines()[0]), "no objects")
    expect is_refused(run_command("build missing -o index"), "no such file")
    expect is_refused(run_command("build sky.csv -o index --tolerance -1"), "--tolerance")
    expect is_refused(run_command("build sky.csv -o index --snapshot-every 0"), "--snapshot-every")
    expect is_refused(run_command("build sky.csv -o ./sky.csv"), "would overwrite ./sky.csv")
    expect read_file_bytes("index") == before and read_file("sky.csv") == sample
  })
}

test "a catalog that ends inside its last number is refused" with scenarios {
  with_tool(() => {
    cut = "object,2027-01-01,2027-01-02\nFast,0 0,0 120"  // It was to end with 120000.
    expect is_refused(run_command("build - -o index", input: cut), "cut short")
  })
}

test "a generated catalog that ends between two rows is refused" with scenarios {
  with_tool(() => {
    whole = run_command("generate --objects 3 --nights 2").stdout
    cut = whole.lines()[..3].join("\n") + "\n"
    expect is_refused(run_command("build - -o index", input: cut), "3 objects, but it has 2")
  })
}

test "a catalog with fewer objects than its header says leaves the old index" with scenarios {
  with_tool(() => {
    write_file("four.csv", counted)
    built = run_command("build four.csv -o index --tolerance 0")
    expect built.exit_code == 0 and built.stdout.is_empty()
    expect built.stderr.contains("Indexed 4 objects")

    cut = counted.lines()[..4].join("\n") + "\n"
    expect is_refused(run_command("build - -o index", input: cut), "but it has 3")
    expect run_command("verify index four.csv")
      == CommandResult { stdout: "All 12 positions are within 0\" of their tracks.\n" }
  })
}

test "a catalog can't have more objects than its header says" with scenarios {
  with_tool(() => {
    extra = sample.replace("object,", "objects=3,")
    expect is_refused(run_command("build - -o index", input: extra), "3 objects, but it has 4")
  })
}

test "wherever a generated catalog is cut, it's refused, and the index stays" with scenarios {
  line_ending = each("\n", "\r\n")
  with_tool(() => {
    whole = run_command("generate --objects 3 --nights 2").stdout.replace("\n", line_ending)
    expect run_command("build - -o index", input: whole).exit_code == 0
    before = read_file_bytes("index")
    for size in 0..whole.size {
      expect is_refused(run_command("build - -o index", input: whole[..size]), "catalog")
      expect is_refused(run_command("verify index -", input: whole[..size]), "catalog")
    }

    expect read_file_bytes("index") == before
  })
}

test "build warns of a jump, and the object matches only its own sightings" with scenarios {
  wrapped = "object,2027-01-01,2027-01-02,2027-01-03\nW,1293000 0,1295400 0,1800 0\n"
  input = """
    smudge,time,x,y
    New,2027-01-01T21:00:00Z,1145200,199900
    New,2027-01-01T22:00:00Z,1145200,200000
    Own,2027-01-01T21:00:00Z,1295100,1
    Own,2027-01-01T22:00:00Z,1295200,0

    """

  with_tool(() => {
    built = run_command("build - -o index --tolerance 0", input: wrapped)
    expect built.exit_code == 0 and built.stdout.is_empty()
    expect built.stderr.lines()[1..].join("\n")
      == "Warning: x has a jump of over half the sky for 1 object, which spoils answers. "
        + "The first is W, from 2027-01-02 to 2027-01-03. "
        + "Use negative x for a track that crosses zero."

    result = run_command("screen index -", input: input)
    expect result.exit_code == 1
    expect result.stdout == """
      smudge,verdict,object,near,distance,drift
      New,nearby,W,2,250000.0,agrees
      Own,match,W,2,1.0,agrees

      """
  })
}

test "build warns once if any objects jump, with their count and the first" (seed: u32)
    with scenarios {
  var rng = random.new(seed), input = "{four_nights}\n", jumps = List<Text>()
  places = [0, 0, 0, 1, -1, 648_000_000, -648_000_000, 1_296_000_000]
  for _ in 0..rng.between(1, 4) {
    name = "N{rng.below(3)}"
    xs = List.filled_by(4, _ => places[rng.below(places.size)])
    cells = xs.map(x => "{Arcseconds.units(x)} {rng.between(-1296000, 1296000)}")
    input.add("{name},{cells.join(",")}\n")
    if [1, 2, 3].first_where(day => (xs[day] - xs[day - 1]).abs() > 648_000_000) is some(day) {
      jumps.push("{name}, from 2027-01-0{day} to 2027-01-0{day + 1}")
    }
  }

  // At the largest tolerance, a stored track needn't jump at all.
  tolerance = [0, 30, 3888000][rng.below(3)]
  with_tool(() => {
    result = run_command("build - -o index --tolerance {tolerance}", input: input)
    expect result.exit_code == 0
    warnings = result.stderr.lines()[1..]
    expect warnings.size == min(jumps.size, 1)
    for warning in warnings {
      expect warning.contains(" {jumps.size} object") and warning.contains(jumps[0])
    }
  })
}

test "a build that fails gives no warning of jumps" with scenarios {
  wrapped = "{sample}W,1294500 0,1295500 0,500 0\n"
  (input, out) = each(("{wrapped}Short,0 0\n", "index"), ("{wrapped}", "missing/index"))
  with_tool(() => {
    result = run_command("build - -o {out}", input: input)
    expect result.exit_code == 2 and not result.stderr.contains("jump")
  })
}
