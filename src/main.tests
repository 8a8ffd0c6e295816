// These tests run the real main on a simulated machine.
import codec
import csv
import random { Rng }
import server/scenarios { CommandResult, read_file_bytes, run_command, write_file }

// At noon on the 2nd, Slow and Fast are both at (360, 0), and Backward is 100 above them.
pub const sample = """
  object,2027-01-01,2027-01-02,2027-01-03
  Slow,0 0,240 0,480 0
  Backward,720 100,480 100,240 100
  Fast,360 -360000,360 -120000,360 120000
  Far,900000 0,900000 24,900000 48

  """

pub const four_nights = "object,2027-01-01,2027-01-02,2027-01-03,2027-01-04"

pub const night = """
  smudge,time,x,y
  B,2027-01-01T21:00:00Z,9000,9000
  A,2027-01-01T22:00:00Z,880,1

  Lone,2027-01-02T00:00:00Z,-20000,30
  A,2027-01-01T21:00:00Z,843,4
  B,2027-01-01T22:00:00Z,9050,9000

  """

pub const at_noon = "check index --time 2027-01-02T12:00:00Z"

pub fn with_tool(scene: fn()) {
  scenarios.run(main, autostart: false, files: [("sky.csv", sample)], scene)
}

pub fn with_index(scene: fn()) {
  with_tool(() => {
    expect run_command("build sky.csv -o index --tolerance 4").exit_code == 0
    scene()
  })
}

pub fn is_refused(result: CommandResult, reason: Str) -> Bool {
  result.exit_code == 2 and result.stdout.is_empty() and result.stderr.contains(reason)
}

pub fn index_bytes() -> List<u8> {
  read_file_bytes("index") else panic("the scene has built it")
}

// Runs the scene once for each byte of the index, with a bit of that byte flipped in "damaged".
pub fn with_each_byte_damaged(scene: fn()) {
  sound = index_bytes()
  for at in 0..sound.size {
    var bytes = copy sound
    bytes[at] ^= 1
    write_file("damaged", bytes)
    scene()
  }
}

// A sound index in the first format, whose snapshots have no widenings.
const outdated_index = """
  434f4d4554495831ff000000000000000900000000000000b93623ff9000000000000000ca2b96fc9c00000000000000
  cc3a7788b700000000000000a18c1f79d10000000000000084049cf0d6000000000000001aa2da87d900000000000000
  944845e5ef0000000000000097b7b3edf400000000000000ecdef45af700000000000000592db619ff00000000000000
  0000032405022800536c6f77000001a01fcf0f01c03e0001c03e0001c03e0001c03e0046617374f02ee0a801e0a801df
  a801dfa80180ade2048101810181018101fe9ff2f9068b8e04807de0a801e0a801dfa801dfa80180d1ca0849494747fe
  9ff2f90681a201000aa01f03020205
  """

test "an outdated index is refused, and can be built again" with scenarios {
  with_tool(() => {
    write_file("index", codec.from_hex(outdated_index.replace("\n", "")) else panic("it's hex"))
    advice = "earlier version of comet, so build it again"
    expect is_refused(run_command("{at_noon} --place 0 0"), advice)
    expect is_refused(run_command("screen index -", input: night), advice)
    expect is_refused(run_command("verify index sky.csv"), advice)
    expect run_command("build sky.csv -o index").exit_code == 0
    expect run_command("{at_noon} --place 0 0").exit_code == 0
  })
}

const night_sky = """
  object,2027-01-01,2027-01-02,2027-01-03,2027-01-04
  Vesta,840 -120,840 360,840 840,840 1320
  Ceres,0 0,960 0,1920 0,2880 0
  Bolt,50000 0,50000 0,50000 0,51440 1920
  Twin,-20000 0,-20000 0,-20000 0,-20000 0
  Twin,-20000 100,-20000 100,-20000 100,-20000 100

  """

fn with_night(scene: fn()) {
  with_tool(() => {
    write_file("night.csv", night)
    expect run_command("build - -o index --tolerance 0", input: night_sky).exit_code == 0
    scene()
  })
}

test "screen gives each smudge its rows, in order of first appearance" with scenarios {
  with_night(() => {
    expect run_command("screen index night.csv") == CommandResult {
      exit_code: 1,
      stdout: """
        smudge,verdict,object,near,distance,drift
        B,clear,,,,
        A,match,Ceres,2,5.0,agrees
        A,nearby,Vesta,2,321.5,differs
        Lone,nearby,Twin,1,30.0,
        Lone,nearby,Twin,1,70.0,

        """,
      stderr: "Screened 3 smudges: 1 matched, 1 only nearby, 1 clear, 0 without a verdict. "
        + "Decoded 4 tracks.\n",
    }
  })
}

test "at the very edge of the defaults, a smudge matches and a drift agrees" with scenarios {
  input = """
    smudge,time,x,y
    Edge,2027-01-03T20:00:00Z,2720,51
    Edge,2027-01-03T22:00:00+01:00,2760,60
    Overnight,2027-01-01T22:00:00Z,50000,0
    Overnight,2027-01-02T01:00:00Z,50000,119

    """

  with_night(() => {
    result = run_command("screen index -", input: input)
    expect result.exit_code == 1
    expect result.stdout == """
      smudge,verdict,object,near,distance,drift
      Edge,match,Ceres,2,60.0,agrees
      Overnight,nearby,Bolt,2,119.0,agrees

      """

    expect run_command("screen index - --match-radius 119", input: input).exit_code == 0
  })
}

test "just past the defaults, at any of its sightings, a smudge has no match" with scenarios {
  input = """
    smudge,time,x,y
    Wide,2027-01-03T20:00:00Z,2720,60
    Wide,2027-01-03T21:00:00Z,2760,60.1
    Overnight,2027-01-01T22:00:00Z,50000,0
    Overnight,2027-01-02T01:00:00Z,50000,119.1
    Creep,2027-01-03T21:00:00Z,2760,8
    Creep,2027-01-03T20:00:00Z,2720,0
    Creep,2027-01-03T22:00:00Z,2800,16
    Kink,2027-01-03T20:00:00Z,2720,0
    Kink,2027-01-03T21:00:00Z,2760,9.1
    Kink,2027-01-03T22:00:00Z,2800,0
    Late,2027-01-03T20:00:00Z,2720,-1000
    Late,2027-01-03T21:00:00Z,2760,-900

    """

  with_night(() => {
    result = run_command("screen index -", input: input)
    expect result.exit_code == 1
    expect result.stdout == """
      smudge,verdict,object,near,distance,drift
      Wide,nearby,Ceres,2,60.1,agrees
      Overnight,nearby,Bolt,2,119.1,differs
      Creep,nearby,Ceres,3,16.0,differs
      Kink,nearby,Ceres,3,9.1,differs
      Late,nearby,Ceres,1,1000.0,differs

      """
  })
}

test "a sharp turn lists a far object, but doesn't make it a match" with scenarios {
  bolt = "object,2027-01-01,2027-01-02,2027-01-03\nBolt,0 0,0 0,24000 32000\n"
  input = """
    smudge,time,x,y
    Edge,2027-01-01T21:00:00Z,0,0
    Edge,2027-01-01T22:00:00Z,36,48
    Over,2027-01-01T21:00:00Z,0,0
    Over,2027-01-01T22:00:00Z,0,60.1
    Far,2027-01-01T21:00:00Z,0,7000
    Far,2027-01-01T22:00:00Z,0,6900

    """

  with_tool(() => {
    expect run_command("build - -o index --tolerance 0", input: bolt).exit_code == 0
    for (options, over) in [("", "nearby"), (" --match-radius 8000", "match")] {
      result = run_command("screen index -{options}", input: input)
      expect result.stdout == """
        smudge,verdict,object,near,distance,drift
        Edge,match,Bolt,2,60.0,agrees
        Over,{over},Bolt,2,60.1,agrees
        Far,nearby,Bolt,2,7000.0,agrees

        """
      expect result.exit_code == 1
    }
  })
}

test "screen takes both radii and both errors" with scenarios {
  input = """
    smudge,time,x,y
    P,2027-01-01T20:00:00Z,-20000,39
    P,2027-01-01T22:00:00Z,-20000,60
    Q,2027-01-01T20:00:00Z,-20000,0
    Q,2027-01-01T22:00:00Z,-20000,22
    R,2027-01-01T20:00:00Z,-20000,0
    R,2027-01-01T22:00:00Z,-20000,22.1

    """

  with_night(() => {
    options = "--radius 40 --match-radius 500 --place-error 10 --drift-error 1"
    result = run_command("screen index - {options}", input: input)
    expect result.exit_code == 1
    expect result.stdout == """
      smudge,verdict,object,near,distance,drift
      P,nearby,Twin,1,60.0,agrees
      P,nearby,Twin,1,61.0,agrees
      Q,match,Twin,2,22.0,agrees
      R,nearby,Twin,2,22.1,differs

      """
  })
}

test "a smudge that leaves the catalog gets no verdict, and the rest do" with scenarios {
  input = """
    smudge,time,x,y
    C,2027-01-03T23:00:00Z,2840,0
    C,2027-01-04T00:00:00.001Z,2880,0
    D,2027-01-03T23:00:00Z,2840,0
    D,2027-01-04T00:00:00Z,2880,0
    E,2027-01-01T00:00:00Z,9000,9000

    """

  with_night(() => {
    result = run_command("screen index -", input: input)
    expect result.exit_code == 3
    expect result.stdout == """
      smudge,verdict,object,near,distance,drift
      C,no verdict,,,,
      D,match,Ceres,2,0.0,agrees
      E,clear,,,,

      """
  })
}

test "screen quotes a label or a name that has a quotation mark" with scenarios {
  odd = "object,2027-01-01,2027-01-02,2027-01-03\n\"Odd,-90000 0,-90000 0,-90000 0\n"
  input = """
    smudge,time,x,y
    "fuzzy,2027-01-04T21:00:00Z,0,0
    New,2027-01-01T21:00:00Z,90000,90000
    "B",2027-01-01T21:00:00Z,90000,0
    12" scope,2027-01-01T21:00:00Z,-90000,5

    """

  with_tool(() => {
    expect run_command("build - -o index --tolerance 0", input: odd).exit_code == 0
    result = run_command("screen index -", input: input)
    expect result.exit_code == 3
    expect result.stdout.lines() == [
      `smudge,verdict,object,near,distance,drift`,
      `"""fuzzy",no verdict,,,,`,
      `New,clear,,,,`,
      `"""B""",clear,,,,`,
      `"12"" scope",nearby,"""Odd",1,5.0,`,
    ]
  })
}

fn any_name(edit rng: Rng) -> Text {
  pieces = ["\"", "\"", "!", "A", " ", "'", "\\", ";", "=", "\u{2033}", "\u{feff}"]
  loop {
    name = List.filled_by(rng.between(1, 4), _ => pieces[rng.below(pieces.size)]).join("")
    if not name.is_blank() { return name }
  }
}

test "a CSV reader gets back every row, label and name, in order" (seed: u32) with scenarios {
  var rng = random.new(seed), input = "smudge,time,x,y\n"
  var expected: List<List<Text>> = [["smudge", "verdict", "object", "near", "distance", "drift"]]
  names = List.filled_by(3, _ => any_name(edit rng))
  for label in Set.of(List.filled_by(5, _ => any_name(edit rng))) {
    match rng.below(3) {
      0 => {
        input.add("{label},2026-01-01.0,0,0\n")
        expected.push([label, "no verdict", "", "", "", ""])
      }
      1 => {
        input.add("{label},2027-01-01.0,9000,0\n")
        expected.push([label, "clear", "", "", "", ""])
      }
      else => {
        input.add("{label},2027-01-01.0,0,0\n")
        for name in names.sorted() { expected.push([label, "nearby", name, "1", "0.0", ""]) }
      }
    }
  }

  with_tool(() => {
    rows = names.map(name => "{name},0 0,0 0,0 0,0 0\n").join("")
    expect run_command("build - -o index", input: "{four_nights}\n{rows}").exit_code == 0
    printed = run_command("screen index -", input: input).stdout
    expect csv.rows(printed, ',') == expected

    // Nothing else is quoted.
    for row, line in printed.lines() {
      for column, cell in expected[row] {
        expect cell.has('"') or line.split(',').get(column) == cell
      }
    }
  })
}

test "screen refuses a faulty file or option, and prints no rows" with scenarios {
  start = "smudge,time,x,y\nA,2027-01-01T21:00:00Z,843,4\n"
  repeated = "{start}B,2027-01-01T21:00:00Z,9000,9000\nA,2027-01-01T22:00:00+01:00,880,1\n"
  cut = "{start}A,2027-01-01T22:00:00Z,880,1"
  with_night(() => {
    expect run_command("screen index -", input: repeated) == CommandResult {
      exit_code: 2,
      stderr: "comet: line 4 of the sightings: "
        + "this smudge already has a sighting at the same moment\n",
    }

    expect is_refused(run_command("screen index -", input: cut), "line 3")
    expect is_refused(run_command("screen index -", input: "{start}A,2027-01-02,0,0\n"), "of day")
    expect is_refused(run_command("screen index missing"), "no such file")
    expect is_refused(run_command("screen night.csv index"), "isn't an index")
    for option in ["--radius", "--match-radius", "--place-error", "--drift-error"] {
      expect run_command("screen index night.csv {option} 3888000").exit_code == 1
      for bad in ["-1", "3888000.001"] {
        expect is_refused(run_command("screen index night.csv {option} {bad}"), option)
      }
    }
  })
}

test "screen prints no rows, however late it meets damage" with scenarios {
  with_night(() => {
    // Between them, these smudges need every record. Only the last needs Bolt's track.
    write_file("night.csv", "{night}Last,2027-01-01T21:00:00Z,50000,0\n")
    with_each_byte_damaged(() => {
      expect is_refused(run_command("screen damaged night.csv"), "index")
    })
  })
}

test "a smudge has the same rows alone as among others, in any order" (seed: u32) with scenarios {
  var rng = random.new(seed), lines = List<Text>()
  labels = ["A", "B", "C"]
  for label in labels {
    for minute in 0..rng.between(1, 3) {
      hour = rng.below(75)  // The last three are outside the catalog.
      time = "2027-01-0{1 + hour / 24}T{(hour % 24).zero_pad(2)}:0{minute}:30Z"
      lines.push("{label},{time},{40 * hour},{rng.below(1 << rng.below(13))}\n")
    }
  }

  var shuffled = copy lines
  rng.shuffle(edit shuffled)
  with_night(() => {
    together = screened_rows(shuffled)
    for label in labels {
      alone = screened_rows(lines.filter(line => line.starts_with(label)))
      expect not alone.is_empty() and together.filter(row => row.starts_with(label)) == alone
    }
  })
}

fn screened_rows(lines: [Text]) -> List<Text> {
  result = run_command("screen index -", input: "smudge,time,x,y\n{lines.join("")}")
  result.stdout.lines()[1..].map(row => "{row}")
}

// Dash moves an arcsecond a second, so its position shows the time that was read.
fn with_dash(scene: fn()) {
  input = """
    object,2027-01-01,2027-01-02,2027-01-03
    Ceres,0 0,960 0,1920 0
    Dash,0 50000,86400 50000,172800 50000

    """

  with_tool(() => {
    expect run_command("build - -o index --tolerance 0", input: input).exit_code == 0
    scene()
  })
}

test "check takes a decimal day or a Julian date" with scenarios {
  with_dash(() => {
    expect run_command("check index --time 2027-01-01.89583 --place 77400 50030") == CommandResult {
      stdout: """
        1 known object nearby.
        object  distance        x        y    dx/h  dy/h
        Dash        30.0  77399.7  50000.0  3600.0   0.0
        Decoded 1 of 2 tracks.

        """,
    }

    result = run_command("check index --time JD2461407.75 --place 108000 50040 --drift 3600 0")
    expect result == CommandResult {
      stdout: """
        1 known object nearby, 1 with that drift.
        object  distance         x        y    dx/h  dy/h  drift
        Dash        40.0  108000.0  50000.0  3600.0   0.0  agrees
        Decoded 1 of 2 tracks.

        """,
    }
  })
}

test "a Julian date outside the catalog is printed as a timestamp" with scenarios {
  with_dash(() => {
    expect run_command("check index --time JD2461469.37500015625 --place 0 0") == CommandResult {
      exit_code: 3,
      stdout: "No verdict: 2027-03-04T21:00:00.014Z is outside the catalog, which runs from "
        + "2027-01-01T00:00:00.000Z to 2027-01-03T00:00:00.000Z.\n",
    }
  })
}

test "a file, and a smudge, may mix all four forms of time" with scenarios {
  input = """
    smudge,time,x,y
    A,2027-01-01.875,843,4
    B,MJD61407.0,86400,50012
    A,JD2461407.416667,880,1
    B,2027-01-02T00:30:00+01:00,84600,50011
    C,MJD61406.5,9000,9000
    D,2027-01-03.25,2160,0
    B,JD2461407.53125,89100,50010

    """

  with_dash(() => {
    result = run_command("screen index -", input: input)
    expect result.exit_code == 3
    expect result.stdout == """
      smudge,verdict,object,near,distance,drift
      A,match,Ceres,2,5.0,agrees
      B,match,Dash,3,12.0,agrees
      C,clear,,,,
      D,no verdict,,,,

      """
  })
}

test "two sightings that round to one millisecond are at the same moment" with scenarios {
  input = """
    smudge,time,x,y
    A,MJD61406.895833333,860,0
    B,2027-01-01T21:30:00Z,9000,9000
    A,2027-01-01T21:30:00Z,861,0

    """

  with_dash(() => {
    result = run_command("screen index -", input: input)
    expect is_refused(result, "line 4") and result.stderr.contains("same moment")
  })
}

fn shows_every_form(text: Str) -> Bool {
  examples = ["2027-03-04T21:", "2027-03-04.875", "JD2461469.375", "MJD61468.875"]
  examples.all(example => text.contains(example))
}

test "check's help, and the refusal of a bad time, show every form" with scenarios {
  with_dash(() => {
    help = run_command("check --help").stdout
    expect help.lines().any(line => line.contains("--time") and shows_every_form(line))

    for bad in ["2027-02-29.5", "JD61406.875", "JD2461407", "MJD61407"] {
      checked = run_command("check index --time {bad} --place 840 0")
      expect is_refused(checked, "--time") and shows_every_form(checked.stderr)

      input = "smudge,time,x,y\nA,2027-01-01.875000000000,840,0\nA,{bad},880,0\n"
      screened = run_command("screen index -", input: input)
      expect is_refused(screened, "line 3") and shows_every_form(screened.stderr)
    }
  })
}

test "a catalog's header and generate take only plain dates" with scenarios {
  start = each("2027-01-01.0", "JD2461406.5", "MJD61406.0")
  with_tool(() => {
    expect is_refused(run_command("generate --start {start}"), "--start")
    input = sample.replace("2027-01-01", start)
    expect is_refused(run_command("build - -o index", input: input), "expected a header")
  })
}
