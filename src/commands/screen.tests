import csv
import random { Rng }
import server/scenarios { CommandResult, run_command, write_file }
import /src/main {
  four_nights, is_refused, night, with_each_byte_damaged, with_exact_index, with_tool,
}

const night_sky = """
  object,2027-01-01,2027-01-02,2027-01-03,2027-01-04
  Vesta,840 -120,840 360,840 840,840 1320
  Ceres,0 0,960 0,1920 0,2880 0
  Bolt,50000 0,50000 0,50000 0,51440 1920
  Twin,-20000 0,-20000 0,-20000 0,-20000 0
  Twin,-20000 100,-20000 100,-20000 100,-20000 100

  """

fn with_night(scene: fn()) {
  with_exact_index(night_sky, () => {
    write_file("night.csv", night)
    scene()
  })
}

test "screen gives each smudge its rows, in order of first appearance" with scenarios {
  with_night(() => {
    expect run_command("screen index night.csv") == CommandResult {
      exit_code: 1,
      stdout: """
        smudge,verdict,object,near,distance,drift
        B,clear,,,,
        A,match,Ceres,2,5.0,agrees
        A,nearby,Vesta,2,321.5,differs
        Lone,nearby,Twin,1,30.0,
        Lone,nearby,Twin,1,70.0,

        """,
      stderr: "Screened 3 smudges: 1 matched, 1 only nearby, 1 clear, 0 without a verdict. "
        + "Decoded 4 tracks.\n",
    }
  })
}

test "at the very edge of the defaults, a smudge matches and a drift agrees" with scenarios {
  input = """
    smudge,time,x,y
    Edge,2027-01-03T20:00:00Z,2720,51
    Edge,2027-01-03T22:00:00+01:00,2760,60
    Overnight,2027-01-01T22:00:00Z,50000,0
    Overnight,2027-01-02T01:00:00Z,50000,119

    """

  with_night(() => {
    result = run_command("screen index -", input: input)
    expect result.exit_code == 1
    expect result.stdout == """
      smudge,verdict,object,near,distance,drift
      Edge,match,Ceres,2,60.0,agrees
      Overnight,nearby,Bolt,2,119.0,agrees

      """

    expect run_command("screen index - --match-radius 119", input: input).exit_code == 0
  })
}

test "just past the defaults, at any of its sightings, a smudge has no match" with scenarios {
  input = """
    smudge,time,x,y
    Wide,2027-01-03T20:00:00Z,2720,60
    Wide,2027-01-03T21:00:00Z,2760,60.1
    Overnight,2027-01-01T22:00:00Z,50000,0
    Overnight,2027-01-02T01:00:00Z,50000,119.1
    Creep,2027-01-03T21:00:00Z,2760,8
    Creep,2027-01-03T20:00:00Z,2720,0
    Creep,2027-01-03T22:00:00Z,2800,16
    Kink,2027-01-03T20:00:00Z,2720,0
    Kink,2027-01-03T21:00:00Z,2760,9.1
    Kink,2027-01-03T22:00:00Z,2800,0
    Late,2027-01-03T20:00:00Z,2720,-1000
    Late,2027-01-03T21:00:00Z,2760,-900

    """

  with_night(() => {
    result = run_command("screen index -", input: input)
    expect result.exit_code == 1
    expect result.stdout == """
      smudge,verdict,object,near,distance,drift
      Wide,nearby,Ceres,2,60.1,agrees
      Overnight,nearby,Bolt,2,119.1,differs
      Creep,nearby,Ceres,3,16.0,differs
      Kink,nearby,Ceres,3,9.1,differs
      Late,nearby,Ceres,1,1000.0,differs

      """
  })
}

test "a sharp turn lists a far object, but doesn't make it a match" with scenarios {
  bolt = "object,2027-01-01,2027-01-02,2027-01-03\nBolt,0 0,0 0,24000 32000\n"
  input = """
    smudge,time,x,y
    Edge,2027-01-01T21:00:00Z,0,0
    Edge,2027-01-01T22:00:00Z,36,48
    Over,2027-01-01T21:00:00Z,0,0
    Over,2027-01-01T22:00:00Z,0,60.1
    Far,2027-01-01T21:00:00Z,0,7000
    Far,2027-01-01T22:00:00Z,0,6900

    """

  with_exact_index(bolt, () => {
    for (options, over) in [("", "nearby"), (" --match-radius 8000", "match")] {
      result = run_command("screen index -{options}", input: input)
      expect result.stdout == """
        smudge,verdict,object,near,distance,drift
        Edge,match,Bolt,2,60.0,agrees
        Over,{over},Bolt,2,60.1,agrees
        Far,nearby,Bolt,2,7000.0,agrees

        """
      expect result.exit_code == 1
    }
  })
}

test "screen takes both radii and both errors" with scenarios {
  input = """
    smudge,time,x,y
    P,2027-01-01T20:00:00Z,-20000,39
    P,2027-01-01T22:00:00Z,-20000,60
    Q,2027-01-01T20:00:00Z,-20000,0
    Q,2027-01-01T22:00:00Z,-20000,22
    R,2027-01-01T20:00:00Z,-20000,0
    R,2027-01-01T22:00:00Z,-20000,22.1

    """

  with_night(() => {
    options = "--radius 40 --match-radius 500 --place-error 10 --drift-error 1"
    result = run_command("screen index - {options}", input: input)
    expect result.exit_code == 1
    expect result.stdout == """
      smudge,verdict,object,near,distance,drift
      P,nearby,Twin,1,60.0,agrees
      P,nearby,Twin,1,61.0,agrees
      Q,match,Twin,2,22.0,agrees
      R,nearby,Twin,2,22.1,differs

      """
  })
}

test "a smudge that leaves the catalog gets no verdict, and the rest do" with scenarios {
  input = """
    smudge,time,x,y
    C,2027-01-03T23:00:00Z,2840,0
    C,2027-01-04T00:00:00.001Z,2880,0
    D,2027-01-03T23:00:00Z,2840,0
    D,2027-01-04T00:00:00Z,2880,0
    E,2027-01-01T00:00:00Z,9000,9000

    """

  with_night(() => {
    result = run_command("screen index -", input: input)
    expect result.exit_code == 3
    expect result.stdout == """
      smudge,verdict,object,near,distance,drift
      C,no verdict,,,,
      D,match,Ceres,2,0.0,agrees
      E,clear,,,,

      """
  })
}

test "screen quotes a label or a name that has a quotation mark" with scenarios {
  odd = "object,2027-01-01,2027-01-02,2027-01-03\n\"Odd,-90000 0,-90000 0,-90000 0\n"
  input = """
    smudge,time,x,y
    "fuzzy,2027-01-04T21:00:00Z,0,0
    New,2027-01-01T21:00:00Z,90000,90000
    "B",2027-01-01T21:00:00Z,90000,0
    12" scope,2027-01-01T21:00:00Z,-90000,5

    """

  with_exact_index(odd, () => {
    result = run_command("screen index -", input: input)
    expect result.exit_code == 3
    expect result.stdout.lines() == [
      `smudge,verdict,object,near,distance,drift`,
      `"""fuzzy",no verdict,,,,`,
      `New,clear,,,,`,
      `"""B""",clear,,,,`,
      `"12"" scope",nearby,"""Odd",1,5.0,`,
    ]
  })
}

fn any_name(edit rng: Rng) -> Text {
  pieces = ["\"", "\"", "!", "A", " ", "'", "\\", ";", "=", "\u{2033}", "\u{feff}"]
  loop {
    name = List.filled_by(rng.between(1, 4), _ => pieces[rng.below(pieces.size)]).join("")
    if not name.is_blank() { return name }
  }
}

test "a CSV reader gets back every row, label and name, in order" (seed: u32) with scenarios {
  var rng = random.new(seed), input = "smudge,time,x,y\n"
  var expected: List<List<Text>> = [["smudge", "verdict", "object", "near", "distance", "drift"]]
  names = List.filled_by(3, _ => any_name(edit rng))
  for label in Set.of(List.filled_by(5, _ => any_name(edit rng))) {
    match rng.below(3) {
      0 => {
        input.add("{label},2026-01-01.0,0,0\n")
        expected.push([label, "no verdict", "", "", "", ""])
      }
      1 => {
        input.add("{label},2027-01-01.0,9000,0\n")
        expected.push([label, "clear", "", "", "", ""])
      }
      else => {
        input.add("{label},2027-01-01.0,0,0\n")
        for name in names.sorted() { expected.push([label, "nearby", name, "1", "0.0", ""]) }
      }
    }
  }

  with_tool(() => {
    rows = names.map(name => "{name},0 0,0 0,0 0,0 0\n").join("")
    expect run_command("build - -o index", input: "{four_nights}\n{rows}").exit_code == 0
    printed = run_command("screen index -", input: input).stdout
    expect csv.rows(printed, ',') == expected

    // Nothing else is quoted.
    for row, line in printed.lines() {
      for column, cell in expected[row] {
        expect cell.has('"') or line.split(',').get(column) == cell
      }
    }
  })
}

test "screen refuses a faulty file or option, and prints no rows" with scenarios {
  start = "smudge,time,x,y\nA,2027-01-01T21:00:00Z,843,4\n"
  repeated = "{start}B,2027-01-01T21:00:00Z,9000,9000\nA,2027-01-01T22:00:00+01:00,880,1\n"
  cut = "{start}A,2027-01-01T22:00:00Z,880,1"
  with_night(() => {
    expect run_command("screen index -", input: repeated) == CommandResult {
      exit_code: 2,
      stderr: "comet: line 4 of the sightings: "
        + "this smudge already has a sighting at the same moment\n",
    }

    expect is_refused(run_command("screen index -", input: cut), "line 3")
    expect is_refused(run_command("screen index -", input: "{start}A,2027-01-02,0,0\n"), "of day")
    expect is_refused(run_command("screen index missing"), "no such file")
    expect is_refused(run_command("screen night.csv index"), "isn't an index")
    for option in ["--radius", "--match-radius", "--place-error", "--drift-error"] {
      expect run_command("screen index night.csv {option} 3888000").exit_code == 1
      for bad in ["-1", "3888000.001"] {
        expect is_refused(run_command("screen index night.csv {option} {bad}"), option)
      }
    }
  })
}

test "screen prints no rows, however late it meets damage" with scenarios {
  with_night(() => {
    // Between them, these smudges need every record. Only the last needs Bolt's track.
    write_file("night.csv", "{night}Last,2027-01-01T21:00:00Z,50000,0\n")
    with_each_byte_damaged(() => {
      expect is_refused(run_command("screen damaged night.csv"), "index")
    })
  })
}

fn screened_rows(lines: [Text]) -> List<Text> {
  result = run_command("screen index -", input: "smudge,time,x,y\n{lines.join("")}")
  result.stdout.lines()[1..].map(row => "{row}")
}

test "a smudge has the same rows alone as among others, in any order" (seed: u32) with scenarios {
  var rng = random.new(seed), lines = List<Text>()
  labels = ["A", "B", "C"]
  for label in labels {
    for minute in 0..rng.between(1, 3) {
      hour = rng.below(75)  // The last three are outside the catalog.
      time = "2027-01-0{1 + hour / 24}T{(hour % 24).zero_pad(2)}:0{minute}:30Z"
      lines.push("{label},{time},{40 * hour},{rng.below(1 << rng.below(13))}\n")
    }
  }

  var shuffled = copy lines
  rng.shuffle(edit shuffled)
  with_night(() => {
    together = screened_rows(shuffled)
    for label in labels {
      alone = screened_rows(lines.filter(line => line.starts_with(label)))
      expect not alone.is_empty() and together.filter(row => row.starts_with(label)) == alone
    }
  })
}
