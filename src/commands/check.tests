import server/scenarios { CommandResult, run_command, write_file }
import /src/main {
  at_noon, counted, four_nights, is_refused, with_each_byte_damaged, with_exact_index, with_index,
  with_tool,
}

// Bend follows a parabola, and is at (18000, 0) at noon on the 2nd. That day's turn is 8000.
fn with_bend(scene: fn()) {
  with_exact_index("{four_nights}\nBend,0 9000,12000 1000,24000 1000,36000 9000\n", scene)
}

test "check lists what was nearby, with the agreeing drift first" with scenarios {
  with_index(() => {
    expect run_command("{at_noon} --place 360 0 --drift -10 0") == CommandResult {
      stdout: """
        3 known objects nearby, 1 with that drift.
        object    distance      x      y   dx/h     dy/h  drift
        Backward     100.0  360.0  100.0  -10.0      0.0  agrees
        Fast           0.0  360.0    0.0    0.0  10000.0  differs
        Slow           0.0  360.0    0.0   10.0      0.0  differs
        Decoded 3 of 4 tracks.

        """,
    }
  })
}

test "check lists by drift, then by distance, and then by name" with scenarios {
  with_exact_index(counted, () => {
    expect run_command("{at_noon} --place 360 0 --drift 10 0") == CommandResult {
      stdout: """
        4 known objects nearby, 3 with that drift.
        object  distance      x       y   dx/h  dy/h  drift
        Pallas      50.0  390.0    40.0   10.0   0.0  agrees
        Ceres      100.0  360.0  -100.0   10.0   0.0  agrees
        Vesta      100.0  360.0   100.0   10.0   0.0  agrees
        Juno         0.0  360.0     0.0  -10.0   0.0  differs
        Decoded 4 of 4 tracks.

        """,
    }
  })
}

test "the drift's error is by the hour, and a wrong drift clears nothing" with scenarios {
  with_index(() => {
    far = "{at_noon} --place 900000 36 --drift 0 -9"
    expect run_command("{far} --drift-error 10").stdout.contains("1 with that drift")
    result = run_command("{far} --drift-error 9")
    expect result.exit_code == 0 and result.stdout.starts_with("1 known object nearby, 0 with")
  })
}

test "the radius is widened by the tolerance, and an empty field exits with 1" with scenarios {
  with_index(() => {
    below = "{at_noon} --place 360 -50"
    expect run_command("{below} --radius 46").stdout.starts_with("2 known objects nearby.\n")
    result = run_command("{below} --radius 45.99")
    expect result.exit_code == 1 and result.stdout.starts_with("No known object")
  })
}

test "by default, the radius is 900 and the drift may be off by 5" with scenarios {
  with_tool(() => {
    expect run_command("build sky.csv -o index --tolerance 0").exit_code == 0
    expect run_command("{at_noon} --place 900900 36").exit_code == 0
    expect run_command("{at_noon} --place 900900.003 36").exit_code == 1
    expect run_command("{at_noon} --place 900000 36 --drift 5 1").stdout.contains("agrees")
    expect run_command("{at_noon} --place 900000 36 --drift 5.001 1").stdout.contains("differs")
  })
}

test "every object in a crowded field is printed, with its own drift" with scenarios {
  with_tool(() => {
    // Object n starts n arcseconds away, and only the odd ones move.
    numbers = List.filled_by(600, n => n)
    rows = numbers.map(n => "N{n},{n} 0,{n} {n % 2 * 2400}\n").join("")
    write_file("crowd.csv", "object,2027-01-01,2027-01-02\n{rows}")
    expect run_command("build crowd.csv -o index --tolerance 0").exit_code == 0

    result = run_command("check index --time 2027-01-01T00:00:00Z --place 0 0 --drift 0 100")
    var expected: List<Text> = [
      "600 known objects nearby, 300 with that drift.",
      "object distance x y dx/h dy/h drift",
    ]
    for n in 1..600 by 2 { expected.push("N{n} {n}.0 {n}.0 0.0 0.0 100.0 agrees") }
    for n in 0..600 by 2 { expected.push("N{n} {n}.0 {n}.0 0.0 0.0 0.0 differs") }
    expected.push("Decoded 600 of 600 tracks.")
    expect result.stdout.lines().map(line => line.words().list().join(" ")) == expected
  })
}

test "an object whose track bends is found between two nights" with scenarios {
  with_bend(() => {
    expect run_command("{at_noon} --place 18000 0") == CommandResult {
      stdout: """
        1 known object nearby.
        object  distance        x       y   dx/h  dy/h
        Bend      1000.0  18000.0  1000.0  500.0   0.0
        Decoded 1 of 1 track.

        """,
    }
  })
}

test "a quarter of the turn widens the search, and all of it the drift" with scenarios {
  with_bend(() => {
    expect run_command("{at_noon} --place 18000 -1900 --drift 500 338") == CommandResult {
      stdout: """
        1 known object nearby, 1 with that drift.
        object  distance        x       y   dx/h  dy/h  drift
        Bend      2900.0  18000.0  1000.0  500.0   0.0  agrees
        Decoded 1 of 1 track.

        """,
    }
  })
}

test "a turn widens the search no further, and not at midnight" with scenarios {
  with_bend(() => {
    nothing = CommandResult {
      exit_code: 1,
      stdout: "No known object was within the radius.\nDecoded 1 of 1 track.\n",
    }

    expect run_command("{at_noon} --place 18000 -1900.1") == nothing
    expect run_command("check index --time 2027-01-02T00:00:00Z --place 12000 99") == nothing
    expect run_command("check index --time 2027-01-02T02:00:00+02:00 --place 12000 99") == nothing
    expect run_command("check index --time 2027-01-04T00:00:00Z --place 36000 8099") == nothing
  })
}

test "a turn counts even if the object is still for all of its snapshot's days" with scenarios {
  with_tool(() => {
    write_file("bolt.csv", "{four_nights}\nBolt,0 0,0 0,0 0,24000 32000\n")
    expect run_command("build bolt.csv -o index --tolerance 0 --snapshot-every 1").exit_code == 0
    expect run_command("{at_noon} --place 0 10900 --drift 0 1672") == CommandResult {
      stdout: """
        1 known object nearby, 0 with that drift.
        object  distance    x    y  dx/h  dy/h  drift
        Bolt     10900.0  0.0  0.0   0.0   0.0  differs
        Decoded 1 of 1 track.

        """,
    }
  })
}

test "only a time inside the catalog gets a verdict" with scenarios {
  with_index(() => {
    for inside in ["2027-01-01T00:00:00Z", "2027-01-03T00:00:00Z", "2027-01-03T02:00:00+02:00"] {
      expect run_command("check index --place 0 0 --time {inside}").exit_code == 0
    }

    for outside in [
      "0000-01-01T00:00:00Z", "2026-12-31T23:59:59.999Z", "2027-01-03T00:00:00.001Z",
    ] {
      result = run_command("check index --place 0 0 --time {outside}")
      expect result.exit_code == 3 and result.stdout.starts_with("No verdict")
      expect result.stdout.lines().size == 1
    }
  })
}

test "the leap second before a catalog begins gets no verdict" with scenarios {
  with_index(() => {
    expect run_command("check index --place 0 0 --time 2026-12-31T23:59:60.5Z") == CommandResult {
      exit_code: 3,
      stdout: "No verdict: 2026-12-31T23:59:59.999Z is outside the catalog, which runs from "
        + "2027-01-01T00:00:00.000Z to 2027-01-03T00:00:00.000Z.\n",
    }
  })
}

test "a time that rounds to the last midnight gets a verdict, and no widening" with scenarios {
  with_bend(() => {
    for (time, exit_code) in [
      ("2027-01-03.99999999", 0),
      ("2027-01-03.999999999", 1),
      ("JD2461409.5", 1),
      ("MJD61409.000000001", 1),
      ("MJD61409.00000001", 3),
    ] {
      expect run_command("check index --time {time} --place 36000 8099").exit_code == exit_code
    }
  })
}

test "a date alone gets no verdict" with scenarios {
  with_bend(() => {
    write_file("a.csv", "object,2027-01-01,2027-01-02,2027-01-03\nA,0 0,2400 0,4800 0\n")
    expect run_command("build a.csv -o a").exit_code == 0
    expect run_command("check a --time 2027-01-01T21:00:00Z --place 2100 0").exit_code == 0
    for command in [
      "check a --time 2027-01-01 --place 2100 0",
      "check a --time 2026-01-01 --place 2100 0",
      "check index --time 2027-01-02 --place 18000 0",
    ] {
      result = run_command(command)
      expect is_refused(result, "time of day") and result.stderr.contains("2027-03-04T21:30:00Z")
    }
  })
}

test "check refuses what it would have to round or guess" with scenarios {
  with_index(() => {
    expect is_refused(run_command("{at_noon} --place 0 1296001"), "--place")
    expect is_refused(run_command("{at_noon} --place 0 0 --radius -1"), "--radius")
    expect is_refused(run_command("{at_noon} --place 0 0 --drift 108001 0"), "--drift")
    for bad in [
      "2027-02-30T00:00:00Z",
      "2027-01-02T12:00:00",
      "2027-01-03T00:00:00.0001Z",
      "2027-01-03T00:00:00.0000000001Z",
    ] {
      expect is_refused(run_command("check index --place 0 0 --time {bad}"), "--time")
    }

    exact = "2027-01-02T00:00:00.0010000000+01:00"
    expect run_command("check index --place 0 0 --time {exact}").exit_code == 0
  })
}

test "a damaged index gets no verdict" with scenarios {
  with_index(() => {
    whole_chart = "--time 2027-01-02T00:00:00Z --place 0 0 --radius 3888000"
    expect is_refused(run_command("check sky.csv {whole_chart}"), "isn't an index")
    write_file("text", "COMETIX2 begins as an index does, but the rest is only text.\n")
    expect is_refused(run_command("check text {whole_chart}"), "damaged")
    with_each_byte_damaged(() => {
      expect is_refused(run_command("check damaged {whole_chart}"), "index")
    })
  })
}
