// Scenarios run the real main on a simulated machine. This file has the fixtures that they share,
// and the tests of what several commands have in common. Each command's own are in commands/.
import codec
import server/scenarios { CommandResult, read_file_bytes, run_command, write_file }

// At noon on the 2nd, Slow and Fast are both at (360, 0), and Backward is 100 above them.
pub const sample = """
  object,2027-01-01,2027-01-02,2027-01-03
  Slow,0 0,240 0,480 0
  Backward,720 100,480 100,240 100
  Fast,360 -360000,360 -120000,360 120000
  Far,900000 0,900000 24,900000 48

  """

// It says how many objects it has. At noon on the 2nd, Ceres and Vesta are equally far from Juno.
pub const counted = """
  objects=4,2027-01-01,2027-01-02,2027-01-03
  Vesta,0 100,240 100,480 100
  Juno,720 0,480 0,240 0
  Ceres,0 -100,240 -100,480 -100
  Pallas,30 40,270 40,510 40

  """

pub const four_nights = "object,2027-01-01,2027-01-02,2027-01-03,2027-01-04"

pub const night = """
  smudge,time,x,y
  B,2027-01-01T21:00:00Z,9000,9000
  A,2027-01-01T22:00:00Z,880,1

  Lone,2027-01-02T00:00:00Z,-20000,30
  A,2027-01-01T21:00:00Z,843,4
  B,2027-01-01T22:00:00Z,9050,9000

  """

pub const at_noon = "check index --time 2027-01-02T12:00:00Z"

pub fn with_tool(scene: fn()) {
  scenarios.run(main, autostart: false, files: [("sky.csv", sample)], scene)
}

pub fn with_index(scene: fn()) {
  with_tool(() => {
    expect run_command("build sky.csv -o index --tolerance 4").exit_code == 0
    scene()
  })
}

// The stored tracks are the catalog's own, since there's no tolerance.
pub fn with_exact_index(input: Str, scene: fn()) {
  with_tool(() => {
    expect run_command("build - -o index --tolerance 0", input: input).exit_code == 0
    scene()
  })
}

pub fn is_refused(result: CommandResult, reason: Str) -> Bool {
  result.exit_code == 2 and result.stdout.is_empty() and result.stderr.contains(reason)
}

pub fn index_bytes() -> List<u8> {
  read_file_bytes("index") else panic("the scene has built it")
}

// Runs the scene once for each byte of the index, with a bit of that byte flipped in "damaged".
pub fn with_each_byte_damaged(scene: fn()) {
  sound = index_bytes()
  for at in 0..sound.size {
    var bytes = copy sound
    bytes[at] ^= 1
    write_file("damaged", bytes)
    scene()
  }
}

// A sound index in the first format, whose snapshots have no widenings.
const outdated_index = """
  434f4d4554495831ff000000000000000900000000000000b93623ff9000000000000000ca2b96fc9c00000000000000
  cc3a7788b700000000000000a18c1f79d10000000000000084049cf0d6000000000000001aa2da87d900000000000000
  944845e5ef0000000000000097b7b3edf400000000000000ecdef45af700000000000000592db619ff00000000000000
  0000032405022800536c6f77000001a01fcf0f01c03e0001c03e0001c03e0001c03e0046617374f02ee0a801e0a801df
  a801dfa80180ade2048101810181018101fe9ff2f9068b8e04807de0a801e0a801dfa801dfa80180d1ca0849494747fe
  9ff2f90681a201000aa01f03020205
  """

test "an outdated index is refused, and can be built again" with scenarios {
  with_tool(() => {
    write_file("index", codec.from_hex(outdated_index.replace("\n", "")) else panic("it's hex"))
    advice = "earlier version of comet, so build it again"
    expect is_refused(run_command("{at_noon} --place 0 0"), advice)
    expect is_refused(run_command("screen index -", input: night), advice)
    expect is_refused(run_command("verify index sky.csv"), advice)
    expect run_command("build sky.csv -o index").exit_code == 0
    expect run_command("{at_noon} --place 0 0").exit_code == 0
  })
}

// Dash moves an arcsecond a second, so its position shows the time that was read.
fn with_dash(scene: fn()) {
  input = """
    object,2027-01-01,2027-01-02,2027-01-03
    Ceres,0 0,960 0,1920 0
    Dash,0 50000,86400 50000,172800 50000

    """

  with_exact_index(input, scene)
}

test "check takes a decimal day or a Julian date" with scenarios {
  with_dash(() => {
    expect run_command("check index --time 2027-01-01.89583 --place 77400 50030") == CommandResult {
      stdout: """
        1 known object nearby.
        object  distance        x        y    dx/h  dy/h
        Dash        30.0  77399.7  50000.0  3600.0   0.0
        Decoded 1 of 2 tracks.

        """,
    }

    result = run_command("check index --time JD2461407.75 --place 108000 50040 --drift 3600 0")
    expect result == CommandResult {
      stdout: """
        1 known object nearby, 1 with that drift.
        object  distance         x        y    dx/h  dy/h  drift
        Dash        40.0  108000.0  50000.0  3600.0   0.0  agrees
        Decoded 1 of 2 tracks.

        """,
    }
  })
}

test "a Julian date outside the catalog is printed as a timestamp" with scenarios {
  with_dash(() => {
    expect run_command("check index --time JD2461469.37500015625 --place 0 0") == CommandResult {
      exit_code: 3,
      stdout: "No verdict: 2027-03-04T21:00:00.014Z is outside the catalog, which runs from "
        + "2027-01-01T00:00:00.000Z to 2027-01-03T00:00:00.000Z.\n",
    }
  })
}

test "a file, and a smudge, may mix all four forms of time" with scenarios {
  input = """
    smudge,time,x,y
    A,2027-01-01.875,843,4
    B,MJD61407.0,86400,50012
    A,JD2461407.416667,880,1
    B,2027-01-02T00:30:00+01:00,84600,50011
    C,MJD61406.5,9000,9000
    D,2027-01-03.25,2160,0
    B,JD2461407.53125,89100,50010

    """

  with_dash(() => {
    result = run_command("screen index -", input: input)
    expect result.exit_code == 3
    expect result.stdout == """
      smudge,verdict,object,near,distance,drift
      A,match,Ceres,2,5.0,agrees
      B,match,Dash,3,12.0,agrees
      C,clear,,,,
      D,no verdict,,,,

      """
  })
}

test "two sightings that round to one millisecond are at the same moment" with scenarios {
  input = """
    smudge,time,x,y
    A,MJD61406.895833333,860,0
    B,2027-01-01T21:30:00Z,9000,9000
    A,2027-01-01T21:30:00Z,861,0

    """

  with_dash(() => {
    result = run_command("screen index -", input: input)
    expect is_refused(result, "line 4") and result.stderr.contains("same moment")
  })
}

fn shows_every_form(text: Str) -> Bool {
  examples = ["2027-03-04T21:", "2027-03-04.875", "JD2461469.375", "MJD61468.875"]
  examples.all(example => text.contains(example))
}

test "check's help, and the refusal of a bad time, show every form" with scenarios {
  with_dash(() => {
    help = run_command("check --help").stdout
    expect help.lines().any(line => line.contains("--time") and shows_every_form(line))

    for bad in ["2027-02-29.5", "JD61406.875", "JD2461407", "MJD61407"] {
      checked = run_command("check index --time {bad} --place 840 0")
      expect is_refused(checked, "--time") and shows_every_form(checked.stderr)

      input = "smudge,time,x,y\nA,2027-01-01.875000000000,840,0\nA,{bad},880,0\n"
      screened = run_command("screen index -", input: input)
      expect is_refused(screened, "line 3") and shows_every_form(screened.stderr)
    }
  })
}

test "a catalog's header and generate take only plain dates" with scenarios {
  start = each("2027-01-01.0", "JD2461406.5", "MJD61406.0")
  with_tool(() => {
    expect is_refused(run_command("generate --start {start}"), "--start")
    input = sample.replace("2027-01-01", start)
    expect is_refused(run_command("build - -o index", input: input), "expected a header")
  })
}
