// These tests run the real main on a simulated machine.
import server/scenarios {
  CommandResult, check_all_or_nothing, read_file, read_file_bytes, run_command,
}

// At noon on the 2nd, Slow and Fast are both at (360, 0), and Backward is 100 above them.
const sample = """
  object,2027-01-01,2027-01-02,2027-01-03
  Slow,0 0,240 0,480 0
  Backward,720 100,480 100,240 100
  Fast,360 -360000,360 -120000,360 120000
  Far,900000 0,900000 24,900000 48

  """

fn with_tool(scene: fn()) {
  scenarios.run(main, autostart: false, files: [("sky.csv", sample)], scene)
}

fn with_index(scene: fn()) {
  with_tool(() => {
    expect run_command("build sky.csv -o index --tolerance 4").exit_code == 0
    scene()
  })
}

fn is_refused(result: CommandResult, reason: Str) -> Bool {
  result.exit_code == 2 and result.stdout.is_empty() and result.stderr.contains(reason)
}

test "generate prints a row for each object" with scenarios {
  with_tool(() => {
    result = run_command("generate --objects 3 --nights 2 --start 2027-12-31")
    expect result.exit_code == 0 and result.stdout.lines().size == 4
    expect result.stdout.starts_with("object,2027-12-31,2028-01-01\n")
  })
}

test "generate refuses an impossible catalog" with scenarios {
  with_tool(() => {
    expect is_refused(run_command("generate --objects 0"), "at least 1")
    expect is_refused(run_command("generate --nights 1"), "at least 2")
    expect is_refused(run_command("generate --start 9999-12-31"), "past the year 9999")
  })
}

test "build takes standard input, CR LF and empty lines" with scenarios {
  with_index(() => {
    result = run_command("build - -o piped --tolerance 4", input: sample.replace("\n", "\r\n\r\n"))
    expect result.stdout.starts_with("Indexed 4 objects from 2027-01-01 to 2027-01-03: 1 snapshot,")
    expect read_file_bytes("piped") == read_file_bytes("index")
  })
}

test "a refused build says why, and changes no file" with scenarios {
  with_index(() => {
    before = read_file_bytes("index")
    expect run_command("build - -o index", input: sample + "\nShort,0 0,1 1\n") == CommandResult {
      exit_code: 2,
      stderr: "comet: line 7 of the catalog: there's no position for 2027-01-03\n",
    }

    expect is_refused(run_command("build - -o index"), "expected a header")
    expect is_refused(run_command("build - -o index", input: sample.lines()[0]), "no objects")
    expect is_refused(run_command("build missing -o index"), "no such file")
    expect is_refused(run_command("build sky.csv -o index --tolerance -1"), "--tolerance")
    expect is_refused(run_command("build sky.csv -o index --snapshot-every 0"), "--snapshot-every")
    expect is_refused(run_command("build sky.csv -o ./sky.csv"), "would overwrite the catalog")
    expect read_file_bytes("index") == before and read_file("sky.csv") == sample
  })
}

test "whatever fails, the index is the old one or the new one" with scenarios {
  with_index(() => check_all_or_nothing("build sky.csv -o index --tolerance 60"))
}
