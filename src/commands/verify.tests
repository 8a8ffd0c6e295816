import server/scenarios { CommandResult, run_command, write_file }
import /src/main {
  counted, is_refused, sample, with_each_byte_damaged, with_exact_index, with_index, with_tool,
}

test "verify accepts the index's own catalog, and says how another differs" with scenarios {
  with_index(() => {
    expect run_command("verify index sky.csv")
      == CommandResult { stdout: "All 12 positions are within 4\" of their tracks.\n" }
    expect run_command("verify index -", input: sample.replace("240 0", "244 0")).exit_code == 0
    for (other, reason) in [
      (sample.replace("240 0", "244.001 0"), "Slow is beyond the tolerance on 2027-01-02"),
      (sample.replace("Slow,0 0", "Slow,0 5"), "Slow is beyond the tolerance on 2027-01-01"),
      (sample.replace("900000 48", "900000 53"), "Far is beyond the tolerance on 2027-01-03"),
      (sample.replace("2027", "2028"), "different nights"),
      (sample.replace("Far", "Remote"), "Remote isn't in the index"),
      (sample + "New,0 0,0 0,0 0\n", "New isn't in the index"),
      (sample.lines()[..4].join("\n") + "\n", "more objects"),
    ] {
      result = run_command("verify index -", input: other)
      expect result.exit_code == 1 and result.stdout.contains(reason)
    }
  })
}

test "with no tolerance, verify notices the smallest change" with scenarios {
  with_exact_index(counted, () => {
    moved = counted.replace("480 0", "480.001 0")
    expect run_command("verify index -", input: moved) == CommandResult {
      exit_code: 1,
      stdout: "The index doesn't match the catalog: Juno is beyond the tolerance on 2027-01-02.\n",
    }
  })
}

test "verify refuses damage anywhere, even if the catalog differs too" with scenarios {
  with_tool(() => {
    expect run_command("build sky.csv -o index --snapshot-every 1").exit_code == 0
    write_file("other.csv", sample.replace("Slow", "Other"))
    with_each_byte_damaged(() => {
      expect is_refused(run_command("verify damaged sky.csv"), "index")
      expect is_refused(run_command("verify damaged other.csv"), "index")
    })
  })
}
