// What a build replaces, tried through the real main.
import server/scenarios {
  CommandResult, check_all_or_nothing, check_concurrent, read_file_bytes, run_command,
  start_command, write_file,
}
import sim
import ./main { index_bytes, is_refused, night, sample, with_index, with_tool }

// These two build the scene's index again, as "out". Here the contents are there from the start.
fn build_over(contents: [u8], source: Str) -> CommandResult {
  write_file("out", contents)
  run_command("build {source} -o out --tolerance 4", input: sample)
}

// Here they arrive while the build is waiting for the end of its input.
fn build_over_late_arrival(contents: [u8]) -> CommandResult {
  building = start_command("build - -o out --tolerance 4")
  building.type_text(sample)
  expect building.wait_for_exit(1s) is none
  write_file("out", contents)
  building.close_input()
  exit_code = building.wait_for_exit(1m) else panic("the build didn't end")
  CommandResult { exit_code, stdout: building.stdout(), stderr: building.stderr() }
}

fn expect_kept(result: CommandResult, contents: [u8]) {
  expect is_refused(result, "would overwrite out,") and read_file_bytes("out") == contents
}

fn expect_replaced(result: CommandResult) {
  expect result.exit_code == 0 and read_file_bytes("out") == index_bytes()
}

test "whatever build reads, it replaces only an index or an empty file" with scenarios {
  source = each("-", "sky.csv")
  with_index(() => {
    for kept in [
      sample,  // It's the catalog that's being read.
      "\u{feff}{sample.replace("\n", "\r\n")}",
      "{sample}Unfinished,0",
      run_command("generate --objects 1 --nights 400").stdout,
      "object,2027-01-01,2027-01-03\nCeres,0 0,1920 0\n",  // Its header skips a date.
      "object,mass\n",
      night,
      "\n",
    ] {
      expect_kept(build_over(kept, source), kept)
    }

    index = index_bytes()
    for kept in [index[1..], index[..7]] { expect_kept(build_over(kept, source), kept) }
    for size in [index.size, 8, 0] { expect_replaced(build_over(index[..size], source)) }
  })
}

test "build keeps a catalog that reaches its output while it's reading" with scenarios {
  with_tool(() => expect_kept(build_over_late_arrival(sample), sample))
}

test "build replaces a file exactly if it's empty or begins as an index does" (
  length: u8,
  rest: List<u8>,
  arrives_late: Bool,
) with scenarios {
  with_index(() => {
    for start in ["COMETIX1", "COMETIX2", "COMETIX3", "COMETIX2"[..length % 8], "\nCOMETIX2"] {
      contents = concat([start, rest])
      write_file("out", "")
      result = if arrives_late {
        build_over_late_arrival(contents)
      } else {
        build_over(contents, "-")
      }

      if contents.is_empty()
          or contents.starts_with("COMETIX1")
          or contents.starts_with("COMETIX2") {
        expect_replaced(result)
      } else {
        expect_kept(result, contents)
      }
    }
  })
}

test "a file is kept whenever it arrives, but for the instant that replaces an index"
    with scenarios {
  has_old_index = each(false, true)
  with_tool(() => {
    var losses = 0, operation = 0
    loop {
      operation += 1
      out = "out{operation}"
      if has_old_index { expect run_command("build sky.csv -o {out}").exit_code == 0 }
      (_, arrival) = sim.pause_at_file_operation(
        operation,
        1m,
        () => run_command("build sky.csv -o {out}"),
        _ => write_file(out, night),
      )

      if arrival is none { break }
      if read_file_bytes(out) != night.bytes { losses += 1 }
    }

    // No system call replaces a file only if it's unchanged. The library's last look comes after
    // the new index is synced, and five operations before its rename is done.
    instant = if has_old_index { 5 } else { 0 }
    expect operation > 1 and losses <= instant
  })
}

test "whatever fails, the index is the old one or the new one" with scenarios {
  out = each("index", "new")
  with_index(() => check_all_or_nothing("build sky.csv -o {out} --tolerance 60"))
}

test "two builds of one index at once both succeed" with scenarios {
  command = "build sky.csv -o {each("index", "new")} --tolerance"
  with_index(() => check_concurrent("{command} 60", "{command} 90"))
}
