// What a build replaces, tried through the real main.
import server/scenarios {
  check_all_or_nothing, check_concurrent, read_file, read_file_bytes, run_command, start_command,
  write_file,
}
import sim
import ./main { is_refused, night, sample, with_index, with_tool }

test "build doesn't overwrite the catalog that's on its standard input" with scenarios {
  with_tool(() => {
    expect is_refused(run_command("build - -o sky.csv", input: sample), "would overwrite")
    expect read_file("sky.csv") == sample
  })
}

test "whatever build reads, it replaces only an index or an empty file" with scenarios {
  source = each("-", "sky.csv")
  with_index(() => {
    for kept in [
      sample,
      "\u{feff}{sample.replace("\n", "\r\n")}",
      "{sample}Unfinished,0",
      run_command("generate --objects 1 --nights 400").stdout,
    ] {
      write_file("out", kept)
      expect is_refused(run_command("build {source} -o out", input: sample), "would overwrite")
      expect read_file("out") == kept
    }

    index = read_file_bytes("index") else panic("it was just built")
    for kept in [index[1..], index[..7], "object,mass\n".bytes, "\n".bytes] {
      write_file("out", kept)
      expect is_refused(run_command("build {source} -o out", input: sample), "would overwrite")
      expect read_file_bytes("out") == kept
    }

    for replaced in [index[..], index[..8], index[..0]] {
      write_file("out", replaced)
      expect run_command("build {source} -o out --tolerance 4", input: sample).exit_code == 0
      expect read_file_bytes("out") == index
    }
  })
}

test "build keeps a catalog that reaches its output while it's reading" with scenarios {
  with_tool(() => {
    building = start_command("build - -o w.csv")
    building.type_text(sample)
    expect building.wait_for_exit(1s) is none
    write_file("w.csv", sample)
    building.close_input()
    expect building.wait_for_exit(1m) == 2 and building.stderr().contains("w.csv")
    expect read_file("w.csv") == sample
  })
}

test "build keeps sightings, and a catalog whose header skips a date" with scenarios {
  skips = "object,2027-01-01,2027-01-03\nCeres,0 0,1920 0\n"
  (name, contents) = each(("night.csv", night), ("skips.csv", skips))
  with_tool(() => {
    write_file(name, contents)
    expect is_refused(run_command("build sky.csv -o {name}"), name)
    expect read_file(name) == contents
  })
}

test "build replaces a file exactly if it's empty or begins as an index does" (
  length: u8,
  rest: List<u8>,
  arrives_late: Bool,
) with scenarios {
  with_index(() => {
    for start in ["COMETIX1", "COMETIX2", "COMETIX3", "COMETIX2"[..length % 8], "\nCOMETIX2"] {
      contents = concat([start, rest])
      write_file("out", if arrives_late { [] } else { contents })
      building = start_command("build - -o out --tolerance 4")
      if building.wait_for_exit(1s) is none {
        write_file("out", contents)
        building.type_text(sample)
        building.close_input()
      }

      exit_code = building.wait_for_exit(1m)
      if contents.is_empty()
          or contents.starts_with("COMETIX1")
          or contents.starts_with("COMETIX2") {
        expect exit_code == 0 and read_file_bytes("out") == read_file_bytes("index")
      } else {
        expect exit_code == 2 and read_file_bytes("out") == contents
      }
    }
  })
}

test "a file is kept whenever it arrives, but for the instant that replaces an index"
    with scenarios {
  has_old_index = each(false, true)
  with_tool(() => {
    var losses = 0, operation = 0
    loop {
      operation += 1
      out = "out{operation}"
      if has_old_index { expect run_command("build sky.csv -o {out}").exit_code == 0 }
      (_, arrival) = sim.pause_at_file_operation(
        operation,
        1m,
        () => run_command("build sky.csv -o {out}"),
        _ => write_file(out, night),
      )

      if arrival is none { break }
      if read_file_bytes(out) != night.bytes { losses += 1 }
    }

    // No system call replaces a file only if it's unchanged. The library's last look comes after
    // the new index is synced, and five operations before its rename is done.
    instant = if has_old_index { 5 } else { 0 }
    expect operation > 1 and losses <= instant
  })
}

test "whatever fails, the index is the old one or the new one" with scenarios {
  out = each("index", "new")
  with_index(() => check_all_or_nothing("build sky.csv -o {out} --tolerance 60"))
}

test "two builds of one index at once both succeed" with scenarios {
  command = "build sky.csv -o {each("index", "new")} --tolerance"
  with_index(() => check_concurrent("{command} 60", "{command} 90"))
}
