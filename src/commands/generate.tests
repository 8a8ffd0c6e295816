import server/scenarios { run_command }
import /src/main { is_refused, with_tool }

test "generate prints a row for each object" with scenarios {
  with_tool(() => {
    result = run_command("generate --objects 3 --nights 2 --start 2027-12-31")
    expect result.exit_code == 0 and result.stdout.lines().size == 4
    expect result.stdout.starts_with("objects=3,2027-12-31,2028-01-01\n")
  })
}

test "generate refuses an impossible catalog" with scenarios {
  with_tool(() => {
    expect is_refused(run_command("generate --objects 0"), "at least 1")
    expect is_refused(run_command("generate --nights 1"), "at least 2")
    expect is_refused(run_command("generate --start 9999-12-31"), "past the year 9999")
    just_over = "generate --objects 1 --nights 2 --start 9999-12-31"
    expect is_refused(run_command(just_over), "past the year 9999")
  })
}
