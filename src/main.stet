// The command line. Each command has a module of its own in commands/.
import cli
import file_changes { Snapshot }
import io
import system
import ./commands/build
import ./commands/check
import ./commands/generate
import ./commands/outcome { Outcome }
import ./commands/output
import ./commands/screen
import ./commands/verify
import ./destination
import ./records { has_met_damage }

// Tells an observer which known object a smudge could be.
type Command =
  | generate(generate.Options)  // make up a catalog of nightly positions
  | build(build.Options)        // turn a catalog into an index
  | check(check.Options)        // list the known objects that a smudge could be
  | screen(screen.Options)      // compare a whole night's smudges with the known objects
  | verify(verify.Options)      // look for damage in an index, and compare it with its catalog

Command is cli.Cli

// Rule 8: nothing is replaced but an index or an empty file. `io.save_new` replaces nothing, and
// `io.save` is for pipes and devices.
claim never uses files except [files.read, io.save_new, Snapshot.replace_if_unchanged, io.save]
claim before io.save(path, _, _) { last destination.refuse_if_occupied(path) returned _ }

claim before Snapshot.replace_if_unchanged(found, _, _, _) {
  if found.bytes is some(bytes) {
    bytes.is_empty() or bytes.starts_with("COMETIX1") or bytes.starts_with("COMETIX2")
  }
}

fn run(command: Command) -> Outcome {
  claim if succeeds { not has_met_damage() }
  claim before Console.print(_) { not has_met_damage() }

  // A command has an outcome only if all that it printed was written.
  claim if succeeds { last Stdout.flush returned :done }
  claim before Console.print(_) { Stdout.flush never called }

  claim if succeeds {
    match command {
      :generate(options) => result is :success and generate.run(options) returned _
      :build(options) => result is :success and build.run(options) returned _
      :check(options) => any check.run(given) returned ending {
        given == options and result == ending
      }
      :screen(options) => any screen.run(given) returned ending {
        given == options and result == ending
      }
      :verify(options) => any verify.run(given) returned ending {
        given == options and result == ending
      }
    }
  }

  var ending = Outcome.success
  match command {
    :generate(options) => generate.run(options)
    :build(options) => build.run(options)
    :check(options) => ending = check.run(options)
    :screen(options) => ending = screen.run(options)
    :verify(options) => ending = verify.run(options)
  }

  output.flush()
  ending
}

fn main() -> u8 {
  // Rule 5: once any part of an index is refused, nothing is printed, and the exit code is 2.
  claim before Console.print(_) { not has_met_damage() }
  claim result == 2 or not has_met_damage()

  // The codes are written out as README.md gives them, so that a slip in the table can't move them.
  claim after cli.read<Command>(_) returned parsed { run(parsed) called }
  claim if run failed _ { result == 2 }
  claim every run(_) returned ending {
    result == match ending {
      :success => 0
      :nothing_known | :unmatched | :mismatch => 1
      :error => 2
      :no_verdict => 3
    }
  }

  command = cli.read<Command>("comet") catch e { return cli.report(e) }
  ending = run(command) catch e {
    return io.report(Outcome.error.exit_code, "comet: {system.unquoted_line("{e}")}")
  }

  ending.exit_code
}
