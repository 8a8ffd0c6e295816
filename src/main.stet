// The command line. Each command has a module of its own in commands/.
import cli
import io
import system
import ./commands/build
import ./commands/generate

// Tells an observer which known object a smudge could be.
type Command =
  | generate(generate.Options)  // make up a catalog of nightly positions
  | build(build.Options)        // turn a catalog into an index

Command is cli.Cli

fn run(command: Command) -> u8 {
  match command {
    :generate(options) => generate.run(options)
    :build(options) => build.run(options)
  }

  0
}

fn main() -> u8 {
  command = cli.read<Command>("comet") catch e { return cli.report(e) }
  run(command) catch e { io.report(2, "comet: {system.unquoted_line("{e}")}") }
}
