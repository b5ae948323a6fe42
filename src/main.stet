// theorems encode FILE
import cli
import io
import system
import ./legacy { Legacy }

// Reads and writes archives of nameless theorems.
data Options { command: Command }

type Command =
  | encode(source: cli.FileOrDash)  // turn lines of `name: statement` into an archive

Options is cli.Cli { command as "COMMAND" }

// The ways that a run can end early. Each one holds the message for the user.
type Failure = bad_input(Text) | lost_output(Text)

fn read_text(file: cli.FileOrDash) -> Text {
  bytes = io.reader_or_stdin(file.path()).read_all() catch e { fail Failure.bad_input("{e}") }
  bytes.into_text() else fail Failure.bad_input("{file}: it isn't UTF-8 text")
}

fn bad_line(file: cli.FileOrDash, line: Int, message: Str) -> Failure {
  :bad_input("{file}:{line}: {message}")
}

fn write(text: Str) {
  io.write_stdout(text) catch e { fail Failure.lost_output("the output is incomplete: {e}") }
}

fn encode(source: cli.FileOrDash) -> u8 {
  text = read_text(source)
  archive = Legacy.encode(text) catch e { fail bad_line(source, e.line, e.message) }
  write(archive)
  0
}

fn report(exit_code: u8, message: Str) -> u8 {
  io.report(exit_code, "theorems: {system.unquoted_line(message)}")
}

fn run(command: Command) -> u8 {
  match command {
    :encode(source) => encode(source)
  }
}

fn main() -> u8 {
  options = cli.read<Options>("theorems") catch e { return cli.report(e) }
  run(options.command) catch failure {
    match failure {
      :bad_input(message) => report(2, message)
      :lost_output(message) => report(3, message)
    }
  }
}
