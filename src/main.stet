// theorems catalog ARCHIVE [--letters FILE] [--max-symbols N]
// theorems encode SOURCE
import cli
import io
import system
import ./archive
import ./catalog
import ./legacy { Checker, Legacy }
import ./letters_file { LettersFile }
import ./line_ends { find_stray_break, hides_no_line }

// No reader is given a text in which the way that its lines end could hide another line.
claim before archive.parse(text) { hides_no_line(text) }
claim before letters_file.parse(text) { hides_no_line(text) }
claim before Checker.open(text) { hides_no_line(text) }
claim before Legacy.encode(text) { hides_no_line(text) }

// Reads and writes archives of nameless theorems.
data Options { command: Command }

type Command =
  | catalog(archive: cli.FileOrDash, Settings)  // print an archive's theorems with readable names
  | encode(source: cli.FileOrDash)              // turn lines of `name: statement` into an archive

data Settings {
  // take made-up names from FILE, whose lines give names and a pattern for their sort, as in
  // `G H K : Group`, `a b c : carrier _` or `r s t : carrier (_ : Ring)`.
  // `_` matches any expression, and `(_ : P)` a variable whose sort matches P.
  // The closest match is used
  letters_file: cli.FileOrDash?,
  max_symbols: Size = 1_000_000,  // leave out a statement that expands to more than this
}

Options is cli.Cli { command as "COMMAND" }

Settings is cli.Cli {
  letters_file as "--letters FILE", max_symbols as "--max-symbols N"
}

type BadInput { message: Text }

fn bad_line(file: cli.FileOrDash, line: Int, message: Str) -> BadInput {
  BadInput { message: "{file}:{line}: {message}" }
}

fn read_text(file: cli.FileOrDash) -> Text {
  // Both readers start from this text, so the encoder's check couldn't notice a change to it.
  claim if succeeds {
    any io.Reader.read_all(_, _) returned contents { result.bytes == contents }
  }

  bytes = io.reader_or_stdin(file.path()).read_all() catch e { fail BadInput { message: "{e}" } }
  text = bytes.into_text() else fail BadInput { message: "{file}: it isn't UTF-8 text" }
  if find_stray_break(text) is some(stray) { fail bad_line(file, stray.line, stray.kind.message) }
  text
}

fn read_letters_file(given: cli.FileOrDash?) -> LettersFile {
  claim if succeeds {
    match given {
      none => result.entries.is_empty()
      some(named) => any read_text(from) returned contents {
        from == named and any letters_file.parse(text) returned parsed {
          text == contents and identical(parsed, result)
        }
      }
    }
  }

  file = given else return LettersFile()
  text = read_text(file)
  letters_file.parse(text) catch e { fail bad_line(file, e.line, e.message) }
}

fn print_catalog(file: cli.FileOrDash, settings: Settings) -> u8 {
  // Nothing is printed but the lines that the encoder confirms.
  claim never uses Stdout except [catalog.print]
  claim if succeeds and result == 0 { catalog.print returned true }

  // The catalog is of what the file says, under the limit that was asked for, and the encoder reads
  // the same text.
  claim before catalog.print(stored, _, max_symbols, _) {
    last read_text(from) returned contents
      and from == file
      and stored.is_read_from(contents.lines())
      and Checker.open(contents) returned _
      and max_symbols == settings.max_symbols
  }

  // Its letters file is the one that was asked for.
  claim before catalog.print(_, _, _, used) {
    last read_letters_file(from) returned found
      and from == settings.letters_file
      and identical(found, used)
  }

  if file.path() is none and settings.letters_file is some(other) and other.path() is none {
    fail BadInput { message: "the archive and the letters file can't both be standard input" }
  }

  chosen = read_letters_file(settings.letters_file)
  text = read_text(file)
  stored = archive.parse(text) catch e { fail bad_line(file, e.line, e.flaw.message) }
  checker = Checker.open(text) catch e { fail bad_line(file, e.line, e.message) }
  if catalog.print(stored, checker, settings.max_symbols, chosen) { 0 } else { 1 }
}

fn print_archive(source: cli.FileOrDash) -> u8 {
  text = read_text(source)
  encoded = Legacy.encode(text) catch e { fail bad_line(source, e.line, e.message) }
  Console.print(encoded.trim_suffix("\n"))
  0
}

fn run(command: Command) -> u8 {
  match command {
    :catalog(file, settings) => print_catalog(file, settings)
    :encode(source) => print_archive(source)
  }
}

fn main() -> u8 {
  // A catalog that's missing a theorem never ends with success.
  claim if result == 0 {
    every catalog.print returned is_complete { is_complete }
  }

  // If a catalog was asked for, success means that it was made, of that file and under that limit.
  claim after cli.read<Options>(_, _, _, _, _) returned asked {
    if result == 0 and asked.command is :catalog(file, settings) {
      print_catalog(file, settings) returned 0
    }
  }

  // Nothing else is printed with it.
  claim before print_archive(_) {
    last cli.read<Options>(_, _, _, _, _) returned asked and asked.command is :encode(_)
  }

  claim never uses Stdout except [print_catalog, print_archive, cli.read, cli.report]

  options = cli.read<Options>("theorems", reject_repeats: true) catch e { return cli.report(e) }
  run(options.command) catch e { io.report(2, "theorems: {system.unquoted_line(e.message)}") }
}
