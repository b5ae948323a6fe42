// Prints an archive's theorems, each one only after the Rust encoder has confirmed it.
import system
import ./archive { Archive, Theorem }
import ./legacy { Checker }
import ./naming
import ./printer
import ./term { deepest }

// Returns whether every theorem was printed. One that can't be is reported, and the rest go on.
pub fn print(stored: Archive, checker: Checker, max_symbols: Size) -> Bool {
  // A line is printed only once the encoder has confirmed it as the theorem whose turn it is.
  claim before Console.print(line) {
    last Checker.compare(_, position, confirmed) returned :faithful
      and confirmed == line
      and position == Console.print.calls.size + report_left_out.calls.size
  }

  claim never uses Stdout except [Console.print]

  // No theorem goes missing in silence.
  claim Console.print.calls.size + report_left_out.calls.size == stored.theorems.size
  claim result == (Console.print.calls.size == stored.theorems.size)

  var is_complete = true
  for position, theorem in stored.theorems {
    invariant Console.print.calls.size + report_left_out.calls.size == position

    entry = readable_entry(stored, theorem, max_symbols) catch problem {
      report_left_out(theorem, explain(problem, max_symbols))
      is_complete = false
      continue
    }

    verdict = checker.compare(position, entry)
    if verdict == :faithful {
      Console.print(entry)
    } else {
      fault = if verdict == :different { "doesn't encode back to it" } else { "drops a hint" }
      report_left_out(theorem, "its readable form {fault}, which is a bug in this program")
      is_complete = false
    }
  }

  is_complete
}

fn readable_entry(stored: Archive, theorem: Theorem, max_symbols: Size) -> Text {
  proved require stored.theorems.has(theorem)

  statement = naming.choose_names(stored.expand(theorem, max_symbols))
  "{theorem.name}: {printer.print(statement)}"
}

fn explain(problem: archive.Unexpandable, max_symbols: Size) -> Text {
  match problem {
    :loose_variable => "it has a variable that nothing introduces"
    :too_large => "it has more than {max_symbols.with_commas()} symbols (see --max-symbols)"
    :too_deep => "it's more than {deepest.with_commas()} levels deep"
  }
}

fn report_left_out(theorem: Theorem, reason: Str) {
  claim Log.line called

  Log.line("theorems: {system.unquoted_line("{theorem.name} is left out: {reason}")}")
}
