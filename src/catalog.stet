// Prints an archive's theorems, each one only after the Rust encoder has confirmed it.
import system
import ./archive { Archive, Theorem, Unexpandable, is_true_of, max_bytes }
import ./grammar {
  Written, has_fewest_parentheses, is_grammatical, lists_no_name_twice, reading, spelling,
}
import ./legacy { Checker }
import ./letters_file { LettersFile }
import ./named { Named }
import ./naming
import ./naming_rules {
  drops_no_usable_hint, follows_letters_file, means, primes_hints, uses_hints_or_free_names,
}
import ./printer
import ./renaming { differ_only_in_made_up_names, namings_print_alike }
import ./term { Term, deepest }

// Why a theorem is left out. The last two are the encoder's verdicts on its line.
type Reason = unexpandable(Unexpandable) | hint_dropped | different

// Whether the line is the theorem's name and then its statement, in which no name hides anything,
// the hints are kept or primed, other names come from the closest entry, no list has a name twice,
// and no parentheses could be saved.
spec fn is_catalog_line(line: Str, name: Str, statement: Term, letters_file: LettersFile) -> Bool {
  any written: Written {
    line.bytes == name.bytes + ": ".bytes + spelling(written)
      and written == printer.printed_form(reading(written))
      and is_grammatical(written)
      and has_fewest_parentheses(written)
      and lists_no_name_twice(written)
      and means(reading(written), [], statement)
      and drops_no_usable_hint(reading(written), [], statement)
      and uses_hints_or_free_names(reading(written), [], statement, statement)
      and primes_hints(reading(written), [], statement, statement)
      and follows_letters_file(reading(written), [], [], statement, statement, letters_file)
  }
}

// A letters file changes nothing in a theorem's line but the made-up names.
pub proof fn letters_change_only_made_up_names(
  name: Str,
  statement: Term,
  line: Str,
  letters_file: LettersFile,
  other_line: Str,
  other_letters_file: LettersFile,
) {
  require is_catalog_line(line, name, statement, letters_file)
  require is_catalog_line(other_line, name, statement, other_letters_file)
  claim any one: Written, other: Written {
    line.bytes == name.bytes + ": ".bytes + spelling(one)
      and other_line.bytes == name.bytes + ": ".bytes + spelling(other)
      and differ_only_in_made_up_names(one, other, statement)
  }

  prove every one: Named, other: Named {
    if means(one, [], statement)
        and uses_hints_or_free_names(one, [], statement, statement)
        and means(other, [], statement)
        and uses_hints_or_free_names(other, [], statement, statement) {
      differ_only_in_made_up_names(
        printer.printed_form(one),
        printer.printed_form(other),
        statement,
      )
    }
  } by {
    namings_print_alike(one, other, statement)
  }
}

// The position of the theorem whose turn it is.
spec fn turn() -> Int { Console.print.calls.size + report_left_out.calls.size }

// Returns whether every theorem was printed. One that can't be is reported, and the rest go on.
pub fn print(
  stored: Archive,
  checker: Checker,
  max_symbols: Size,
  letters_file: LettersFile,
) -> Bool {
  // The encoder is only ever shown the right line for the theorem whose turn it is, and never one
  // for a theorem that's to be left out.
  claim before Checker.compare(_, position, line) {
    position == turn()
      and stored.theorems.get(position) is some(theorem)
      and is_catalog_line(line, theorem.name, stored.statement(theorem), letters_file)
      and every problem: Unexpandable {
        not is_true_of(problem, stored.statement(theorem), max_symbols)
      }
  }

  // A line is printed only once the encoder has confirmed it as the theorem whose turn it is.
  claim before Console.print(line) {
    last Checker.compare(_, position, confirmed) returned :faithful
      and confirmed == line
      and position == turn()
  }

  claim never uses Stdout except [Console.print]

  // No theorem goes missing in silence.
  claim Console.print.calls.size + report_left_out.calls.size == stored.theorems.size
  claim result == (Console.print.calls.size == stored.theorems.size)

  // A report names the theorem whose turn it is, and gives a reason that's true of it.
  claim before report_left_out(theorem, reason, limit) {
    turn() < stored.theorems.size
      and theorem == stored.theorems[turn()]
      and limit == max_symbols
      and match reason {
        :unexpandable(problem) => is_true_of(problem, stored.statement(theorem), max_symbols)
        :hint_dropped => last Checker.compare(_, at, _) returned :hint_dropped and at == turn()
        :different => last Checker.compare(_, at, _) returned :different and at == turn()
      }
  }

  var is_complete = true
  for position, theorem in stored.theorems {
    invariant turn() == position

    line = catalog_line(stored, theorem, max_symbols, letters_file) catch problem {
      report_left_out(theorem, :unexpandable(problem), max_symbols)
      is_complete = false
      continue
    }

    verdict = checker.compare(position, line)
    match verdict {
      :faithful => Console.print(line)
      :hint_dropped => report_left_out(theorem, :hint_dropped, max_symbols)
      :different => report_left_out(theorem, :different, max_symbols)
    }

    if verdict != :faithful { is_complete = false }
  }

  is_complete
}

fn catalog_line(
  stored: Archive,
  theorem: Theorem,
  max_symbols: Size,
  letters_file: LettersFile,
) -> Text {
  proved require stored.theorems.has(theorem)
  claim if succeeds {
    is_catalog_line(result, theorem.name, stored.statement(theorem), letters_file)
  }

  // No theorem can stop the program, and so lose the rest of the catalog.
  claim terminates
  claim never panics except [naming.out_of_numbers, "deep recursion", "deep values"]

  statement = naming.choose_names(stored.expand(theorem, max_symbols), letters_file)
  "{theorem.name}: {printer.print(statement)}"
}

fn explain(reason: Reason, max_symbols: Size) -> Text {
  match reason {
    :unexpandable(:loose_variable) => "it has a variable that nothing introduces"
    :unexpandable(:too_large) =>
      "it has more than {max_symbols.with_commas()} symbols (see --max-symbols)"
    :unexpandable(:too_long) =>
      "its names and numerals take more than {max_bytes(max_symbols).with_commas()} bytes"
        + " (see --max-symbols)"
    :unexpandable(:too_deep) => "it's more than {deepest.with_commas()} levels deep"
    :hint_dropped => "its readable form drops a hint, which is a bug in this program"
    :different => "its readable form doesn't encode back to it, which is a bug in this program"
  }
}

fn report_left_out(theorem: Theorem, reason: Reason, max_symbols: Size) {
  claim Log.line called

  message = "{theorem.name} is left out: {explain(reason, max_symbols)}"
  Log.line("theorems: {system.unquoted_line(message)}")
}
