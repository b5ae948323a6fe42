// A letters file, which says what names the group gives to each sort of variable.
import ./pattern { Malformed, Pattern, closeness, is_match, matches }
import ./pattern_index { PatternIndex }
import ./syntax { is_name }
import ./term { Term }

const longest_entry = 1000  // Both limits are in characters.
const longest_name = 16

pub type Names = List<Text> where not it.is_empty()
pub data Entry { names: Names, pattern: Pattern }

pub type LettersFile {
  pub readonly entries: List<Entry> = [],
  closenesses: List<Int> = [],  // For each entry's pattern.
  index: PatternIndex = PatternIndex(),
}
  claim @closenesses.size == @entries.size and @index.size == @entries.size
  claim every position, entry in @entries {
    @closenesses[position] == closeness(entry.pattern) and @index.has(entry.pattern, position)
  }

pub spec fn LettersFile.has_match(self, sort: Term, sorts: [Term]) -> Bool {
  any entry in @entries { is_match(entry.pattern, sort, sorts) }
}

// Whether this entry matches the sort, and each other one that does has less closeness, or has as
// much and comes later.
pub spec fn LettersFile.is_closest(self, position: Int, sort: Term, sorts: [Term]) -> Bool {
  @entries.get(position) is some(chosen)
    and is_match(chosen.pattern, sort, sorts)
    and every other, entry in @entries {
      if is_match(entry.pattern, sort, sorts) {
        closeness(entry.pattern) <= closeness(chosen.pattern)
          and (other >= position or closeness(entry.pattern) < closeness(chosen.pattern))
      }
    }
}

// With no entries, every sort has its built-in letters.
pub fn LettersFile.new() -> LettersFile { LettersFile {} }

fn LettersFile.add(edit self, take entry: Entry) {
  @closenesses.push(entry.pattern.closeness())
  @index.add(entry.pattern)
  @entries.push(entry)
}

// Returns the position of the closest entry that matches the sort. `sorts` has those of the binders
// around it, with the innermost last.
pub fn LettersFile.closest(self, sort: Term, sorts: [read Term]) -> Int? {
  claim (result is not none) == @has_match(sort, sorts)
  claim if result is some(position) { @is_closest(position, sort, sorts) }

  var closest: Int? = none
  candidates = @index.candidates(sort, sorts)
  for at, position in candidates {
    invariant if closest is some(best) {
      0 <= best < @entries.size and is_match(@entries[best].pattern, sort, sorts)
    }

    invariant every tried in candidates[..at] {
      if is_match(@entries[tried].pattern, sort, sorts) {
        closest is some(best) and not @is_closer(tried, best)
      }
    }

    if closest is some(rival) and not @is_closer(position, rival) { continue }
    if matches(@entries[position].pattern, sort, sorts) { closest = position }
  }

  closest
}

fn LettersFile.is_closer(self, position: Int, rival: Int) -> Bool {
  own = @closenesses[position]
  own > @closenesses[rival] or (own == @closenesses[rival] and position < rival)
}

pub data BadEntry { line: Int, message: Text }

pub fn parse(text: Str) -> LettersFile {
  var letters_file = LettersFile()
  for index, line in text.lines() {
    content = line.trim()
    if content.is_empty() or content.starts_with("#") { continue }
    entry = parse_entry(line) catch e { fail BadEntry { line: index + 1, message: e.message } }
    letters_file.add(entry)
  }

  letters_file
}

fn parse_entry(line: Str) -> Entry {
  if line.char_count() > longest_entry {
    fail Malformed { message: "an entry can have at most {longest_entry.with_commas()} characters" }
  }

  (before, some(after)) = line.cut(':')
    else fail Malformed { message: "expected names, a colon and a pattern" }
  Entry { names: parse_names(before), pattern: pattern.parse(after) }
}

fn parse_names(text: Str) -> Names {
  var names = List<Text>()
  for word in text.words() {
    if not is_name(word) { fail Malformed { message: "expected a name, not '{word}'" } }
    if word.char_count() > longest_name {
      fail Malformed { message: "'{word}' has more than {longest_name} characters" }
    }

    if names.has(word) {
      fail Malformed { message: "'{word}' is in this entry twice" }
    }

    names.push(word)
  }

  Names.of(names) else fail Malformed { message: "expected a name before the colon" }
}
