// Reads the two files' formats. Neither has comments, and only a blank line is ever skipped, since
// a line that went unread could be a required section or a defect.
import unicode
import ./names { Name }
import ./survey { Finding, Record }

pub table Problem   | message: Str {
  control_character | "the line has a control character or a text direction mark"
  blank_name        | "the section has no name"
  bar_in_name       | "a section's name can't contain | (the list of sections is the first file)"
  repeated_name     | "this section is already listed, and each needs a name of its own"
  not_a_record      | "expected SECTION | FINDING, or SECTION | FINDING | NOTE"
  unknown_finding   | "the finding must be satisfactory, defective, partly seen or inaccessible"
}

pub data BadLine { number: Int, text: Text, problem: Problem }

// Lists every bad line, so that the inspector can mend them all at once.
pub data BadLines { lines: List<BadLine> }

// Reads the list of required sections, which has a name on each line.
pub fn parse_names(text: Str) -> List<Name> {
  claim if succeeds {
    result.size == text.lines().count(line => not is_blank(line))
  }

  var seen = Set<Text>()
  parse_lines(text, line => {
    if line.has('|') { fail Problem.bar_in_name }
    name = Name.parse(line) else fail Problem.blank_name

    // If two sections shared a name, a look at one of them would pass for both.
    if not seen.add(name.key) { fail Problem.repeated_name }
    name
  })
}

// Reads the survey, which has a record on each line.
pub fn parse_records(text: Str) -> List<Record> {
  claim if succeeds {
    result.size == text.lines().count(line => not is_blank(line))
  }

  parse_lines(text, parse_record)
}

fn parse_record(line: Str) -> Record {
  // A note can't contain a bar. If two lines were run together, the first one's note would
  // otherwise swallow the second record.
  fields = line.split('|').list()
  if not 2 <= fields.size <= 3 { fail Problem.not_a_record }

  section = Name.parse(fields[0]) else fail Problem.blank_name
  finding =
    finding_named(names.single_spaced(fields[1]).lower_ascii()) else fail Problem.unknown_finding
  note = if fields.size == 3 { names.single_spaced(fields[2]) } else { "" }
  Record { section, finding, note }
}

table finding_named(words: Str) -> Finding? {
  "satisfactory" => :satisfactory
  "defective"    => :defective
  "partly seen"  => :partly_seen
  "inaccessible" => :inaccessible
  else           => none
}

inline fn parse_lines<T>(text: Str, parse: fn(Str) -> T fails Problem) -> List<T> {
  var items = List<T>(), bad_lines = List<BadLine>()
  for index, line in text.lines() {
    if is_blank(line) { continue }
    {
      check_printable(line)
      items.push(parse(line))
    } catch problem {
      bad_lines.push(BadLine { number: index + 1, text: line, problem })
    }
  }

  if not bad_lines.is_empty() { fail BadLines { lines: bad_lines } }
  items
}

fn is_blank(line: Str) -> Bool { unicode.trim(line).is_empty() }

// Names and notes go into the report, where such a character could overwrite or reorder the text.
fn check_printable(line: Str) {
  if line.chars.any(char => char != '\t' and char.is_unsafe_to_print()) {
    fail Problem.control_character
  }
}
