// Reads the first file, which lists the required sections.
part of input

// Reads the list of required sections, which has a name on each line.
pub fn parse_names(text: Str) -> List<Name> {
  claim if succeeds { are_names_in(text.lines(), result) }
  claim if succeeds { is_fit_list(result) }
  claim succeeds == is_valid_list(text.lines())

  var listed = List<Name>(), keys = Set<Text>(), bad_lines = List<BadLine>()
  for index, line in text.lines() {
    invariant if bad_lines.is_empty() { are_names_in(text.lines()[..index], listed) }
    invariant is_fit_list(listed) and every name in listed { keys.has(name.key) }
    invariant bad_lines.is_empty() == is_valid_list(text.lines()[..index])
    invariant if bad_lines.is_empty() {
      every done in text.lines()[..index] {
        if is_written(done) and key_in(done) is some(key) { keys.has(key) }
      }
    }

    invariant every key in keys {
      any done in text.lines()[..index] { is_written(done) and key_in(done) == key }
    }

    if is_blank(line) { continue }
    {
      name = parse_name(line)

      // If two sections shared a name, a look at one of them would pass for both.
      if not keys.add(name.key) { fail Mistake.repeated_name }
      listed.push(name)
    } catch mistake {
      bad_lines.push(BadLine { number: index + 1, text: line, mistake })
    }
  }

  if not bad_lines.is_empty() { fail BadLines { lines: bad_lines } }
  listed
}

fn parse_name(line: Str) -> Name {
  claim if succeeds { is_name_in(line, result) and is_listable(result) }
  claim succeeds == is_valid_name(line)

  if not is_printable(line) { fail Mistake.control_character }
  if line.has('|') { fail Mistake.bar_in_name }
  name = Name.parse(line) else fail Mistake.blank_name

  // The text is what's printed, and the key catches a name that only looks the same.
  if is_reserved(name.text) or is_reserved(name.key) { fail Mistake.reserved_name }
  name
}

// The report has these words for an empty group and an unlisted section. A required section with
// such a name could seem to be under Satisfactory, though nobody had seen it.
fn is_reserved(name: Str) -> Bool {
  name == "(none)" or name.ends_with("(not on the required list)")
}
