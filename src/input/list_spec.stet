// Says which lists are valid, and what they mean. It repeats list.stet's rules on purpose.
part of input

// Whether these are the names that the lines give, one for each that isn't blank and in order.
pub spec fn are_names_in(lines: [Str], listed: [Name]) -> Bool {
  written = lines.filter(is_written)
  listed.size == written.size and every at, name in listed { is_name_in(written[at], name) }
}

spec fn is_name_in(line: Str, name: Name) -> Bool {
  opaque
  Name.parse(line) == name
}

// Whether each line that isn't blank is a valid name, and no two name the same section.
spec fn is_valid_list(lines: [Str]) -> Bool {
  every at, line in lines {
    if is_written(line) {
      is_valid_name(line) and every earlier in lines[..at] {
        not is_written(earlier) or key_in(earlier) != key_in(line)
      }
    }
  }
}

spec fn is_valid_name(line: Str) -> Bool {
  opaque
  name = Name.parse(line) else return false
  is_safe_text(line) and not line.has('|') and every spelling in [name.text.bytes, name.key.bytes] {
    spelling != "(none)" and not spelling.ends_with("(not on the required list)")
  }
}
