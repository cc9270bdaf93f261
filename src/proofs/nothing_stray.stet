// Shows that a survey that's accepted has no stray visit.
part of input

proof fn valid_lines_have_no_stray_visit(lines: [Str]) {
  require is_valid_up_to(lines, lines.size)
  claim has_no_stray_visit(lines)

  prove every at, line in lines {
    every start in 0..searched(line).size {
      if has_visit_at(searched(line), start) { start == 0 and is_visit_line(line) }
    }
  } by {
    valid_line_has_no_stray_visit(lines[..at], line, lines.any(is_visit_line))
  }
}

// A blank line has no colon, a Property line starts with another letter, and a record has a bar.
proof fn valid_line_has_no_stray_visit(earlier: [Str], line: Str, has_visits: Bool) {
  require may_follow(earlier, line, has_visits)
  claim not holds_stray_visit(line)
  claim if has_visit_at(searched(line), 0) { is_visit_line(line) }

  if not is_written(line) {
    colon_is_a_char(line)
    search_adds_no_colon(line)
  } else if is_property_line(line) {
    property_starts_with_p(line)
  } else if is_record_line(line) {
    record_has_a_bar(line)
  }
}

proof fn record_has_a_bar(line: Str) {
  require is_well_formed(line)
  claim line.has('|')
}

proof fn property_starts_with_p(line: Str) {
  require is_property_line(line)
  claim searched(line).first() == 'p'

  spaced = names.single_spaced(line)
  prove spaced.bytes.first() is some('p' | 'P')
  p_is_a_char(spaced)
  folding_keeps_p(names.visible_part(spaced))
}

proof fn p_is_a_char(text: Str) {
  claim (text.bytes.first() is some('p' | 'P'))
    == (text.chars.remaining().first() is some('p' | 'P'))
}

proof fn folding_keeps_p(text: Str) {
  require text.bytes.first() is some('p' | 'P')
  claim unicode.fold_full(text).bytes.first() == 'p'
}

proof fn search_adds_no_colon(line: Str) {
  require not line.has(':')
  claim not searched(line).has(':')

  visible = names.visible_part(names.single_spaced(line))
  colon_is_a_char(line)
  prove not visible.chars.remaining().has(':')
  colon_is_a_char(visible)
}

proof fn colon_is_a_char(text: Str) { claim text.has(':') == text.chars.remaining().has(':') }
