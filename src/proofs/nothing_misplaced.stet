// Reads the report as the homeowner does, by its headings, and shows that no section's name is
// found in the wrong group, or twice.
part of owed

pub proof fn misplaces_nothing(
  required: Required,
  surveyed: Survey,
  sections: [Section],
  length: Length,
) {
  spec records = surveyed.records

  require input.is_fit_list(required),
    input.are_fit_records(records),
    input.has_fit_particulars(surveyed)
  require sections == survey.gather(required, records)

  // No name, note or address can start a line of its own, such as a heading or a second verdict.
  claim text(surveyed, sections, length).parts('\n') == lines(surveyed, sections, length) + [""]

  // Each section is named once under its own group's heading, and under no other.
  claim every section in sections {
    every which: Group {
      under(lines(surveyed, sections, length), heading(which)).count_of("  " + title(section))
        == if section.group() == which { 1 } else { 0 }
    }
  }

  // A required name is only found under Satisfactory if all of that section was seen, and is sound.
  claim every name in required {
    if under(lines(surveyed, sections, length), heading(:satisfactory)).has("  {name.text}") {
      own = records.filter(record => record.section.key == name.key)
      own.size > 0 and every record in own {
        record.finding != :defective and not history.stands(record, own)
      }
    }
  }

  prove every section in sections {
    every record in section.records { records.has(record) }
  }

  no_line_is_forged(surveyed, sections, length)
  titles_are_distinct(required, records, sections)
  prove every section in sections {
    every which: Group {
      under(lines(surveyed, sections, length), heading(which)).count_of("  " + title(section))
        == if section.group() == which { 1 } else { 0 }
    }
  } by {
    under_heading(surveyed, sections, heading(which), length)
    count_in_listing(sections, section, which, length)
  }

  prove every section in sections {
    if under(lines(surveyed, sections, length), heading(:satisfactory)).has("  " + title(section)) {
      section.group() == :satisfactory
    }
  }
}

// Names that differ only in their quotes and dashes are one section, which has the records of both.
pub proof fn splits_nothing(required: Required, records: [Record], sections: [Section]) {
  require input.is_fit_list(required), input.are_fit_records(records)
  require sections == survey.gather(required, records)

  claim every one in sections {
    every other in sections {
      if names.are_twins(one.name.text, other.name.text) { one == other }
    }
  } by {
    names.twins_share_a_key(one.name, other.name)
  }

  claim every section in sections {
    every record in records {
      if names.are_twins(section.name.text, record.section.text) { section.records.has(record) }
    }
  }

  prove every section in sections { is_well_named(section) }
}

// The last line that isn't indented.
spec fn last_heading(report: [[u8]]) -> [u8] {
  last = report.last() else return []
  if is_indented(last) { last_heading(report[..report.size - 1]) } else { last }
}

// The indented lines that come under this heading, wherever in the report it is.
spec fn under(report: [[u8]], wanted: [u8]) -> [[u8]] {
  last = report.last() else return []
  earlier = report[..report.size - 1]
  under(earlier, wanted)
    + if is_indented(last) and last_heading(earlier) == wanted { [last] } else { [] }
}

spec fn is_indented(line: [u8]) -> Bool { line.size > 0 and line[0] == ' ' }

proof fn nothing_under(report: [[u8]], wanted: [u8]) {
  require every line in report { not is_indented(line) }
  claim under(report, wanted) == []

  if report.size > 0 { nothing_under(report[..report.size - 1], wanted) }
}

// A blank line, a heading and its indented lines add to that heading, and to no other.
proof fn under_block(earlier: [[u8]], head: [u8], body: [[u8]], wanted: [u8]) {
  require not is_indented(head), body.all(is_indented)
  decreases body.size
  claim last_heading(earlier + ["", head] + body) == head
  claim under(earlier + ["", head] + body, wanted)
    == under(earlier, wanted) + if head == wanted { body } else { [] }

  if body.size > 0 { under_block(earlier, head, body[..body.size - 1], wanted) }
}

// The reader finds the reasons, or a group's listing, under its heading, and nothing else.
proof fn under_heading(surveyed: Survey, sections: [Section], wanted: [u8], length: Length) {
  spec found = under(lines(surveyed, sections, length), wanted)

  claim if wanted == "Reasons:" { found == reasons(surveyed, sections) }
  claim every which: Group {
    if wanted == heading(which) { found == listing(sections, which, length) }
  }

  top: [[u8]] = ["FLUE INSPECTION REPORT", ""] + particulars(surveyed) + [verdict_line(sections)]
  nothing_under(top, wanted)
  under_block(top, "Reasons:", reasons(surveyed, sections), wanted)
  to_reasons = opening(surveyed, sections) + reasons(surveyed, sections)

  // Only the reasons are under a heading so far. Each of the five groups then adds to its own.
  prove under(to_reasons, wanted)
    == if wanted == "Reasons:" { reasons(surveyed, sections) } else { [] }
  under_group(to_reasons, sections, :defective, wanted, length)
  to_defective = to_reasons + group(sections, :defective, length)
  under_group(to_defective, sections, :inaccessible, wanted, length)
  to_inaccessible = to_defective + group(sections, :inaccessible, length)
  under_group(to_inaccessible, sections, :unrecorded, wanted, length)
  to_unrecorded = to_inaccessible + group(sections, :unrecorded, length)
  under_group(to_unrecorded, sections, :repaired, wanted, length)
  under_group(
    to_unrecorded + group(sections, :repaired, length),
    sections,
    :satisfactory,
    wanted,
    length,
  )
}

proof fn under_group(
  earlier: [[u8]],
  sections: [Section],
  added: Group,
  wanted: [u8],
  length: Length,
) {
  claim under(earlier + group(sections, added, length), wanted)
    == under(earlier, wanted)
      + if heading(added) == wanted { listing(sections, added, length) } else { [] }

  prove every section in sections { entry(section, length).all(is_indented) }

  under_block(earlier, heading(added), listing(sections, added, length), wanted)
}

// Whether a reader could tell each section's title from every other line of a group.
spec fn has_distinct_titles(sections: [Section]) -> Bool {
  sections.all_distinct(title) and every section in sections { is_title(title(section)) }
}

spec fn is_title(words: [u8]) -> Bool { words != "(none)" and not words.starts_with("  ") }

// The lines under a title are indented further, so none of them can pass for one.
proof fn count_in_entry(section: Section, words: [u8], length: Length) {
  require is_title(words)
  claim entry(section, length).count_of("  " + words) == if title(section) == words { 1 } else { 0 }

  details = entry(section, length)[1..]
  prove every line in details { line.starts_with("    ") }
}

proof fn count_in_entries(members: [Section], words: [u8], length: Length) {
  require is_title(words)
  claim members.flat_map(member => entry(member, length)).count_of("  " + words)
    == members.count(member => title(member) == words)

  if members.last() is some(last) {
    count_in_entries(members[..members.size - 1], words, length)
    count_in_entry(last, words, length)
  }
}

proof fn count_in_listing(sections: [Section], section: Section, which: Group, length: Length) {
  require has_distinct_titles(sections), sections.has(section)
  claim listing(sections, which, length).count_of("  " + title(section))
    == if belongs(section, which) { 1 } else { 0 }

  members = sections.filter(member => belongs(member, which))
  count_in_entries(members, title(section), length)
  prove members.count(member => title(member) == title(section))
    == if belongs(section, which) { 1 } else { 0 }
}

proof fn titles_are_distinct(required: Required, records: [Record], sections: [Section]) {
  require sections == survey.gather(required, records)
  require input.is_fit_list(required), input.are_fit_records(records)
  claim has_distinct_titles(sections)

  // Each section's name comes from the list or from a record.
  prove every section in sections { is_well_named(section) }
  prove every one in sections {
    every other in sections {
      if title(one) == title(other) { one.name.key == other.name.key }
    }
  } by {
    // This is where the rule against reserved names is needed.
    same_title(one, other)
  }
}

spec fn is_well_named(section: Section) -> Bool {
  names.is_keyed(section.name) and (not section.is_required or input.is_listable(section.name))
}

// This would be false if a listed name could end in the words that mark an unlisted one.
proof fn same_title(one: Section, other: Section) {
  require is_well_named(one), is_well_named(other), title(one) == title(other)
  claim one.name.key == other.name.key
}

proof fn lines_read_back(report: [[u8]]) {
  require report.size > 0, every line in report { not line.has('\n') }
  claim report.join("\n").parts('\n') == report

  earlier = report[..report.size - 1]
  if earlier.size > 0 { lines_read_back(earlier) }
}

proof fn entry_has_no_line_feed(section: Section, length: Length) {
  require every record in section.records { names.is_tidy(record.note) }
  claim entry(section, length).all(line => not line.has('\n'))

  prove every record in section.records { not dated_line(record, section).has('\n') }
  prove every record in shown(section, length) { not dated_line(record, section).has('\n') }
  prove undated_lines(section).all(line => not line.has('\n'))
}

proof fn no_line_is_forged(surveyed: Survey, sections: [Section], length: Length) {
  require input.has_fit_particulars(surveyed)
  require every section in sections {
    every record in section.records { names.is_tidy(record.note) }
  }

  claim text(surveyed, sections, length).parts('\n') == lines(surveyed, sections, length) + [""]

  prove every section in sections { entry(section, length).all(line => not line.has('\n')) } by {
    entry_has_no_line_feed(section, length)
  }

  prove every which: Group {
    group(sections, which, length).all(line => not line.has('\n'))
  }

  prove every section in sections { not old_look(section).has('\n') }
  prove why_clear(surveyed, sections).all(line => not line.has('\n'))
  prove reasons(surveyed, sections).all(line => not line.has('\n'))
  prove opening(surveyed, sections).all(line => not line.has('\n'))

  lines_read_back(lines(surveyed, sections, length))
  parts_join(lines(surveyed, sections, length).join("\n"), '\n', "")
}
