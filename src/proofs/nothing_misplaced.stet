// Reads the report as the homeowner does, by its headings, and shows that no section's name is
// found in the wrong group, or twice.
part of owed

pub proof fn misplaces_nothing(
  required: Required,
  surveyed: Survey,
  sections: [Section],
  length: Length,
) {
  spec records = surveyed.records

  require input.is_fit_list(required),
    input.are_fit_records(records),
    input.has_fit_particulars(surveyed)
  require sections == survey.gather(required, records)

  // No name, note or address can start a line of its own, such as a heading or a second verdict.
  claim text(surveyed, sections, length).parts('\n') == lines(surveyed, sections, length) + [""]

  // Each section is named once under its own group's heading, and under no other.
  claim every section in sections {
    every which: Group {
      under(lines(surveyed, sections, length), heading(which)).count_of("  " + title(section))
        == if section.group() == which { 1 } else { 0 }
    }
  }

  // A required name is only found under Satisfactory if all of that section was seen, and is sound.
  claim every name in required {
    if under(lines(surveyed, sections, length), heading(:satisfactory)).has("  {name.text}") {
      own = records.filter(record => record.section.key == name.key)
      own.size > 0 and every record in own {
        record.finding != :defective and not history.stands(record, own)
      }
    }
  }

  prove every section in sections {
    every record in section.records { records.has(record) }
  }

  no_line_is_forged(surveyed, sections, length)
  titles_are_distinct(required, records, sections)
  prove every section in sections {
    every which: Group {
      under(lines(surveyed, sections, length), heading(which)).count_of("  " + title(section))
        == if section.group() == which { 1 } else { 0 }
    }
  } by {
    under_heading(surveyed, sections, heading(which), length)
    count_in_listing(sections, section, which, length)
  }

  prove every section in sections {
    if under(lines(surveyed, sections, length), heading(:satisfactory)).has("  " + title(section)) {
      section.group() == :satisfactory
    }
  }
}

// Whether a reader could tell each section's title from every other line of a group.
spec fn has_distinct_titles(sections: [Section]) -> Bool {
  sections.all_distinct(title) and every section in sections { is_title(title(section)) }
}

spec fn is_title(words: [u8]) -> Bool { words != "(none)" and not words.starts_with("  ") }

// The lines under a title are indented further, so none of them can pass for one.
proof fn count_in_entry(section: Section, words: [u8], length: Length) {
  require is_title(words)
  claim entry(section, length).count_of("  " + words) == if title(section) == words { 1 } else { 0 }

  details = entry(section, length)[1..]
  prove every line in details { line.starts_with("    ") }
}

proof fn count_in_entries(members: [Section], words: [u8], length: Length) {
  require is_title(words)
  claim members.flat_map(member => entry(member, length)).count_of("  " + words)
    == members.count(member => title(member) == words)

  if members.last() is some(last) {
    count_in_entries(members[..members.size - 1], words, length)
    count_in_entry(last, words, length)
  }
}

proof fn count_in_listing(sections: [Section], section: Section, which: Group, length: Length) {
  require has_distinct_titles(sections), sections.has(section)
  claim listing(sections, which, length).count_of("  " + title(section))
    == if belongs(section, which) { 1 } else { 0 }

  members = sections.filter(member => belongs(member, which))
  count_in_entries(members, title(section), length)
  prove members.count(member => title(member) == title(section))
    == if belongs(section, which) { 1 } else { 0 }
}

proof fn titles_are_distinct(required: Required, records: [Record], sections: [Section]) {
  require sections == survey.gather(required, records)
  require input.is_fit_list(required), input.are_fit_records(records)
  claim has_distinct_titles(sections)

  // Each section's name comes from the list or from a record.
  prove every section in sections { is_well_named(section) }
  prove every one in sections {
    every other in sections {
      if title(one) == title(other) { one.name.key == other.name.key }
    }
  } by {
    // This is where the rule against reserved names is needed.
    same_title(one, other)
  }
}

spec fn is_well_named(section: Section) -> Bool {
  names.is_keyed(section.name) and (not section.is_required or input.is_listable(section.name))
}

// This would be false if a listed name could end in the words that mark an unlisted one.
proof fn same_title(one: Section, other: Section) {
  require is_well_named(one), is_well_named(other), title(one) == title(other)
  claim one.name.key == other.name.key
}
