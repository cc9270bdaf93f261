// Compares the short report with the full one, and shows what it keeps and that its count is
// honest.
part of owed

// Down to the last reason, the two are the same. misplaces_nothing gives both the same groups.
pub proof fn starts_alike(surveyed: Survey, sections: [Section]) {
  spec top = opening(surveyed, sections) + reasons(surveyed, sections)

  claim every length: Length {
    lines(surveyed, sections, length)[..top.size + 1] == top + [""]
  }
}

// Under a section's name is the full report's line for each record of its last visit.
pub proof fn shows_the_last_visit(section: Section, record: Record, day: Date) {
  require section.records.has(record), record.date == day
  require every other in section.records { other.date is some(date) and date <= day }
  claim entry(section, :short).has(dated_line(record, section))
  claim entry(section, :full).has(dated_line(record, section))
}

// It has every other record but the satisfactory ones too, in the full report's words and order.
pub proof fn drops_only_sound_records(section: Section) {
  claim shown(section, :short).filter(must_appear) == section.records.filter(must_appear)

  keeps_what_must_appear(section.records, section)
}

proof fn keeps_what_must_appear(records: [Record], section: Section) {
  claim records.filter(record => is_shown(record, section, :short)).filter(must_appear)
    == records.filter(must_appear)

  if records.size > 0 { keeps_what_must_appear(records[..records.size - 1], section) }
}

// The number at the end is how many lines the full report has that the short one lacks. If it lacks
// none, it has no such ending.
pub proof fn counts_what_is_missing(surveyed: Survey, sections: [Section]) {
  spec full = lines(surveyed, sections, :full)
  spec short = lines(surveyed, sections, :short)

  claim short == full
    or short.size - 2 < full.size
      and short[short.size - 2..]
        == ["", "This is a short report. Earlier records left out: {full.size - (short.size - 2)}"]

  group_shrinks(sections, :defective)
  group_shrinks(sections, :inaccessible)
  group_shrinks(sections, :unrecorded)
  group_shrinks(sections, :repaired)
  group_shrinks(sections, :satisfactory)
  groups_add_up(sections)
}

pub proof fn shortens_nothing_without_visits(surveyed: Survey, sections: [Section]) {
  require every section in sections {
    every record in section.records { record.date is none }
  }

  claim text(surveyed, sections, :short) == text(surveyed, sections, :full)

  prove every section in sections { shown(section, :short).size == section.records.size }
  prove every which: Group {
    group(sections, which, :short) == group(sections, which, :full)
  } by {
    group_shrinks(sections, which)
  }
}

spec fn left_out_of(sections: [Section], which: Group) -> Int {
  left_out(sections.filter(section => belongs(section, which)))
}

proof fn groups_add_up(sections: [Section]) {
  claim left_out(sections)
    == left_out_of(sections, :defective)
      + left_out_of(sections, :inaccessible)
      + left_out_of(sections, :unrecorded)
      + left_out_of(sections, :repaired)
      + left_out_of(sections, :satisfactory)

  if sections.size > 0 { groups_add_up(sections[..sections.size - 1]) }
}

proof fn group_shrinks(sections: [Section], which: Group) {
  spec full = group(sections, which, :full)
  spec short = group(sections, which, :short)

  claim full.size - short.size == left_out_of(sections, which) and short.size <= full.size
  claim if short.size == full.size { short == full }

  entries_shrink(sections.filter(section => belongs(section, which)))
}

proof fn entries_shrink(members: [Section]) {
  spec full = members.flat_map(member => entry(member, :full))
  spec short = members.flat_map(member => entry(member, :short))

  claim full.size - short.size == left_out(members) and members.size <= short.size <= full.size
  claim if short.size == full.size { short == full }

  if members.last() is some(last) {
    entries_shrink(members[..members.size - 1])
    entry_shrinks(last)
  }
}

proof fn entry_shrinks(section: Section) {
  spec full = entry(section, :full)
  spec short = entry(section, :short)

  claim full.size - short.size == section.records.size - shown(section, :short).size
  claim if short.size == full.size { short == full }
}
