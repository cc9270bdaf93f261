// Shows that no report leaves out a defect, a blocked view or a repair.
part of owed

pub proof fn hides_nothing(
  required: Required,
  surveyed: Survey,
  sections: [Section],
  length: Length,
) {
  spec records = surveyed.records

  require sections == survey.gather(required, records)

  claim (lines(surveyed, sections, length)[2 + particulars(surveyed).size] == "Verdict: CLEAR")
    == verdict.is_seen_and_sound(required, records)
  claim every name in required { lines(surveyed, sections, length).has("  {name.text}") }
  claim every record in records {
    not must_appear(record)
      or lines(surveyed, sections, length)
        .has(line_owed(record, records.filter(other => other.section.key == record.section.key)))
  }

  verdict.follows_the_records(required, records)
  prove is_clear(sections) == (verdict.decide(sections) == :clear)
  prove every section in sections { covers(lines(surveyed, sections, length), section) } by {
    is_covered(surveyed, sections, section, length)
  }
}

spec fn must_appear(record: Record) -> Bool {
  match record.finding {
    :defective | :partly_seen | :inaccessible | :repaired => true
    :satisfactory => false
  }
}

// The line that a defect, a blocked view or a repair has to get.
spec fn line_owed(record: Record, own: [Record]) -> [u8] {
  "    " + stamp(record, own) + words(record)
}

// Whether the lines name the section, and show each of its defects, blocked views and repairs.
spec fn covers(report: [[u8]], section: Section) -> Bool {
  report.has("  " + title(section)) and every record in section.records {
    not must_appear(record) or report.has(line_owed(record, section.records))
  }
}

proof fn is_covered(surveyed: Survey, sections: [Section], section: Section, length: Length) {
  require sections.has(section)
  claim covers(lines(surveyed, sections, length), section)

  prove covers(entry(section, length), section)
  prove every which: Group {
    if belongs(section, which) { covers(group(sections, which, length), section) }
  }
}

pub proof fn always_says_why(surveyed: Survey, sections: [Section]) {
  claim reasons(surveyed, sections).size > 0
}
