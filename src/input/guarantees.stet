// What the readers guarantee of the files that they accept, for the claims of main and owed.
part of input

// What the report needs of the names, if a reader is to tell its sections apart.
pub spec fn is_fit_list(listed: [Name]) -> Bool {
  listed.all_distinct(name => name.key) and listed.all(is_listable)
}

pub spec fn is_listable(name: Name) -> Bool {
  opaque
  names.is_keyed(name)
    and name.text != "(none)"
    and not name.text.ends_with("(not on the required list)")
}

// What it needs of the lines at its top.
pub spec fn has_fit_particulars(survey: Survey) -> Bool {
  (if survey.address is some(address) { not address.has('\n') })
    and every visit in survey.visits { not visit.inspector.has('\n') }
}

// And what it needs of the records.
pub spec fn are_fit_records(records: [Record]) -> Bool { records.all(is_fit_record) }

spec fn is_fit_record(record: Record) -> Bool {
  opaque
  names.is_keyed(record.section) and names.is_tidy(record.note)
}

// Whether no record calls a section satisfactory while its note says that it isn't, or repaired
// while its note says that the view was blocked.
pub spec fn has_no_contradiction(records: [Record]) -> Bool {
  every record in records {
    (if record.finding == :satisfactory { not tells_of_problem(record.note) })
      and if record.finding == :repaired { not tells_of_blocked_view(record.note) }
  }
}

// Whether each repair is in a section that has a defect on record.
pub spec fn has_no_idle_repair(records: [Record]) -> Bool {
  every record in records {
    if record.finding == :repaired { has_entry(records, record.section.key, :defective) }
  }
}

// Whether "Visit: DATE by" is only ever found at the start of a line that's read as a visit.
pub spec fn has_no_stray_visit(lines: [Str]) -> Bool {
  opaque
  every line in lines {
    every at in 0..searched(line).size {
      if has_visit_at(searched(line), at) { at == 0 and is_visit_line(line) }
    }
  }
}

// Whether each record is dated if there are visits, and nothing is dated after the last of them.
pub spec fn ends_with_latest_visit(survey: Survey) -> Bool {
  opaque
  latest = survey.visits.last() else return true
  (every visit in survey.visits { visit.date <= latest.date })
    and every record in survey.records { record.date is some(day) and day <= latest.date }
}
