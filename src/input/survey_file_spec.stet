// Says which surveys are valid, and what they mean. It repeats survey_file.stet's rules on purpose.
part of input

// Whether the survey has all that the lines give, and nothing else.
pub spec fn is_survey_in(lines: [Str], survey: Survey) -> Bool {
  is_address_in(lines, survey.address)
    and are_visits_in(lines, survey.visits)
    and are_records_in(lines, survey.records)
    and survey.records.map(record => record.date) == record_dates(lines)
}

spec fn is_address_in(lines: [Str], address: Text?) -> Bool {
  written = lines.filter(is_property_line)
  match address {
    some(text) => written.size == 1 and address_in(written[0]) == text
    none => written.size == 0
  }
}

spec fn are_visits_in(lines: [Str], visits: [Visit]) -> Bool {
  written = lines.filter(is_visit_line)
  visits.size == written.size and every at, visit in visits { is_visit_in(written[at], visit) }
}

spec fn are_records_in(lines: [Str], records: [Record]) -> Bool {
  written = lines.filter(is_record_line)
  records.size == written.size and every at, record in records { is_record_in(written[at], record) }
}

// For each record, the date of the nearest visit above it.
spec fn record_dates(lines: [Str]) -> [Date?] {
  last = lines.last() else return []
  earlier = lines[..lines.size - 1]
  record_dates(earlier) + if is_record_line(last) { [last_visit_date(earlier)] } else { [] }
}

spec fn last_visit_date(lines: [Str]) -> Date? { date_in(try lines.filter(is_visit_line).last()) }

// Whether each line before `end` is blank, or is well formed and may come where it does.
spec fn is_valid_up_to(lines: [Str], end: Int) -> Bool {
  every at, line in lines {
    at >= end or may_follow(lines[..at], line, lines.any(is_visit_line))
  }
}

spec fn may_follow(earlier: [Str], line: Str, has_visits: Bool) -> Bool {
  if not is_written(line) { return true }
  if is_property_line(line) {
    return is_clean_line(line) and address_in(line) is not none and not earlier.any(is_written)
  }

  if is_visit_line(line) {
    date = date_in(line) else return false
    return is_clean_line(line) and if last_visit_date(earlier) is some(previous) { previous < date }
  }

  is_well_formed(line)
    and (if has_visits { earlier.any(is_visit_line) })
    and if entry_in(line) is some((key, :repaired)) { had_defect(earlier, key) }
}

// Whether a defect stood in the section when the last visit began.
spec fn had_defect(lines: [Str], key: [u8]) -> Bool {
  last = lines.last() else return false
  earlier = lines[..lines.size - 1]
  if not is_visit_line(last) { return had_defect(earlier, key) }
  last_visit_has(earlier, key, :defective)
    or had_defect(earlier, key) and not last_visit_has(earlier, key, :repaired)
}

spec fn last_visit_has(lines: [Str], key: [u8], finding: Finding) -> Bool {
  last = lines.last() else return false
  if is_visit_line(last) { return false }
  is_record_line(last) and entry_in(last) == (key, finding)
    or last_visit_has(lines[..lines.size - 1], key, finding)
}

spec fn is_last_visit(lines: [Str], records: [Record]) -> Bool {
  every key: Text {
    every finding: Finding {
      has_entry(records, key, finding) == last_visit_has(lines, key, finding)
    }
  }
}

spec fn has_entry(records: [Record], key: [u8], finding: Finding) -> Bool {
  any record in records { record.section.key == key and record.finding == finding }
}
