// Shows that in a survey that's accepted, records are dated exactly when there are visits, and
// nothing is dated after the last of those.
part of input

proof fn dates_follow_visits(lines: [Str], survey: Survey) {
  require is_valid_up_to(lines, lines.size), are_visits_in(lines, survey.visits)
  require survey.records.map(record => record.date) == record_dates(lines)
  claim every record in survey.records { (record.date is none) == (survey.visits.size == 0) }
  claim ends_with_latest_visit(survey)

  dates_rise(lines, lines.size)
}

proof fn dates_rise(lines: [Str], end: Int) {
  spec done = lines[..end]

  require 0 <= end <= lines.size, is_valid_up_to(lines, lines.size)

  claim every date in record_dates(done) { (date is none) == not lines.any(is_visit_line) }
  claim every date in record_dates(done) { is_no_later(date, last_visit_date(done)) }
  claim every line in done.filter(is_visit_line) {
    is_no_later(date_in(line), last_visit_date(done))
  }

  if end > 0 {
    dates_rise(lines, end - 1)
    prove may_follow(lines[..end - 1], lines[end - 1], lines.any(is_visit_line))
    prove is_no_later(last_visit_date(lines[..end - 1]), last_visit_date(done))
  }
}

spec fn is_no_later(date: Date?, limit: Date?) -> Bool {
  if date is some(day) { limit is some(latest) and day <= latest }
}
