// Reads the second file, the survey, and checks each line against those around it.
part of input

// Reads the survey, which may name the property, and then has a visit or a record on each line.
pub fn parse_survey(text: Str) -> Survey {
  claim if succeeds { is_survey_in(text.lines(), result) }
  claim if succeeds {
    are_fit_records(result.records) and has_no_contradiction(result.records)
  }

  claim if succeeds {
    has_fit_particulars(result) and has_no_idle_repair(result.records)
  }

  claim if succeeds {
    every record in result.records { (record.date is none) == (result.visits.size == 0) }
  }

  claim if succeeds { ends_with_latest_visit(result) }
  claim if succeeds { has_no_stray_visit(text.lines()) }
  claim succeeds == is_valid_up_to(text.lines(), text.lines().size)

  lines = text.lines()
  first_written = lines.find_where(line => not is_blank(line))
  first_visit = lines.find_where(line => kind_of(line) == :visit)
  var survey = Survey { address: none, visits: [], records: [] }, bad_lines = List<BadLine>()

  // The keys of the sections in which a defect stood when this visit began, and where its records
  // start.
  var repairable = Set<Text>(), visit_start = 0
  for index, line in lines {
    spec done = lines[..index]

    invariant has_fit_particulars(survey) and has_no_idle_repair(survey.records)
    invariant every key in repairable { has_entry(survey.records, key, :defective) }
    invariant if bad_lines.is_empty() {
      every record in survey.records { (record.date is none) == not lines.any(is_visit_line) }
    }

    invariant 0 <= visit_start <= survey.records.size
    invariant if bad_lines.is_empty() { is_address_in(done, survey.address) }
    invariant if bad_lines.is_empty() { are_visits_in(done, survey.visits) }
    invariant if bad_lines.is_empty() { are_records_in(done, survey.records) }
    invariant if bad_lines.is_empty() {
      survey.records.map(record => record.date) == record_dates(done)
    }

    invariant if bad_lines.is_empty() { is_last_visit(done, survey.records[visit_start..]) }
    invariant if bad_lines.is_empty() {
      every key: Text { repairable.has(key) == had_defect(done, key) }
    }

    invariant bad_lines.is_empty() == is_valid_up_to(lines, index)

    last_date = survey.visits.last()?.date
    prove if bad_lines.is_empty() { last_date == last_visit_date(done) }
    prove if is_written(line) { (first_written == index) == not done.any(is_written) }
    prove if is_record_line(line) {
      (first_visit is some(start) and index < start)
        == (lines.any(is_visit_line) and not done.any(is_visit_line))
    }

    {
      match kind_of(line) {
        :blank => {}
        :property => {
          survey.address = parse_address(line)
          if first_written != index { fail Mistake.late_property }
        }
        :visit => {
          end_visit(edit repairable, survey.records[visit_start..])
          visit_start = survey.records.size
          visit = parse_visit(line)
          survey.visits.push(visit)
          if last_date is some(previous) and visit.date <= previous { fail Mistake.early_visit }
        }
        :record => {
          record = parse_record(line, last_date)
          if first_visit is some(start) and index < start { fail Mistake.before_any_visit }
          if record.finding == :repaired and not repairable.has(record.section.key) {
            fail Mistake.nothing_to_repair
          }

          survey.records.push(record)
        }
      }
    } catch mistake {
      bad_lines.push(BadLine { number: index + 1, text: line, mistake })
    }
  }

  if not bad_lines.is_empty() { fail BadLines { lines: bad_lines } }
  prove lines.any(is_visit_line) == (survey.visits.size > 0)
  proof last_visit_is_latest(lines, survey)
  proof valid_lines_have_no_stray_visit(lines)
  survey
}

// A repair doesn't cover a defect from its own visit, whichever was written first.
fn end_visit(edit repairable: Set<Text>, records: [Record]) {
  claim every key: Text {
    repairable.has(key)
      == (has_entry(records, key, :defective)
        or (old repairable).has(key) and not has_entry(records, key, :repaired))
  }

  for at, record in records {
    invariant every key: Text {
      repairable.has(key)
        == ((old repairable).has(key) and not has_entry(records[..at], key, :repaired))
    }

    if record.finding == :repaired { _ = repairable.swap_remove(record.section.key) }
  }

  spec unrepaired = repairable
  for at, record in records {
    invariant every key: Text {
      repairable.has(key) == (unrepaired.has(key) or has_entry(records[..at], key, :defective))
    }

    if record.finding == :defective { _ = repairable.add(record.section.key) }
  }
}
