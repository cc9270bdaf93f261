// Reads the second file, the survey, and checks each line against those around it.
part of input

// Reads the survey, which may name the property, and then has a visit or a record on each line.
pub fn parse_survey(text: Str) -> Survey {
  claim if succeeds { is_survey_in(text.lines(), result) }
  claim if succeeds {
    are_fit_records(result.records) and has_no_contradiction(result.records)
  }

  claim if succeeds {
    has_fit_particulars(result) and has_no_idle_repair(result.records)
  }

  claim if succeeds {
    every record in result.records { (record.date is none) == (result.visits.size == 0) }
  }

  claim if succeeds { ends_with_latest_visit(result) }
  claim if succeeds { has_no_stray_visit(text.lines()) }
  claim succeeds == is_valid_up_to(text.lines(), text.lines().size)

  lines = text.lines()
  order = LineOrder.of(lines)
  var survey = Survey { address: none, visits: [], records: [] }, repairable = Repairable {}
  var bad_lines = List<BadLine>()
  for index, line in lines {
    invariant bad_lines.is_empty() == is_valid_up_to(lines, index)
    invariant if bad_lines.is_empty() { has_read(lines[..index], survey, repairable) }

    read_line(edit survey, edit repairable, order, index) catch mistake {
      bad_lines.push(BadLine { number: index + 1, text: line, mistake })
    }
  }

  if not bad_lines.is_empty() { fail BadLines { lines: bad_lines } }
  proof dates_follow_visits(lines, survey)
  proof valid_lines_have_no_stray_visit(lines)
  survey
}

// Adds one line to the survey. A mistake in the line itself is named before one in where it comes.
// This is inlined because it runs for every line.
inline fn read_line(
  edit survey: Survey,
  edit repairable: Repairable,
  order: LineOrder,
  index: Int,
) {
  spec lines = order.lines
  spec was_on_track = order.is_accurate() and has_read(lines[..index], old survey, old repairable)

  proved require 0 <= index < lines.size and repairable.visit_start <= survey.records.size
  claim repairable.visit_start <= survey.records.size
  claim if was_on_track {
    succeeds == may_follow(lines[..index], lines[index], lines.any(is_visit_line))
  }

  claim if was_on_track and succeeds { has_read(lines[..index + 1], survey, repairable) }

  line = order.lines[index]
  prove if was_on_track {
    survey.visits.last()?.date == last_visit_date(lines[..index])
  }

  proof next_line_adds(lines, index)
  match kind_of(line) {
    :blank => {}
    :property => {
      survey.address = parse_address(line)
      if order.has_text_above(index) { fail Mistake.late_property }
    }
    :visit => {
      // Even a bad Visit line starts a visit, so that no repair is refused on its account.
      spec before = repairable
      repairable.start_visit(survey.records)
      proof visit_keeps_up_to_date(lines, index, survey.records, before, repairable)
      add_visit(edit survey.visits, parse_visit(line))
    }
    :record => {
      record = parse_record(line, survey.visits.last()?.date)
      if order.is_above_first_visit(index) { fail Mistake.before_any_visit }
      if not repairable.allows(record) { fail Mistake.nothing_to_repair }
      survey.records.push(record)
    }
  }
}

// An early visit is still added, so that one mistyped year doesn't refuse every visit below it.
fn add_visit(edit visits: List<Visit>, take visit: Visit) {
  claim visits == old visits + [visit]
  claim succeeds == if (old visits).last() is some(last) { last.date < visit.date }

  is_early = visits.last() is some(previous) and visit.date <= previous.date
  visits.push(visit)
  if is_early { fail Mistake.early_visit }
}

// What holds once these lines have been read, if none of them was bad.
spec fn has_read(lines: [Str], survey: Survey, repairable: Repairable) -> Bool {
  is_survey_in(lines, survey)
    and repairable.is_up_to_date(lines, survey.records)
    and has_fit_particulars(survey)
    and are_fit_records(survey.records)
    and has_no_contradiction(survey.records)
    and has_no_idle_repair(survey.records)
}
