// Shows that an old look can't pass as current. This reads the reasons as the homeowner does, and
// compares them with what the inspector wrote, by none of the rules that the report is made from.
part of owed

pub proof fn dates_each_old_look(
  required: Required,
  surveyed: Survey,
  sections: [Section],
  length: Length,
) {
  spec records = surveyed.records
  spec given = under(lines(surveyed, sections, length), "Reasons:")
  spec is_called_clear = verdict_line(sections) == "Verdict: CLEAR"

  require input.is_fit_list(required), input.has_no_idle_repair(records)
  require input.ends_with_latest_visit(surveyed)
  require sections == survey.gather(required, records)

  claim if is_called_clear and surveyed.visits.size == 0 { given.size == 1 }

  // After the first, the reasons name just the required sections that the latest visit didn't fully
  // see, in the list's order, each with the last day that a visit did.
  claim if is_called_clear and surveyed.visits.last() is some(latest) {
    missed = required.filter(name => not was_fully_seen(name, latest.date, records))
    given.size == 1 + missed.size and every at, name in missed {
      any record in records {
        record.date is some(day)
          and is_last_full_view(name, day, records)
          and given[1 + at] == "  - Last fully seen on {day}, before the latest visit: {name.text}"
      }
    }
  }
}

spec fn is_last_full_view(name: Name, day: Date, records: [Record]) -> Bool {
  was_fully_seen(name, day, records) and every record in records {
    if record.date is some(later) and day < later { not was_fully_seen(name, later, records) }
  }
}

// Whether that day's visit looked at the section, with nothing in its way.
spec fn was_fully_seen(name: Name, day: Date, records: [Record]) -> Bool {
  (any record in records {
    record.section.key == name.key and record.date == day and is_view(record)
  })
    and every record in records {
      if record.section.key == name.key and record.date == day {
        record.finding is not :partly_seen | :inaccessible
      }
    }
}
