// Shows that an old look can't pass as current. This reads the reasons as the homeowner does, and
// compares them with what the inspector wrote, by none of the rules that the report is made from.
part of owed

pub proof fn dates_each_old_look(
  required: Required,
  surveyed: Survey,
  sections: [Section],
  length: Length,
) {
  spec records = surveyed.records
  spec given = under(lines(surveyed, sections, length), "Reasons:")
  spec is_called_clear = verdict_line(sections) == "Verdict: CLEAR"

  require input.is_fit_list(required), input.has_no_idle_repair(records)
  require input.ends_with_latest_visit(surveyed)
  require sections == survey.gather(required, records)

  claim if is_called_clear and surveyed.visits.size == 0 { given.size == 1 }

  // After the first, the reasons name just the required sections that the latest visit didn't fully
  // see, in the list's order, each with the last day that a visit did.
  claim if is_called_clear and surveyed.visits.last() is some(latest) {
    missed = required.filter(name => not was_fully_seen(name, latest.date, records))
    given.size == 1 + missed.size and every at, name in missed {
      any record in records {
        record.date is some(day)
          and is_last_full_look(name, day, records)
          and given[1 + at] == "  - Last fully seen on {day}, before the latest visit: {name.text}"
      }
    }
  }

  under_heading(surveyed, sections, "Reasons:", length)
  if is_called_clear and surveyed.visits.last() is some(latest) {
    prove given[1..] == old_looks(sections, latest.date)
    forgives_nothing(required, records, sections)
    prove every at, name in required {
      sections[at].name == name
        and has_old_look(sections[at], latest.date)
          == not was_fully_seen(name, latest.date, records)
        and sections[at].last_look() is some(day)
        and is_last_full_look(name, day, records)
    } by {
      last_look_is_full(sections[at], records, latest.date)
    }

    in_list_order(required, records, sections, latest.date)
  }
}

// Each blocked view has a full look after it, so the last look of all wasn't blocked.
proof fn last_look_is_full(section: Section, records: [Record], latest: Date) {
  require section.is_required
  require section.records == records.filter(record => record.section.key == section.name.key)
  require every record in records {
    is_answered(record, records) and record.date is some(day) and day <= latest
  }

  require any record in records { record.section.key == section.name.key and is_look(record) }
  claim section.last_look() is some(day) and is_last_full_look(section.name, day, records)
  claim has_old_look(section, latest) == not was_fully_seen(section.name, latest, records)
}

proof fn in_list_order(required: [Name], records: [Record], sections: [Section], latest: Date) {
  spec missed = required.filter(name => not was_fully_seen(name, latest, records))
  spec named = sections.filter(section => has_old_look(section, latest))

  require required.size <= sections.size
  require every at, section in sections {
    if at < required.size {
      section.name == required[at]
        and has_old_look(section, latest) == not was_fully_seen(section.name, latest, records)
    } else {
      not section.is_required
    }
  }

  decreases sections.size

  claim named.map(section => section.name) == missed

  if sections.size > 0 {
    rest = sections.size - 1
    in_list_order(required[..min(required.size, rest)], records, sections[..rest], latest)
  }
}

spec fn is_last_full_look(name: Name, day: Date, records: [Record]) -> Bool {
  was_fully_seen(name, day, records) and every record in records {
    if record.date is some(later) and day < later { not was_fully_seen(name, later, records) }
  }
}

// Whether that day's visit looked at the section, with nothing in its way.
spec fn was_fully_seen(name: Name, day: Date, records: [Record]) -> Bool {
  (any record in records {
    record.section.key == name.key and record.date == day and is_look(record)
  })
    and every record in records {
      if record.section.key == name.key and record.date == day {
        record.finding is not :partly_seen | :inaccessible
      }
    }
}
