// Shows that a return visit can't wrongly clear a flue. These claims speak only of what the
// inspector wrote, and use none of history.stet's rules, so that they can't share a mistake in
// those.
part of owed

pub proof fn forgives_nothing(required: Required, records: [Record], sections: [Section]) {
  require input.has_no_idle_repair(records)
  require sections == survey.gather(required, records)

  claim if verdict_line(sections) == "Verdict: CLEAR" {
    every record in records { is_answered(record, records) }
  }

  // A repair is no substitute for a look at the section.
  claim if verdict_line(sections) == "Verdict: CLEAR" {
    every name in required {
      any record in records { record.section.key == name.key and is_look(record) }
    }
  }

  // A section is only called repaired or satisfactory if each of its problems was answered.
  claim every section in sections {
    if section.group() is :repaired | :satisfactory {
      every record in section.records { is_answered(record, records) }
    }
  }

  // Of those two, it's called repaired exactly when it ever had a defect.
  claim every section in sections {
    if section.group() is :repaired | :satisfactory {
      (section.group() == :repaired)
        == any record in section.records { record.finding == :defective }
    }
  }

  prove every section in sections {
    every record in section.records {
      history.stands(record, section.records) or is_answered(record, records)
    }
  }
}

// In a survey with no visits, no record is later than another, so every problem stands.
pub proof fn settles_nothing_without_visits(records: [Record]) {
  require every record in records { record.date is none }
  claim every record in records {
    verdict.stands(record, records) == (record.finding is :defective | :partly_seen | :inaccessible)
  }
}

// Whether a defect has a later repair, and a blocked view a later look with nothing in its way.
spec fn is_answered(record: Record, records: [Record]) -> Bool {
  match record.finding {
    :satisfactory | :repaired => true
    :defective => any later in records { follows(later, record) and later.finding == :repaired }
    :partly_seen | :inaccessible => any later in records {
      follows(later, record) and is_look(later) and every other in records {
        if other.section.key == later.section.key and other.date == later.date {
          other.finding is not :partly_seen | :inaccessible
        }
      }
    }
  }
}

// Whether the first record is of the same section, and from a later visit.
spec fn follows(later: Record, record: Record) -> Bool {
  (some(first), some(second)) = (record.date, later.date) else return false
  later.section.key == record.section.key and first.is_before(second)
}

spec fn is_look(record: Record) -> Bool { record.finding is :satisfactory | :defective }
