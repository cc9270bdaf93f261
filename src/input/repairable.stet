// Keeps track of which sections may have a `repaired` record, as the survey is read.
part of input

type Repairable {
  keys: Set<Text> = Set(),  // the sections in which a defect stood when this visit began
  visit_start: Size = 0,    // where this visit's records start, among all the survey's
}

fn Repairable.allows(self, record: Record) -> Bool {
  record.finding != :repaired or @keys.has(record.section.key)
}

// The records are all of those above the new visit.
fn Repairable.start_visit(edit self, records: [Record]) {
  proved require @visit_start <= records.size
  claim @visit_start == records.size

  end_visit(edit @keys, records[@visit_start..])
  @visit_start = records.size
}

// A repair doesn't cover a defect from its own visit, whichever was written first.
fn end_visit(edit repairable: Set<Text>, records: [Record]) {
  claim every key: Text {
    repairable.has(key)
      == (has_entry(records, key, :defective)
        or (old repairable).has(key) and not has_entry(records, key, :repaired))
  }

  for at, record in records {
    invariant every key: Text {
      repairable.has(key)
        == ((old repairable).has(key) and not has_entry(records[..at], key, :repaired))
    }

    if record.finding == :repaired { _ = repairable.swap_remove(record.section.key) }
  }

  spec unrepaired = repairable
  for at, record in records {
    invariant every key: Text {
      repairable.has(key) == (unrepaired.has(key) or has_entry(records[..at], key, :defective))
    }

    if record.finding == :defective { _ = repairable.add(record.section.key) }
  }
}

// Whether this agrees with the lines that have been read, and with the records that they gave.
spec fn Repairable.is_up_to_date(self, lines: [Str], records: [Record]) -> Bool {
  @visit_start <= records.size
    and is_last_visit(lines, records[@visit_start..])
    and (every key: Text { @keys.has(key) == had_defect(lines, key) })
    and every key in @keys { has_entry(records, key, :defective) }
}
