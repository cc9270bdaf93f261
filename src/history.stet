// Works out which of a section's problems a later visit settled, and when. A problem is a defect or
// a blocked view.
import time { Date }
import ./survey { Finding, Record }

// The dates of the visits that matter to one section. They're sorted, so that a long history
// needn't be read again for each of its records.
pub type History {
  pub readonly records: [Record],
  defects: List<Date>,
  repairs: List<Date>,
  blocked_views: List<Date>,
  full_looks: List<Date>,
}
  claim @defects.is_sorted() and @repairs.is_sorted()
  claim @blocked_views.is_sorted() and @full_looks.is_sorted()
  claim every day: Date { @defects.has(day) == is_found_on(day, :defective, @records) }
  claim every day: Date { @repairs.has(day) == is_found_on(day, :repaired, @records) }
  claim every day: Date { @blocked_views.has(day) == is_blocked_on(day, @records) }
  claim every day: Date { @full_looks.has(day) == is_fully_seen_on(day, @records) }

// The records are those of one section.
pub fn History.of(records: [Record]) -> History {
  claim result.records == records

  defects = dates_of(records, [:defective])
  repairs = dates_of(records, [:repaired])
  blocked_views = dates_of(records, [:partly_seen, :inaccessible])
  looks = dates_of(records, [:satisfactory, :defective])
  full_looks = looks.filter(day => last_up_to(blocked_views, day) != day)
  prove every day: Date { blocked_views.has(day) == is_blocked_on(day, records) }
  prove every day: Date {
    looks.has(day)
      == (is_found_on(day, :satisfactory, records) or is_found_on(day, :defective, records))
  }

  prove every day: Date {
    full_looks.has(day) == (looks.has(day) and not blocked_views.has(day))
  }

  History { records, defects, repairs, blocked_views, full_looks }
}

// Returns none if the record still stands, or isn't a problem.
pub fn History.settled_on(self, record: Record) -> Date? {
  claim result == settlement(record, @records)

  match record.finding {
    :defective => first_after(@repairs, try record.date)
    :partly_seen | :inaccessible => first_after(@full_looks, try record.date)
    :satisfactory | :repaired => none
  }
}

// Whether anything stood in the section at the end of that day's visit.
pub fn History.had_problem(self, day: Date) -> Bool {
  claim result == any record in @records { stands_after(day, record, @records) }

  prove every record in @records {
    if record.finding == :defective and record.date is some(date) {
      @defects.has(date) and stands_after(day, record, @records) == is_open(date, @repairs, day)
    }
  }

  prove every record in @records {
    if record.finding is :partly_seen | :inaccessible and record.date is some(date) {
      @blocked_views.has(date)
        and stands_after(day, record, @records) == is_open(date, @full_looks, day)
    }
  }

  prove every date in @blocked_views { is_blocked_on(date, @records) }
  is_unsettled(@defects, @repairs, day) or is_unsettled(@blocked_views, @full_looks, day)
}

// If the latest problem was settled by that day, so was every earlier one of its kind.
fn is_unsettled(found: [Date], settling: [Date], day: Date) -> Bool {
  proved require found.is_sorted() and settling.is_sorted()
  claim result == any date in found { is_open(date, settling, day) }

  latest = last_up_to(found, day) else return false
  settled = first_after(settling, latest) else return true
  settled > day
}

spec fn is_open(found: Date, settling: [Date], day: Date) -> Bool {
  found <= day and not any later in settling { found < later and later <= day }
}

fn dates_of(records: [Record], findings: [Finding]) -> List<Date> {
  claim result.is_sorted()
  claim every day: Date {
    result.has(day) == any record in records { record.date == day and findings.has(record.finding) }
  }

  records
    .filter_map(record => if findings.has(record.finding) { record.date } else { none })
    .sorted()
}

fn first_after(dates: [Date], day: Date) -> Date? {
  proved require dates.is_sorted()
  claim if result is some(first) { dates.has(first) and day < first }
  claim every date in dates {
    if day < date { result is some(first) and first <= date }
  }

  dates.get(dates.partition_point(date => date <= day))
}

fn last_up_to(dates: [Date], day: Date) -> Date? {
  proved require dates.is_sorted()
  claim if result is some(last) { dates.has(last) and last <= day }
  claim every date in dates {
    if date <= day { result is some(last) and date <= last }
  }

  dates.get(dates.partition_point(date => date <= day) - 1)
}

// The rest states what stands and what settles it, one record at a time, for the claims above and
// in other modules. README.md has these rules under "Return visits". `own` has one section's
// records.

spec fn is_problem(record: Record) -> Bool {
  record.finding is :defective | :partly_seen | :inaccessible
}

// Whether the record is a defect or a blocked view that no later visit settles.
pub spec fn stands(record: Record, own: [Record]) -> Bool {
  is_problem(record) and not any later in own { settles(later, record, own) }
}

// The date of the first visit that settles the record.
pub spec fn settlement(record: Record, own: [Record]) -> Date? {
  opaque

  claim if result is some(first) {
    any later in own { settles(later, record, own) and later.date == first }
  }

  claim every later in own {
    if settles(later, record, own) {
      result is some(first) and later.date is some(day) and first <= day
    }
  }

  own.filter_map(later => if settles(later, record, own) { later.date } else { none }).min()
}

// Whether the record stands at the end of that day's visit.
pub spec fn stands_after(day: Date, record: Record, own: [Record]) -> Bool {
  is_problem(record) and record.date is some(found) and found <= day and not any later in own {
    settles(later, record, own) and later.date is some(settled) and settled <= day
  }
}

spec fn settles(later: Record, record: Record, own: [Record]) -> Bool {
  (some(found), some(day)) = (record.date, later.date) else return false
  found < day and match record.finding {
    :defective => later.finding == :repaired
    :partly_seen | :inaccessible => is_fully_seen_on(day, own)
    :satisfactory | :repaired => false
  }
}

spec fn is_fully_seen_on(day: Date, own: [Record]) -> Bool {
  (is_found_on(day, :satisfactory, own) or is_found_on(day, :defective, own))
    and not is_blocked_on(day, own)
}

spec fn is_blocked_on(day: Date, own: [Record]) -> Bool {
  is_found_on(day, :partly_seen, own) or is_found_on(day, :inaccessible, own)
}

spec fn is_found_on(day: Date, finding: Finding, own: [Record]) -> Bool {
  any record in own { record.date == day and record.finding == finding }
}
