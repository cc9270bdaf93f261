// The report that the homeowner is owed, line for line. Only claims use it. It deliberately repeats
// the words and rules of report.stet and verdict.stet, so that one slip can't change both.
//
// The one rule that it shares with them is `Section.last_look`. That's checked against the records
// themselves by `last_look_is_full`, in proofs/nothing_stale.stet.
part proofs/nothing_forged     // No text from the files can start a line of the report.
part proofs/nothing_forgiven   // A return visit can't wrongly clear a flue.
part proofs/nothing_hidden     // Every defect, blocked view and repair appears.
part proofs/nothing_misplaced  // Each section is named once, in the right group.
part proofs/nothing_split      // Quotes and dashes can't make two sections of one.
part proofs/nothing_stale      // An old look can't pass as current.
part proofs/nothing_uncounted  // A short report says how much it left out.
part proofs/under_headings     // How those proofs find the lines under a heading.

import time { Date }
import ./history
import ./input
import ./names { Name }
import ./report { Length }
import ./survey { Finding, Group, Record, Required, Section, Survey, Visit }
import ./verdict

pub spec fn text(surveyed: Survey, sections: [Section], length: Length) -> [u8] {
  opaque
  lines(surveyed, sections, length).join("\n") + "\n"
}

pub spec fn lines(surveyed: Survey, sections: [Section], length: Length) -> [[u8]] {
  opaque
  opening(surveyed, sections)
    + reasons(surveyed, sections)
    + group(sections, :defective, length)
    + group(sections, :inaccessible, length)
    + group(sections, :unrecorded, length)
    + group(sections, :repaired, length)
    + group(sections, :satisfactory, length)
    + closing(sections, length)
}

pub spec fn opening(surveyed: Survey, sections: [Section]) -> [[u8]] {
  ["FLUE INSPECTION REPORT", ""] + particulars(surveyed) + [verdict_line(sections), "", "Reasons:"]
}

pub spec fn particulars(surveyed: Survey) -> [[u8]] {
  property: [[u8]] = if surveyed.address is some(address) {
    ["Property: " + address.bytes]
  } else {
    []
  }

  listed = property + surveyed.visits.map(visit_line)
  if listed.size == 0 { [] } else { listed + [""] }
}

spec fn visit_line(visit: Visit) -> [u8] { "Visit: {visit.date} by {visit.inspector}" }

pub spec fn verdict_line(sections: [Section]) -> [u8] {
  if is_clear(sections) { return "Verdict: CLEAR" }
  if sections.all(has_no_gap) { return "Verdict: NOT CLEAR - defective" }
  if sections.any(section => reports(section, :defective)) {
    "Verdict: NOT CLEAR - defective, and the survey is incomplete"
  } else {
    "Verdict: NOT CLEAR - the survey is incomplete"
  }
}

pub spec fn reasons(surveyed: Survey, sections: [Section]) -> [[u8]] {
  if is_clear(sections) { why_clear(surveyed, sections) } else { why_not_clear(sections) }
}

pub spec fn why_clear(surveyed: Survey, sections: [Section]) -> [[u8]] {
  first: [u8] = if sections.any(has_repair) {
    "  - Every required section was fully seen, and every recorded defect was repaired."
  } else {
    "  - Every required section was fully seen, and no defect was recorded."
  }

  latest = surveyed.visits.last() else return [first]
  [first] + old_looks(sections, latest.date)
}

pub spec fn old_looks(sections: [Section], latest: Date) -> [[u8]] {
  sections.filter(section => has_old_look(section, latest)).map(old_look)
}

spec fn has_old_look(section: Section, latest: Date) -> Bool {
  section.is_required and section.last_look() is some(day) and day.is_before(latest)
}

spec fn old_look(section: Section) -> [u8] {
  day = section.last_look() else return []
  "  - Last fully seen on {day}, before the latest visit: {section.name.text}"
}

pub spec fn why_not_clear(sections: [Section]) -> [[u8]] {
  naming("Defect found", sections.filter(section => reports(section, :defective)))
    + naming("Could not be seen", sections.filter(section => reports(section, :inaccessible)))
    + naming("Only partly seen", sections.filter(section => reports(section, :partly_seen)))
    + naming("No survey record", sections.filter(section => section.records.size == 0))
}

spec fn naming(reason: [u8], sections: [Section]) -> [[u8]] {
  sections.map(section => "  - " + reason + ": " + title(section))
}

pub spec fn group(sections: [Section], which: Group, length: Length) -> [[u8]] {
  if listing(sections, which, length).size == 0 {
    []
  } else {
    ["", heading(which)] + listing(sections, which, length)
  }
}

spec fn listing(sections: [Section], which: Group, length: Length) -> [[u8]] {
  members = sections.filter(section => belongs(section, which))
  if members.size == 0 and which != :repaired { return ["  (none)"] }
  members.flat_map(member => entry(member, length))
}

pub spec fn heading(which: Group) -> [u8] {
  match which {
    :defective => "DEFECTIVE - a fault was found"
    :inaccessible => "INACCESSIBLE - not fully seen, so a fault can't be ruled out"
    :unrecorded => "UNRECORDED - missing from the survey, so a fault can't be ruled out"
    :repaired => "REPAIRED - a fault was found, and has been put right"
    :satisfactory => "SATISFACTORY - fully seen, and no fault was found"
  }
}

pub spec fn belongs(section: Section, which: Group) -> Bool {
  has_defect = reports(section, :defective)
  match which {
    :defective => has_defect
    :inaccessible => is_obstructed(section) and not has_defect
    :unrecorded => section.records.size == 0
    :repaired => has_no_gap(section) and not has_defect and has_repair(section)
    :satisfactory => has_no_gap(section) and not has_defect and not has_repair(section)
  }
}

// A section's name, and under it its own records and no others.
pub spec fn entry(section: Section, length: Length) -> [[u8]] {
  ["  " + title(section)] + details(section, length)
}

spec fn details(section: Section, length: Length) -> [[u8]] {
  if section.records.all(record => record.date is none) { return undated_lines(section) }
  shown(section, length).map(record => dated_line(record, section))
}

pub spec fn shown(section: Section, length: Length) -> [Record] {
  section.records.filter(record => is_shown(record, section, length))
}

pub spec fn is_shown(record: Record, section: Section, length: Length) -> Bool {
  length == :full or record.finding != :satisfactory or is_latest(record, section)
}

// Whether no later visit has a record for the section.
spec fn is_latest(record: Record, section: Section) -> Bool {
  not any other in section.records {
    record.date is some(day) and other.date is some(later) and day < later
  }
}

pub spec fn closing(sections: [Section], length: Length) -> [[u8]] {
  count = left_out(sections)
  if length == :full or count == 0 {
    []
  } else {
    ["", "This is a short report. Earlier records left out: {count}"]
  }
}

spec fn left_out(sections: [Section]) -> Int {
  sections.sum(section => section.records.size - shown(section, :short).size)
}

pub spec fn undated_lines(section: Section) -> [[u8]] {
  problems = section.records.filter(record => record.finding != :satisfactory)
  sound = section.records.filter(record => record.finding == :satisfactory)
  if problems.size > 0 {
    problems.map(record => "    " + words(record))
      + sound.map(record => "    " + overruled_words(record))
  } else {
    sound.filter(record => record.note.size > 0).map(record => "    Note: " + record.note.bytes)
  }
}

pub spec fn dated_line(record: Record, section: Section) -> [u8] {
  is_overruled = record.finding == :satisfactory and any other in section.records {
    history.stands(other, section.records)
      or record.date is some(day) and history.stands_after(day, other, section.records)
  }

  said = if is_overruled { overruled_words(record) } else { words(record) }
  "    " + stamp(record, section.records) + said
}

spec fn stamp(record: Record, own: [Record]) -> [u8] {
  date = record.date else return ""
  match history.settlement(record, own) {
    none => "{date}: "
    some(later) if record.finding == :defective => "{date} (repaired {later}): "
    some(later) => "{date} (seen {later}): "
  }
}

pub spec fn title(section: Section) -> [u8] {
  section.name.text.bytes + if section.is_required { "" } else { " (not on the required list)" }
}

// What the report has to say of a record, with the inspector's note in it word for word.
pub spec fn words(record: Record) -> [u8] {
  is_noted = record.note.size > 0
  match record.finding {
    :satisfactory if is_noted => "Fully seen, and no fault was found. Note: {record.note}"
    :satisfactory => "Fully seen, and no fault was found."
    :defective if is_noted => "Defect: {record.note}"
    :defective => "Defect: no details were noted"
    :partly_seen if is_noted => "Only partly seen. What blocked the view: {record.note}"
    :partly_seen => "Only partly seen. What blocked the view was not noted."
    :inaccessible if is_noted => "Could not be seen. What blocked the view: {record.note}"
    :inaccessible => "Could not be seen. What blocked the view was not noted."
    :repaired if is_noted => "Repaired: {record.note}"
    :repaired => "Repaired: no details were noted"
  }
}

// What the report has to say of a satisfactory record that a problem overrules.
pub spec fn overruled_words(record: Record) -> [u8] {
  if record.note.size > 0 {
    "A record that reported no problem is overruled. Its note: {record.note}"
  } else {
    "A record that reported no problem is overruled."
  }
}

spec fn is_clear(sections: [Section]) -> Bool {
  every section in sections { has_no_gap(section) and not reports(section, :defective) }
}

// Whether the section has records, and no blocked view stands in it.
spec fn has_no_gap(section: Section) -> Bool {
  section.records.size > 0 and not is_obstructed(section)
}

spec fn is_obstructed(section: Section) -> Bool {
  reports(section, :inaccessible) or reports(section, :partly_seen)
}

spec fn has_repair(section: Section) -> Bool {
  any record in section.records { record.finding == :repaired }
}

// Only what stands counts.
spec fn reports(section: Section, finding: Finding) -> Bool {
  any record in section.records {
    record.finding == finding and history.stands(record, section.records)
  }
}
