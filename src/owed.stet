// The report that the homeowner is owed, line for line. Only claims use it. It deliberately shares
// no words or rules with report.stet and verdict.stet, so that one slip can't change both.
part proofs/nothing_hidden, proofs/nothing_misplaced

import ./input
import ./names { Name }
import ./survey { Finding, Group, Record, Required, Section, Survey }
import ./verdict

pub spec fn text(surveyed: Survey, sections: [Section]) -> [u8] {
  opaque
  lines(surveyed, sections).join("\n") + "\n"
}

pub spec fn lines(surveyed: Survey, sections: [Section]) -> [[u8]] {
  opaque
  opening(surveyed, sections)
    + reasons(sections)
    + group(sections, :defective)
    + group(sections, :inaccessible)
    + group(sections, :unrecorded)
    + group(sections, :satisfactory)
}

pub spec fn opening(surveyed: Survey, sections: [Section]) -> [[u8]] {
  ["FLUE INSPECTION REPORT", ""] + particulars(surveyed) + [verdict_line(sections), "", "Reasons:"]
}

pub spec fn particulars(surveyed: Survey) -> [[u8]] {
  address = surveyed.address else return []
  ["Property: " + address.bytes, ""]
}

pub spec fn verdict_line(sections: [Section]) -> [u8] {
  if is_clear(sections) { return "Verdict: CLEAR" }
  if sections.all(is_fully_seen) { return "Verdict: NOT CLEAR - defective" }
  if sections.any(section => reports(section, :defective)) {
    "Verdict: NOT CLEAR - defective, and the survey is incomplete"
  } else {
    "Verdict: NOT CLEAR - the survey is incomplete"
  }
}

pub spec fn reasons(sections: [Section]) -> [[u8]] {
  if is_clear(sections) {
    return ["  - Every required section was fully seen, and no defect was recorded."]
  }

  naming("Defect found", sections.filter(section => reports(section, :defective)))
    + naming("Could not be seen", sections.filter(section => reports(section, :inaccessible)))
    + naming("Only partly seen", sections.filter(section => reports(section, :partly_seen)))
    + naming("No survey record", sections.filter(section => section.records.size == 0))
}

spec fn naming(reason: [u8], sections: [Section]) -> [[u8]] {
  sections.map(section => "  - " + reason + ": " + title(section))
}

pub spec fn group(sections: [Section], which: Group) -> [[u8]] {
  ["", heading(which)] + listing(sections, which)
}

spec fn listing(sections: [Section], which: Group) -> [[u8]] {
  members = sections.filter(section => belongs(section, which))
  if members.size == 0 { ["  (none)"] } else { members.flat_map(entry) }
}

pub spec fn heading(which: Group) -> [u8] {
  match which {
    :defective => "DEFECTIVE - a fault was found"
    :inaccessible => "INACCESSIBLE - not fully seen, so a fault can't be ruled out"
    :unrecorded => "UNRECORDED - missing from the survey, so a fault can't be ruled out"
    :satisfactory => "SATISFACTORY - fully seen, and no fault was found"
  }
}

pub spec fn belongs(section: Section, which: Group) -> Bool {
  has_defect = reports(section, :defective)
  match which {
    :defective => has_defect
    :inaccessible => is_obstructed(section) and not has_defect
    :unrecorded => section.records.size == 0
    :satisfactory => is_fully_seen(section) and not has_defect
  }
}

// A section's name, and under it its own records and no others.
pub spec fn entry(section: Section) -> [[u8]] {
  problems = section.records.filter(record => record.finding != :satisfactory)
  sound = section.records.filter(record => record.finding == :satisfactory)
  ["  " + title(section)]
    + if problems.size > 0 {
      problems.map(problem) + sound.map(overruled)
    } else {
      sound.filter(record => record.note.size > 0).map(record => "    Note: " + record.note.bytes)
    }
}

pub spec fn title(section: Section) -> [u8] {
  section.name.text.bytes + if section.is_required { "" } else { " (not on the required list)" }
}

// The line that a record's problem has to get, with the inspector's note in it word for word.
pub spec fn problem(record: Record) -> [u8] {
  is_noted = record.note.size > 0
  match record.finding {
    :satisfactory => ""
    :defective if is_noted => "    Defect: {record.note}"
    :defective => "    Defect: no details were noted"
    :partly_seen if is_noted => "    Only partly seen. What blocked the view: {record.note}"
    :partly_seen => "    Only partly seen. What blocked the view was not noted."
    :inaccessible if is_noted => "    Could not be seen. What blocked the view: {record.note}"
    :inaccessible => "    Could not be seen. What blocked the view was not noted."
  }
}

pub spec fn overruled(record: Record) -> [u8] {
  if record.note.size > 0 {
    "    A record that reported no problem is overruled. Its note: {record.note}"
  } else {
    "    A record that reported no problem is overruled."
  }
}

spec fn is_clear(sections: [Section]) -> Bool {
  every section in sections { belongs(section, :satisfactory) }
}

spec fn is_fully_seen(section: Section) -> Bool {
  section.records.size > 0 and not is_obstructed(section)
}

spec fn is_obstructed(section: Section) -> Bool {
  reports(section, :inaccessible) or reports(section, :partly_seen)
}

spec fn reports(section: Section, finding: Finding) -> Bool {
  any record in section.records { record.finding == finding }
}
