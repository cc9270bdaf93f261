// Words and lays out the homeowner's report.
import time { Date }
import ./history { History }
import ./owed
import ./survey { Group, Record, Section, Survey }
import ./verdict { Concern, Verdict }

pub type Length = full | short

pub fn render(surveyed: Survey, sections: [Section], length: Length) -> Text {
  claim result == owed.text(surveyed, sections, length)

  lines(surveyed, sections, length).join("\n") + "\n"
}

fn lines(surveyed: Survey, sections: [Section], length: Length) -> List<Text> {
  claim result == owed.lines(surveyed, sections, length)

  overall = verdict.decide(sections)
  var lines: List<Text> = ["FLUE INSPECTION REPORT", ""]
  lines += particulars(surveyed)
  lines += ["Verdict: {verdict_words(overall)}", "", "Reasons:"]
  prove lines == owed.opening(surveyed, sections)
  lines += reasons(surveyed, sections, overall)
  lines += Group.all.flat_map(group => group_lines(sections, group, length))
  if length == :short { lines += closing(sections) }
  lines
}

fn particulars(surveyed: Survey) -> List<Text> {
  claim result == owed.particulars(surveyed)

  var lines = List<Text>()
  if surveyed.address is some(address) { lines.push("Property: {address}") }
  lines += surveyed.visits.map(visit => "Visit: {visit.date} by {visit.inspector}")
  if not lines.is_empty() { lines.push("") }
  lines
}

fn reasons(surveyed: Survey, sections: [Section], overall: Verdict) -> List<Text> {
  proved require overall == verdict.decide(sections)
  claim result == owed.reasons(surveyed, sections)

  if overall == :clear { clear_reasons(surveyed, sections) } else { not_clear_reasons(sections) }
}

fn clear_reasons(surveyed: Survey, sections: [Section]) -> List<Text> {
  proved require verdict.decide(sections) == :clear
  claim result == owed.why_clear(surveyed, sections)

  var lines: List<Text> = if sections.any(section => section.group() == :repaired) {
    ["  - Every required section was fully seen, and every recorded defect was repaired."]
  } else {
    ["  - Every required section was fully seen, and no defect was recorded."]
  }

  if surveyed.visits.last() is some(latest) { lines += old_look_reasons(sections, latest.date) }
  lines
}

// An old look still clears a section, so the homeowner is told how old it is. owed.stet calls
// `last_look` too, so the date is checked by proofs/nothing_stale.stet, and not by this claim.
fn old_look_reasons(sections: [Section], latest: Date) -> List<Text> {
  claim result == owed.old_looks(sections, latest)

  var lines = List<Text>()
  for at, section in sections {
    invariant lines == owed.old_looks(sections[..at], latest)

    if section.is_required and section.last_look() is some(seen) and seen < latest {
      lines.push("  - Last fully seen on {seen}, before the latest visit: {section.name.text}")
    }
  }

  lines
}

table verdict_words(overall: Verdict) -> Str {
  :clear                    => "CLEAR"
  :defective                => "NOT CLEAR - defective"
  :incomplete               => "NOT CLEAR - the survey is incomplete"
  :defective_and_incomplete => "NOT CLEAR - defective, and the survey is incomplete"
}

fn not_clear_reasons(sections: [Section]) -> List<Text> {
  claim result == owed.why_not_clear(sections)

  Concern.all.flat_map(concern => reasons_for_concern(sections, concern))
}

fn reasons_for_concern(sections: [Section], concern: Concern) -> List<Text> {
  sections
    .filter(section => verdict.raises(section, concern))
    .map(section => "  - {concern_words(concern)}: {title(section)}")
}

table concern_words(concern: Concern) -> Str {
  :defect      => "Defect found"
  :unseen      => "Could not be seen"
  :partly_seen => "Only partly seen"
  :unrecorded  => "No survey record"
}

fn group_lines(sections: [Section], group: Group, length: Length) -> List<Text> {
  claim result == owed.group(sections, group, length)

  var listed = List<Text>()
  for at, section in sections {
    spec members = sections[..at].filter(done => owed.belongs(done, group))

    invariant listed == members.flat_map(member => owed.entry(member, length))

    if section.group() == group { listed += section_lines(section, length) }
  }

  if listed.is_empty() and group == :repaired { return [] }
  if listed.is_empty() { listed.push("  (none)") }
  ["", heading(group)] + listed
}

table heading(group: Group) -> Str {
  :defective    => "DEFECTIVE - a fault was found"
  :inaccessible => "INACCESSIBLE - not fully seen, so a fault can't be ruled out"
  :unrecorded   => "UNRECORDED - missing from the survey, so a fault can't be ruled out"
  :repaired     => "REPAIRED - a fault was found, and has been put right"
  :satisfactory => "SATISFACTORY - fully seen, and no fault was found"
}

fn section_lines(section: Section, length: Length) -> List<Text> {
  claim result == owed.entry(section, length)

  is_dated = section.records.any(record => record.date is not none)
  var lines: List<Text> = ["  {title(section)}"]
  lines += if is_dated { dated_lines(section, length) } else { undated_lines(section) }
  lines
}

fn dated_lines(section: Section, length: Length) -> List<Text> {
  claim result == owed.shown(section, length).map(record => owed.dated_line(record, section))

  match length {
    :full => dated_lines_where(section, _ => true)
    :short => {
      last = last_visit(section)
      dated_lines_where(section, record => not is_superseded(record, last))
    }
  }
}

fn dated_lines_where(section: Section, is_kept: pure fn(Record) -> Bool) -> List<Text> {
  claim result == section.records.filter(is_kept).map(record => owed.dated_line(record, section))

  past = History.of(section.records)
  has_problem = section.group() is :defective | :inaccessible
  var lines = List<Text>()
  for at, record in section.records {
    invariant lines
      == section.records[..at].filter(is_kept).map(done => owed.dated_line(done, section))

    if not is_kept(record) { continue }
    when = stamp(record, past.settled_on(record))
    is_overruled = record.finding == :satisfactory
      and (has_problem or record.date is some(day) and past.had_problem(day))
    lines.push(if is_overruled { overruled_line(when, record) } else { record_line(when, record) })
  }

  lines
}

fn last_visit(section: Section) -> Date? { section.records.filter_map(record => record.date).max() }

// Whether a short report leaves the record out, given the date of its section's last visit. A
// defect, a blocked view or a repair is never left out, however old it is.
fn is_superseded(record: Record, last: Date?) -> Bool {
  (some(day), some(last_day)) = (record.date, last) else return false
  day < last_day and record.finding == :satisfactory
}

fn closing(sections: [Section]) -> List<Text> {
  claim result == owed.closing(sections, :short)

  count = sections.sum(left_out_count)
  if count == 0 {
    []
  } else {
    ["", "This is a short report. Earlier records left out: {count}"]
  }
}

fn left_out_count(section: Section) -> Int {
  claim result == section.records.size - owed.shown(section, :short).size

  last = last_visit(section)
  section.records.count(record => is_superseded(record, last))
}

fn stamp(record: Record, settled_on: Date?) -> Text {
  date = record.date else return ""
  later = settled_on else return "{date}: "
  how = if record.finding == :defective { "repaired" } else { "seen" }
  "{date} ({how} {later}): "
}

// Problems come first, so that the reader meets them before any record that they overrule.
fn undated_lines(section: Section) -> List<Text> {
  claim result == owed.undated_lines(section)

  problems = section.records.filter(record => record.finding != :satisfactory)
  sound = section.records.filter(record => record.finding == :satisfactory)
  if problems.is_empty() {
    return sound
      .filter(record => not record.note.is_empty())
      .map(record => "    Note: {record.note}")
  }

  problems.map(record => record_line("", record)) + sound.map(record => overruled_line("", record))
}

fn overruled_line(when: Str, record: Record) -> Text {
  proved require record.finding == :satisfactory
  claim result == "    " + when.bytes + owed.overruled_words(record)

  "    {when}A record that reported no problem is overruled.{labeled("Its note", record.note)}"
}

fn record_line(when: Str, record: Record) -> Text {
  claim result == "    " + when.bytes + owed.words(record)

  match record.finding {
    :satisfactory => "    {when}Fully seen, and no fault was found.{labeled("Note", record.note)}"
    :defective if record.note.is_empty() => "    {when}Defect: no details were noted"
    :defective => "    {when}Defect: {record.note}"
    :partly_seen => "    {when}Only partly seen. {obstruction(record.note)}"
    :inaccessible => "    {when}Could not be seen. {obstruction(record.note)}"
    :repaired if record.note.is_empty() => "    {when}Repaired: no details were noted"
    :repaired => "    {when}Repaired: {record.note}"
  }
}

fn labeled(label: Str, note: Str) -> Text {
  if note.is_empty() { "" } else { " {label}: {note}" }
}

fn obstruction(note: Str) -> Text {
  if note.is_empty() {
    "What blocked the view was not noted."
  } else {
    "What blocked the view: {note}"
  }
}

fn title(section: Section) -> Text {
  if section.is_required {
    section.name.text
  } else {
    "{section.name.text} (not on the required list)"
  }
}
