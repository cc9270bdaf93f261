// Words and lays out the homeowner's report.
import ./survey { Group, Record, Required, Section }
import ./verdict { Concern, Verdict }

pub fn render(sections: [Section]) -> Text { lines(sections).join("\n") + "\n" }

fn lines(sections: [Section]) -> List<Text> {
  claim result.size > 2 and (result[2] == "Verdict: CLEAR") == (verdict.decide(sections) == :clear)
  claim every section in sections { covers(result, section) }

  overall = verdict.decide(sections)
  var lines: List<Text> = [
    "FLUE INSPECTION REPORT",
    "",
    "Verdict: {verdict_words(overall)}",
    "",
    "Reasons:",
  ]
  if overall == :clear {
    lines.push("  - Every required section was fully seen, and no defect was recorded.")
  }

  lines += Concern.all.flat_map(concern => reason_lines(sections, concern))
  lines += Group.all.flat_map(group => group_lines(sections, group))
  lines
}

table verdict_words(overall: Verdict) -> Str {
  :clear                    => "CLEAR"
  :defective                => "NOT CLEAR - defective"
  :incomplete               => "NOT CLEAR - the survey is incomplete"
  :defective_and_incomplete => "NOT CLEAR - defective, and the survey is incomplete"
}

fn reason_lines(sections: [Section], concern: Concern) -> List<Text> {
  sections
    .filter(section => verdict.raises(section, concern))
    .map(section => "  - {concern_words(concern)}: {title(section)}")
}

table concern_words(concern: Concern) -> Str {
  :defect      => "Defect found"
  :unseen      => "Could not be seen"
  :partly_seen => "Only partly seen"
  :unrecorded  => "No survey record"
}

fn group_lines(sections: [Section], group: Group) -> List<Text> {
  claim every section in sections {
    if section.group() == group { covers(result, section) }
  }

  var listed = List<Text>()
  for at, section in sections {
    invariant every done in sections[..at] {
      if done.group() == group { covers(listed, done) }
    }

    if section.group() == group { listed += section_lines(section) }
  }

  if listed.is_empty() { listed.push("  (none)") }
  ["", heading(group)] + listed
}

table heading(group: Group) -> Str {
  :defective    => "DEFECTIVE - a fault was found"
  :inaccessible => "INACCESSIBLE - not fully seen, so a fault can't be ruled out"
  :unrecorded   => "UNRECORDED - missing from the survey, so a fault can't be ruled out"
  :satisfactory => "SATISFACTORY - fully seen, and no fault was found"
}

// Problems come first, so that the reader meets them before any record that they overrule.
fn section_lines(section: Section) -> List<Text> {
  claim covers(result, section)

  problems = section.records.filter_map(problem_line)
  sound = section.records.filter(record => record.finding == :satisfactory)

  var lines: List<Text> = ["  {title(section)}"]
  lines += problems
  if problems.is_empty() {
    lines += sound
      .filter(record => not record.note.is_empty())
      .map(record => "    Note: {record.note}")
  } else {
    lines += sound.map(overruled_line)
  }

  lines
}

fn problem_line(record: Record) -> Text? {
  match record.finding {
    :satisfactory => none
    :defective if record.note.is_empty() => "    Defect: no details were noted"
    :defective => "    Defect: {record.note}"
    :partly_seen => "    Only partly seen. {obstruction(record.note)}"
    :inaccessible => "    Could not be seen. {obstruction(record.note)}"
  }
}

fn obstruction(note: Str) -> Text {
  if note.is_empty() {
    "What blocked the view was not noted."
  } else {
    "What blocked the view: {note}"
  }
}

fn overruled_line(record: Record) -> Text {
  note = if record.note.is_empty() { "" } else { " Its note: {record.note}" }
  "    A record that reported no problem is overruled.{note}"
}

fn title(section: Section) -> Text {
  if section.is_required {
    section.name.text
  } else {
    "{section.name.text} (not on the required list)"
  }
}

// The line that a record's problem has to get, with the inspector's note in it word for word.
spec fn line_owed(record: Record) -> [u8] {
  is_noted = record.note.size > 0
  match record.finding {
    :satisfactory => ""
    :defective if is_noted => "    Defect: {record.note}"
    :defective => "    Defect: no details were noted"
    :partly_seen if is_noted => "    Only partly seen. What blocked the view: {record.note}"
    :partly_seen => "    Only partly seen. What blocked the view was not noted."
    :inaccessible if is_noted => "    Could not be seen. What blocked the view: {record.note}"
    :inaccessible => "    Could not be seen. What blocked the view was not noted."
  }
}

spec fn shows(lines: [Text], record: Record) -> Bool {
  record.finding == :satisfactory or any line in lines { line.bytes == line_owed(record) }
}

// Whether the lines name the section, if it's required, and show each of its problems.
spec fn covers(lines: [Text], section: Section) -> Bool {
  (not section.is_required or lines.has("  {section.name.text}"))
    and every record in section.records { shows(lines, record) }
}

// What the report has, in terms of what the inspector wrote.
pub proof fn hides_nothing(required: Required, records: [Record]) {
  claim (lines(survey.gather(required, records))[2] == "Verdict: CLEAR")
    == verdict.is_seen_and_sound(required, records)

  claim every record in records { shows(lines(survey.gather(required, records)), record) }
  claim every name in required { lines(survey.gather(required, records)).has("  {name.text}") }
}
