// Reads the report as the homeowner does, by finding the lines under a heading. The claims in
// nothing_misplaced.stet and nothing_stale.stet are stated by `under`, and proved by
// `under_heading`.
part of owed

// The last line that isn't indented.
spec fn last_heading(report: [[u8]]) -> [u8] {
  last = report.last() else return []
  if is_indented(last) { last_heading(report[..report.size - 1]) } else { last }
}

// The indented lines that come under this heading, wherever in the report it is.
spec fn under(report: [[u8]], wanted: [u8]) -> [[u8]] {
  last = report.last() else return []
  earlier = report[..report.size - 1]
  under(earlier, wanted)
    + if is_indented(last) and last_heading(earlier) == wanted { [last] } else { [] }
}

spec fn is_indented(line: [u8]) -> Bool { line.size > 0 and line[0] == ' ' }

proof fn nothing_under(report: [[u8]], wanted: [u8]) {
  require every line in report { not is_indented(line) }
  claim under(report, wanted) == []

  if report.size > 0 { nothing_under(report[..report.size - 1], wanted) }
}

// A blank line, a heading and its indented lines add to that heading, and to no other.
proof fn under_block(earlier: [[u8]], head: [u8], body: [[u8]], wanted: [u8]) {
  require not is_indented(head), body.all(is_indented)
  decreases body.size
  claim last_heading(earlier + ["", head] + body) == head
  claim under(earlier + ["", head] + body, wanted)
    == under(earlier, wanted) + if head == wanted { body } else { [] }

  if body.size > 0 { under_block(earlier, head, body[..body.size - 1], wanted) }
}

// The reader finds the reasons, or a group's listing, under its heading, and nothing else.
proof fn under_heading(surveyed: Survey, sections: [Section], wanted: [u8], length: Length) {
  spec found = under(lines(surveyed, sections, length), wanted)

  claim if wanted == "Reasons:" { found == reasons(surveyed, sections) }
  claim every which: Group {
    if wanted == heading(which) { found == listing(sections, which, length) }
  }

  top: [[u8]] = ["FLUE INSPECTION REPORT", ""] + particulars(surveyed) + [verdict_line(sections)]
  nothing_under(top, wanted)
  under_block(top, "Reasons:", reasons(surveyed, sections), wanted)
  to_reasons = opening(surveyed, sections) + reasons(surveyed, sections)

  // Only the reasons are under a heading so far. Each of the five groups then adds to its own.
  prove under(to_reasons, wanted)
    == if wanted == "Reasons:" { reasons(surveyed, sections) } else { [] }
  under_group(to_reasons, sections, :defective, wanted, length)
  to_defective = to_reasons + group(sections, :defective, length)
  under_group(to_defective, sections, :inaccessible, wanted, length)
  to_inaccessible = to_defective + group(sections, :inaccessible, length)
  under_group(to_inaccessible, sections, :unrecorded, wanted, length)
  to_unrecorded = to_inaccessible + group(sections, :unrecorded, length)
  under_group(to_unrecorded, sections, :repaired, wanted, length)
  under_group(
    to_unrecorded + group(sections, :repaired, length),
    sections,
    :satisfactory,
    wanted,
    length,
  )
}

proof fn under_group(
  earlier: [[u8]],
  sections: [Section],
  added: Group,
  wanted: [u8],
  length: Length,
) {
  claim under(earlier + group(sections, added, length), wanted)
    == under(earlier, wanted)
      + if heading(added) == wanted { listing(sections, added, length) } else { [] }

  prove every section in sections { entry(section, length).all(is_indented) }

  under_block(earlier, heading(added), listing(sections, added, length), wanted)
}
