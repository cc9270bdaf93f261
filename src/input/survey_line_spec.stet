// Says which lines of a survey are well formed, and what they mean. It repeats survey_line.stet's
// rules on purpose.
part of input

spec fn is_property_line(line: Str) -> Bool {
  opaque
  is_written(line)
    and not line.has('|')
    and names.single_spaced(line).lower_ascii().starts_with("property:")
}

spec fn is_visit_line(line: Str) -> Bool {
  opaque
  is_written(line)
    and not line.has('|')
    and names.single_spaced(line).lower_ascii().starts_with("visit:")
}

spec fn is_record_line(line: Str) -> Bool {
  is_written(line) and not is_property_line(line) and not is_visit_line(line)
}

spec fn address_in(line: Str) -> [u8]? {
  opaque
  text_after("property:", names.single_spaced(line))
}

// This is none unless the line is "Visit: YYYY-MM-DD by ", and then something more.
spec fn date_in(line: Str) -> Date? {
  opaque
  details = try text_after("visit:", names.single_spaced(line))
  if inspector_after_date(details) is none { return none }
  Date.parse(details[..10])
}

spec fn is_visit_in(line: Str, visit: Visit) -> Bool {
  opaque
  details = text_after("visit:", names.single_spaced(line)) else return false
  date_in(line) == visit.date and inspector_after_date(details) == visit.inspector
}

spec fn inspector_after_date(details: [u8]) -> [u8]? {
  if details.size > 10 and details[10] == ' ' { text_after("by", details[11..]) } else { none }
}

// What's left after a word in any case, and a space. It's never empty.
spec fn text_after(word: [u8], text: [u8]) -> [u8]? {
  opaque
  if text.size <= word.size + 1 or text[word.size] != ' ' { return none }
  if text[..word.size].lower_ascii() == word { text[word.size + 1..] } else { none }
}

// Whether the record has the line's section, finding and note, and the line has nothing more.
spec fn is_record_in(line: Str, record: Record) -> Bool {
  opaque
  fields = line.split('|').list()
  2 <= fields.size <= 3
    and Name.parse(fields[0]) == record.section
    and says(fields[1], record.finding)
    and if fields.size == 3 {
      record.note == names.single_spaced(fields[2])
    } else {
      record.note == ""
    }
}

// The key of a record's section, and its finding.
spec fn entry_in(line: Str) -> ([u8], Finding)? {
  opaque
  [section, words, ..] = line.split('|').list() else return none
  (try key_in(section), try Finding.all.first_where(finding => says(words, finding)))
}

spec fn is_well_formed(line: Str) -> Bool {
  opaque
  fields = line.split('|').list()
  is_clean_line(line)
    and 2 <= fields.size <= 3
    and Name.parse(fields[0]) is not none
    and (any finding in Finding.all { says(fields[1], finding) })
    and not (fields.size == 3
      and says(fields[1], :satisfactory)
      and tells_of_problem(names.single_spaced(fields[2])))
    and not (fields.size == 3
      and says(fields[1], :repaired)
      and tells_of_blocked_view(names.single_spaced(fields[2])))
}

spec fn says(field: Str, finding: Finding) -> Bool {
  words = names.single_spaced(field).lower_ascii()
  match finding {
    :satisfactory => words == "satisfactory"
    :defective => words == "defective"
    :partly_seen => words == "partly seen"
    :inaccessible => words == "inaccessible"
    :repaired => words == "repaired"
  }
}

// The note is one that's been single-spaced, as a record's is.
spec fn tells_of_problem(note: Str) -> Bool {
  opaque
  words = unicode.fold_full(names.visible_part(note))
  words.contains("defective") or words.contains("partly seen") or words.contains("inaccessible")
}

spec fn tells_of_blocked_view(note: Str) -> Bool {
  opaque
  words = unicode.fold_full(names.visible_part(note))
  words.contains("partly seen") or words.contains("inaccessible")
}

spec fn is_clean_line(line: Str) -> Bool {
  opaque
  is_safe_text(line) and not holds_stray_visit(line)
}

spec fn holds_stray_visit(line: Str) -> Bool {
  any at in 0..searched(line).size {
    has_visit_at(searched(line), at) and (at > 0 or line.has('|'))
  }
}

// The line without its case, extra spaces or invisible characters.
spec fn searched(line: Str) -> [u8] {
  unicode.fold_full(names.visible_part(names.single_spaced(line)))
}

spec fn has_visit_at(words: [u8], at: Int) -> Bool {
  0 <= at <= words.size - 20
    and words[at..at + 7] == "visit: "
    and (every offset in [7, 8, 9, 10, 12, 13, 15, 16] { words[at + offset].is_digit() })
    and words[at + 11] == '-'
    and words[at + 14] == '-'
    and words[at + 17..at + 20] == " by"
}
