// Reads the two files' formats. Neither has comments, and only a blank line is ever skipped, since
// a line that went unread could be a required section or a defect.
part proofs/nothing_stray

import time { Date }
import unicode
import ./names { Name }
import ./survey { Finding, Record, Survey, Visit }

// Why a line is refused.
pub table Mistake   | message: Str {
  control_character | "the line has a control character or a text direction mark"
  blank_name        | "the section has no name"
  bar_in_name       | "a section's name can't contain | (the list of sections is the first file)"
  repeated_name     | "this section is already listed, and each needs a name of its own"
  reserved_name     | "a name can't be (none), or end in (not on the required list)"
  not_a_record      | "expected SECTION | FINDING, or SECTION | FINDING | NOTE"
  unknown_finding   | "the finding must be satisfactory, defective, partly seen or inaccessible, or repaired on a return visit"
  contradiction     | "the note contradicts satisfactory by saying defective, partly seen or inaccessible, so change the finding or reword the note"
  unseen_repair     | "the note contradicts repaired by saying partly seen or inaccessible, so give the blocked view a record of its own or reword the note"
  nothing_to_repair | "this section had no unrepaired defect from an earlier visit, so it can't be repaired"
  not_a_property    | "expected Property: ADDRESS"
  late_property     | "the Property line must be the first that isn't blank"
  not_a_visit       | "expected Visit: DATE by INSPECTOR"
  not_a_date        | "the date must be a real day, written YYYY-MM-DD"
  early_visit       | "a visit's date must be later than that of the visit before"
  before_any_visit  | "a record can't be above the first Visit line"
  stray_visit       | "a visit must be on its own line, so split this line, or reword it to avoid Visit: DATE by"
}

pub data BadLine { number: Int, text: Text, mistake: Mistake }

// Lists every bad line, so that the inspector can mend them all at once.
pub data BadLines { lines: List<BadLine> }

// Reads the list of required sections, which has a name on each line.
pub fn parse_names(text: Str) -> List<Name> {
  claim if succeeds { are_names_in(text.lines(), result) }
  claim if succeeds { is_fit_list(result) }
  claim succeeds == is_valid_list(text.lines())

  var listed = List<Name>(), keys = Set<Text>(), bad_lines = List<BadLine>()
  for index, line in text.lines() {
    invariant if bad_lines.is_empty() { are_names_in(text.lines()[..index], listed) }
    invariant is_fit_list(listed) and every name in listed { keys.has(name.key) }
    invariant bad_lines.is_empty() == is_valid_list(text.lines()[..index])
    invariant if bad_lines.is_empty() {
      every done in text.lines()[..index] {
        if is_written(done) and key_in(done) is some(key) { keys.has(key) }
      }
    }

    invariant every key in keys {
      any done in text.lines()[..index] { is_written(done) and key_in(done) == key }
    }

    if is_blank(line) { continue }
    {
      name = parse_name(line)

      // If two sections shared a name, a look at one of them would pass for both.
      if not keys.add(name.key) { fail Mistake.repeated_name }
      listed.push(name)
    } catch mistake {
      bad_lines.push(BadLine { number: index + 1, text: line, mistake })
    }
  }

  if not bad_lines.is_empty() { fail BadLines { lines: bad_lines } }
  listed
}

// Reads the survey, which may name the property, and then has a visit or a record on each line.
pub fn parse_survey(text: Str) -> Survey {
  claim if succeeds { is_survey_in(text.lines(), result) }
  claim if succeeds {
    are_fit_records(result.records) and has_no_contradiction(result.records)
  }

  claim if succeeds {
    has_fit_particulars(result) and has_no_idle_repair(result.records)
  }

  claim if succeeds {
    every record in result.records { (record.date is none) == (result.visits.size == 0) }
  }

  claim if succeeds { ends_with_latest_visit(result) }
  claim if succeeds { has_no_stray_visit(text.lines()) }
  claim succeeds == is_valid_up_to(text.lines(), text.lines().size)

  lines = text.lines()
  first_written = lines.find_where(line => not is_blank(line))
  first_visit = lines.find_where(line => kind_of(line) == :visit)
  var survey = Survey { address: none, visits: [], records: [] }, bad_lines = List<BadLine>()

  // The keys of the sections in which a defect stood when this visit began, and where its records
  // start.
  var repairable = Set<Text>(), visit_start = 0
  for index, line in lines {
    spec done = lines[..index]

    invariant has_fit_particulars(survey) and has_no_idle_repair(survey.records)
    invariant every key in repairable { has_entry(survey.records, key, :defective) }
    invariant if bad_lines.is_empty() {
      every record in survey.records { (record.date is none) == not lines.any(is_visit_line) }
    }

    invariant 0 <= visit_start <= survey.records.size
    invariant if bad_lines.is_empty() { is_address_in(done, survey.address) }
    invariant if bad_lines.is_empty() { are_visits_in(done, survey.visits) }
    invariant if bad_lines.is_empty() { are_records_in(done, survey.records) }
    invariant if bad_lines.is_empty() {
      survey.records.map(record => record.date) == record_dates(done)
    }

    invariant if bad_lines.is_empty() { is_last_visit(done, survey.records[visit_start..]) }
    invariant if bad_lines.is_empty() {
      every key: Text { repairable.has(key) == had_defect(done, key) }
    }

    invariant bad_lines.is_empty() == is_valid_up_to(lines, index)

    last_date = survey.visits.last()?.date
    prove if bad_lines.is_empty() { last_date == last_visit_date(done) }
    prove if is_written(line) { (first_written == index) == not done.any(is_written) }
    prove if is_record_line(line) {
      (first_visit is some(start) and index < start)
        == (lines.any(is_visit_line) and not done.any(is_visit_line))
    }

    {
      match kind_of(line) {
        :blank => {}
        :property => {
          survey.address = parse_address(line)
          if first_written != index { fail Mistake.late_property }
        }
        :visit => {
          end_visit(edit repairable, survey.records[visit_start..])
          visit_start = survey.records.size
          visit = parse_visit(line)
          survey.visits.push(visit)
          if last_date is some(previous) and visit.date <= previous { fail Mistake.early_visit }
        }
        :record => {
          record = parse_record(line, last_date)
          if first_visit is some(start) and index < start { fail Mistake.before_any_visit }
          if record.finding == :repaired and not repairable.has(record.section.key) {
            fail Mistake.nothing_to_repair
          }

          survey.records.push(record)
        }
      }
    } catch mistake {
      bad_lines.push(BadLine { number: index + 1, text: line, mistake })
    }
  }

  if not bad_lines.is_empty() { fail BadLines { lines: bad_lines } }
  prove lines.any(is_visit_line) == (survey.visits.size > 0)
  proof last_visit_is_latest(lines, survey)
  proof valid_lines_have_no_stray_visit(lines)
  survey
}

// A repair doesn't cover a defect from its own visit, whichever was written first.
fn end_visit(edit repairable: Set<Text>, records: [Record]) {
  claim every key: Text {
    repairable.has(key)
      == (has_entry(records, key, :defective)
        or (old repairable).has(key) and not has_entry(records, key, :repaired))
  }

  for at, record in records {
    invariant every key: Text {
      repairable.has(key)
        == ((old repairable).has(key) and not has_entry(records[..at], key, :repaired))
    }

    if record.finding == :repaired { _ = repairable.swap_remove(record.section.key) }
  }

  spec unrepaired = repairable
  for at, record in records {
    invariant every key: Text {
      repairable.has(key) == (unrepaired.has(key) or has_entry(records[..at], key, :defective))
    }

    if record.finding == :defective { _ = repairable.add(record.section.key) }
  }
}

type LineKind = blank | property | visit | record

// A line with a bar is a record, whatever its section is called.
fn kind_of(line: Str) -> LineKind {
  claim (result == :blank) == not is_written(line)
  claim (result == :record) == is_record_line(line)
  claim (result == :property) == is_property_line(line)
  claim (result == :visit) == is_visit_line(line)

  if is_blank(line) { return :blank }
  if line.has('|') { return :record }
  words = names.single_spaced(line).lower_ascii()
  if words.starts_with("property:") { return :property }
  if words.starts_with("visit:") { :visit } else { :record }
}

// Refuses what no kind of line may have. A stray visit is named first, since whatever else is wrong
// with the line may come of two having run together.
fn check_survey_line(line: Str) {
  claim succeeds == is_clean_line(line)
  claim if succeeds { is_safe_text(line) }

  if has_stray_visit(line) { fail Mistake.stray_visit }
  if not is_printable(line) { fail Mistake.control_character }
}

// Such a visit would pass for part of a name or a note, and its records would get the wrong date.
fn has_stray_visit(line: Str) -> Bool {
  claim result == holds_stray_visit(line)

  // Most lines have no colon, and are spared the search.
  if not line.has(':') {
    proof search_adds_no_colon(line)
    return false
  }

  words = folded(names.single_spaced(line))
  first = if line.has('|') { 0 } else { 1 }
  for at in first..words.size {
    invariant every done in first..at { not has_visit_at(words, done) }

    prove starts_with_visit(words.bytes[at..]) == has_visit_at(searched(line), at)
    if starts_with_visit(words.bytes[at..]) { return true }
  }

  false
}

fn starts_with_visit(words: [u8]) -> Bool {
  form = "visit: 0000-00-00 by"
  words.size >= form.size and every at, wanted in form.bytes {
    if wanted == '0' { words[at].is_digit() } else { words[at] == wanted }
  }
}

fn parse_address(line: Str) -> Text {
  claim if succeeds { address_in(line) == result and not result.has('\n') }
  claim succeeds == (is_clean_line(line) and address_in(line) is not none)

  check_survey_line(line)
  after_word("property:", names.single_spaced(line)) else fail Mistake.not_a_property
}

fn parse_visit(line: Str) -> Visit {
  claim if succeeds { is_visit_in(line, result) and not result.inspector.has('\n') }
  claim succeeds == (is_clean_line(line) and date_in(line) is not none)

  check_survey_line(line)
  details = after_word("visit:", names.single_spaced(line)) else fail Mistake.not_a_visit
  (day, some(byline)) = details.cut(' ') else fail Mistake.not_a_visit
  date = Date.parse(day) else fail Mistake.not_a_date
  inspector = after_word("by", byline) else fail Mistake.not_a_visit
  Visit { date, inspector }
}

// Returns what follows the word and a space, if the text starts with those in any case and goes on.
fn after_word(word: Str, text: Str) -> Text? {
  proved require not word.has(' ')
  claim result == text_after(word, text)

  (first, some(rest)) = text.cut(' ') else return none
  if first.lower_ascii() == word and not rest.is_empty() { rest } else { none }
}

fn parse_name(line: Str) -> Name {
  claim if succeeds { is_name_in(line, result) and is_listable(result) }
  claim succeeds == is_valid_name(line)

  if not is_printable(line) { fail Mistake.control_character }
  if line.has('|') { fail Mistake.bar_in_name }
  name = Name.parse(line) else fail Mistake.blank_name

  // The text is what's printed, and the key catches a name that only looks the same.
  if is_reserved(name.text) or is_reserved(name.key) { fail Mistake.reserved_name }
  name
}

// The report has these words for an empty group and an unlisted section. A required section with
// such a name could seem to be under Satisfactory, though nobody had seen it.
fn is_reserved(name: Str) -> Bool {
  name == "(none)" or name.ends_with("(not on the required list)")
}

fn parse_record(line: Str, date: Date?) -> Record {
  claim if succeeds {
    is_record_in(line, result) and result.date == date and is_fit_record(result)
  }

  claim if succeeds { has_no_contradiction([result]) }
  claim if succeeds {
    entry_in(line) is some((key, finding))
      and key == result.section.key
      and finding == result.finding
  }

  claim succeeds == is_well_formed(line)

  check_survey_line(line)

  // A note can't contain a bar. If two lines were run together, the first one's note would
  // otherwise swallow the second record.
  fields = line.split('|').list()
  if not 2 <= fields.size <= 3 { fail Mistake.not_a_record }

  section = Name.parse(fields[0]) else fail Mistake.blank_name
  finding =
    finding_named(names.single_spaced(fields[1]).lower_ascii()) else fail Mistake.unknown_finding
  note = if fields.size == 3 { names.single_spaced(fields[2]) } else { "" }
  if finding == :satisfactory and mentions(note, ["defective", "partly seen", "inaccessible"]) {
    fail Mistake.contradiction
  }

  if finding == :repaired and mentions(note, ["partly seen", "inaccessible"]) {
    fail Mistake.unseen_repair
  }

  Record { section, finding, note, date }
}

// This only looks for the words, so "not defective" counts and "couldn't get in" doesn't.
fn mentions(note: Str, phrases: [Str]) -> Bool {
  text = folded(note)
  phrases.any(words => text.contains(words))
}

// Removes the case and the invisible characters from a single-spaced note or line, so that neither
// can hide the words that it's searched for.
fn folded(text: Str) -> Text { unicode.fold_full(names.visible_part(text)) }

table finding_named(words: Str) -> Finding? {
  "satisfactory" => :satisfactory
  "defective"    => :defective
  "partly seen"  => :partly_seen
  "inaccessible" => :inaccessible
  "repaired"     => :repaired
  else           => none
}

fn is_blank(line: Str) -> Bool { line.chars.all(char => char.is_space()) }

// Names and notes go into the report, where an unsafe character could overwrite or reorder the
// text.
fn is_printable(line: Str) -> Bool {
  line.chars.all(char => char == '\t' or not char.is_unsafe_to_print())
}

// Whether these are the names that the lines give, one for each that isn't blank and in order.
pub spec fn are_names_in(lines: [Str], listed: [Name]) -> Bool {
  written = lines.filter(is_written)
  listed.size == written.size and every at, name in listed { is_name_in(written[at], name) }
}

// Whether the survey has all that the lines give, and nothing else.
pub spec fn is_survey_in(lines: [Str], survey: Survey) -> Bool {
  is_address_in(lines, survey.address)
    and are_visits_in(lines, survey.visits)
    and are_records_in(lines, survey.records)
    and survey.records.map(record => record.date) == record_dates(lines)
}

spec fn is_address_in(lines: [Str], address: Text?) -> Bool {
  written = lines.filter(is_property_line)
  match address {
    some(text) => written.size == 1 and address_in(written[0]) == text
    none => written.size == 0
  }
}

spec fn are_visits_in(lines: [Str], visits: [Visit]) -> Bool {
  written = lines.filter(is_visit_line)
  visits.size == written.size and every at, visit in visits { is_visit_in(written[at], visit) }
}

// For each record, the date of the nearest visit above it.
spec fn record_dates(lines: [Str]) -> [Date?] {
  last = lines.last() else return []
  earlier = lines[..lines.size - 1]
  record_dates(earlier) + if is_record_line(last) { [last_visit_date(earlier)] } else { [] }
}

spec fn last_visit_date(lines: [Str]) -> Date? { date_in(try lines.filter(is_visit_line).last()) }

spec fn are_records_in(lines: [Str], records: [Record]) -> Bool {
  written = lines.filter(is_record_line)
  records.size == written.size and every at, record in records { is_record_in(written[at], record) }
}

spec fn is_written(line: Str) -> Bool {
  any char in line.chars { not char.is_space() }
}

spec fn is_property_line(line: Str) -> Bool {
  opaque
  is_written(line)
    and not line.has('|')
    and names.single_spaced(line).lower_ascii().starts_with("property:")
}

spec fn is_visit_line(line: Str) -> Bool {
  opaque
  is_written(line)
    and not line.has('|')
    and names.single_spaced(line).lower_ascii().starts_with("visit:")
}

spec fn is_record_line(line: Str) -> Bool {
  is_written(line) and not is_property_line(line) and not is_visit_line(line)
}

spec fn address_in(line: Str) -> [u8]? {
  opaque
  text_after("property:", names.single_spaced(line))
}

// This is none unless the line is "Visit: YYYY-MM-DD by ", and then something more.
spec fn date_in(line: Str) -> Date? {
  opaque
  details = try text_after("visit:", names.single_spaced(line))
  if inspector_after_date(details) is none { return none }
  Date.parse(details[..10])
}

spec fn is_visit_in(line: Str, visit: Visit) -> Bool {
  opaque
  details = text_after("visit:", names.single_spaced(line)) else return false
  date_in(line) == visit.date and inspector_after_date(details) == visit.inspector
}

spec fn inspector_after_date(details: [u8]) -> [u8]? {
  if details.size > 10 and details[10] == ' ' { text_after("by", details[11..]) } else { none }
}

// What's left after a word in any case, and a space. It's never empty.
spec fn text_after(word: [u8], text: [u8]) -> [u8]? {
  opaque
  if text.size <= word.size + 1 or text[word.size] != ' ' { return none }
  if text[..word.size].lower_ascii() == word { text[word.size + 1..] } else { none }
}

// Whether each line before `end` is blank, or is well formed and may come where it does.
spec fn is_valid_up_to(lines: [Str], end: Int) -> Bool {
  every at, line in lines {
    at >= end or may_follow(lines[..at], line, lines.any(is_visit_line))
  }
}

spec fn may_follow(earlier: [Str], line: Str, has_visits: Bool) -> Bool {
  if not is_written(line) { return true }
  if is_property_line(line) {
    return is_clean_line(line) and address_in(line) is not none and not earlier.any(is_written)
  }

  if is_visit_line(line) {
    date = date_in(line) else return false
    return is_clean_line(line) and if last_visit_date(earlier) is some(previous) { previous < date }
  }

  is_well_formed(line)
    and (if has_visits { earlier.any(is_visit_line) })
    and if entry_in(line) is some((key, :repaired)) { had_defect(earlier, key) }
}

// Whether a defect stood in the section when the last visit began.
spec fn had_defect(lines: [Str], key: [u8]) -> Bool {
  last = lines.last() else return false
  earlier = lines[..lines.size - 1]
  if not is_visit_line(last) { return had_defect(earlier, key) }
  last_visit_has(earlier, key, :defective)
    or had_defect(earlier, key) and not last_visit_has(earlier, key, :repaired)
}

spec fn last_visit_has(lines: [Str], key: [u8], finding: Finding) -> Bool {
  last = lines.last() else return false
  if is_visit_line(last) { return false }
  is_record_line(last) and entry_in(last) == (key, finding)
    or last_visit_has(lines[..lines.size - 1], key, finding)
}

spec fn is_last_visit(lines: [Str], records: [Record]) -> Bool {
  every key: Text {
    every finding: Finding {
      has_entry(records, key, finding) == last_visit_has(lines, key, finding)
    }
  }
}

spec fn has_entry(records: [Record], key: [u8], finding: Finding) -> Bool {
  any record in records { record.section.key == key and record.finding == finding }
}

// The key of a record's section, and its finding.
spec fn entry_in(line: Str) -> ([u8], Finding)? {
  opaque
  [section, words, ..] = line.split('|').list() else return none
  (try key_in(section), try Finding.all.first_where(finding => says(words, finding)))
}

spec fn is_name_in(line: Str, name: Name) -> Bool {
  opaque
  Name.parse(line) == name
}

// Whether the record has the line's section, finding and note, and the line has nothing more.
spec fn is_record_in(line: Str, record: Record) -> Bool {
  opaque
  fields = line.split('|').list()
  2 <= fields.size <= 3
    and Name.parse(fields[0]) == record.section
    and says(fields[1], record.finding)
    and if fields.size == 3 {
      record.note == names.single_spaced(fields[2])
    } else {
      record.note == ""
    }
}

spec fn is_well_formed(line: Str) -> Bool {
  opaque
  fields = line.split('|').list()
  is_clean_line(line)
    and 2 <= fields.size <= 3
    and Name.parse(fields[0]) is not none
    and (any finding in Finding.all { says(fields[1], finding) })
    and not (fields.size == 3
      and says(fields[1], :satisfactory)
      and tells_of_problem(names.single_spaced(fields[2])))
    and not (fields.size == 3
      and says(fields[1], :repaired)
      and tells_of_blocked_view(names.single_spaced(fields[2])))
}

// Whether each line that isn't blank is a valid name, and no two name the same section.
spec fn is_valid_list(lines: [Str]) -> Bool {
  every at, line in lines {
    if is_written(line) {
      is_valid_name(line) and every earlier in lines[..at] {
        not is_written(earlier) or key_in(earlier) != key_in(line)
      }
    }
  }
}

spec fn key_in(line: Str) -> [u8]? { Name.parse(line)?.key }

spec fn is_valid_name(line: Str) -> Bool {
  opaque
  name = Name.parse(line) else return false
  is_safe_text(line) and not line.has('|') and every spelling in [name.text.bytes, name.key.bytes] {
    spelling != "(none)" and not spelling.ends_with("(not on the required list)")
  }
}

spec fn is_clean_line(line: Str) -> Bool {
  opaque
  is_safe_text(line) and not holds_stray_visit(line)
}

spec fn holds_stray_visit(line: Str) -> Bool {
  any at in 0..searched(line).size {
    has_visit_at(searched(line), at) and (at > 0 or line.has('|'))
  }
}

spec fn is_safe_text(line: Str) -> Bool {
  every char in line.chars {
    if char.is_unsafe_to_print() { char == '\t' }
  }
}

spec fn says(field: Str, finding: Finding) -> Bool {
  words = names.single_spaced(field).lower_ascii()
  match finding {
    :satisfactory => words == "satisfactory"
    :defective => words == "defective"
    :partly_seen => words == "partly seen"
    :inaccessible => words == "inaccessible"
    :repaired => words == "repaired"
  }
}

// Whether "Visit: DATE by" is only ever found at the start of a line that's read as a visit.
pub spec fn has_no_stray_visit(lines: [Str]) -> Bool {
  opaque
  every line in lines {
    every at in 0..searched(line).size {
      if has_visit_at(searched(line), at) { at == 0 and is_visit_line(line) }
    }
  }
}

// The line without its case, extra spaces or invisible characters.
spec fn searched(line: Str) -> [u8] {
  unicode.fold_full(names.visible_part(names.single_spaced(line)))
}

spec fn has_visit_at(words: [u8], at: Int) -> Bool {
  0 <= at <= words.size - 20
    and words[at..at + 7] == "visit: "
    and (every offset in [7, 8, 9, 10, 12, 13, 15, 16] { words[at + offset].is_digit() })
    and words[at + 11] == '-'
    and words[at + 14] == '-'
    and words[at + 17..at + 20] == " by"
}

// Whether each record is dated if there are visits, and nothing is dated after the last of them.
pub spec fn ends_with_latest_visit(survey: Survey) -> Bool {
  opaque
  latest = survey.visits.last() else return true
  (every visit in survey.visits { visit.date <= latest.date })
    and every record in survey.records { record.date is some(day) and day <= latest.date }
}

proof fn last_visit_is_latest(lines: [Str], survey: Survey) {
  require is_valid_up_to(lines, lines.size), are_visits_in(lines, survey.visits)
  require survey.records.map(record => record.date) == record_dates(lines)
  require every record in survey.records { (record.date is none) == (survey.visits.size == 0) }
  claim ends_with_latest_visit(survey)

  dates_rise(lines, lines.size)
}

proof fn dates_rise(lines: [Str], end: Int) {
  spec done = lines[..end]

  require 0 <= end <= lines.size, is_valid_up_to(lines, lines.size)

  claim every date in record_dates(done) { is_no_later(date, last_visit_date(done)) }
  claim every line in done.filter(is_visit_line) {
    is_no_later(date_in(line), last_visit_date(done))
  }

  if end > 0 {
    dates_rise(lines, end - 1)
    prove may_follow(lines[..end - 1], lines[end - 1], lines.any(is_visit_line))
    prove is_no_later(last_visit_date(lines[..end - 1]), last_visit_date(done))
  }
}

spec fn is_no_later(date: Date?, limit: Date?) -> Bool {
  if date is some(day) { limit is some(latest) and day <= latest }
}

// Whether each repair is in a section that has a defect on record.
pub spec fn has_no_idle_repair(records: [Record]) -> Bool {
  every record in records {
    if record.finding == :repaired { has_entry(records, record.section.key, :defective) }
  }
}

// Whether no record calls a section satisfactory while its note says that it isn't, or repaired
// while its note says that the view was blocked.
pub spec fn has_no_contradiction(records: [Record]) -> Bool {
  every record in records {
    (if record.finding == :satisfactory { not tells_of_problem(record.note) })
      and if record.finding == :repaired { not tells_of_blocked_view(record.note) }
  }
}

// The note is one that's been single-spaced, as a record's is.
spec fn tells_of_problem(note: Str) -> Bool {
  opaque
  words = unicode.fold_full(names.visible_part(note))
  words.contains("defective") or words.contains("partly seen") or words.contains("inaccessible")
}

spec fn tells_of_blocked_view(note: Str) -> Bool {
  opaque
  words = unicode.fold_full(names.visible_part(note))
  words.contains("partly seen") or words.contains("inaccessible")
}

// What the report needs of the names, if a reader is to tell its sections apart.
pub spec fn is_fit_list(listed: [Name]) -> Bool {
  listed.all_distinct(name => name.key) and listed.all(is_listable)
}

pub spec fn is_listable(name: Name) -> Bool {
  opaque
  names.is_keyed(name)
    and name.text != "(none)"
    and not name.text.ends_with("(not on the required list)")
}

// What it needs of the lines at its top.
pub spec fn has_fit_particulars(survey: Survey) -> Bool {
  (if survey.address is some(address) { not address.has('\n') })
    and every visit in survey.visits { not visit.inspector.has('\n') }
}

// And what it needs of the records.
pub spec fn are_fit_records(records: [Record]) -> Bool { records.all(is_fit_record) }

spec fn is_fit_record(record: Record) -> Bool {
  opaque
  names.is_keyed(record.section) and names.is_tidy(record.note)
}
