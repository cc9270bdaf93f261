// Reads one line of the survey, without regard to the others.
part of input

type LineKind = blank | property | visit | record

// A line with a bar is a record, whatever its section is called.
fn kind_of(line: Str) -> LineKind {
  claim (result == :blank) == not is_written(line)
  claim (result == :record) == is_record_line(line)
  claim (result == :property) == is_property_line(line)
  claim (result == :visit) == is_visit_line(line)

  if is_blank(line) { return :blank }
  if line.has('|') { return :record }
  words = names.single_spaced(line).lower_ascii()
  if words.starts_with("property:") { return :property }
  if words.starts_with("visit:") { :visit } else { :record }
}

fn parse_address(line: Str) -> Text {
  claim if succeeds { address_in(line) == result and not result.has('\n') }
  claim succeeds == (is_clean_line(line) and address_in(line) is not none)

  check_survey_line(line)
  after_word("property:", names.single_spaced(line)) else fail Mistake.not_a_property
}

fn parse_visit(line: Str) -> Visit {
  claim if succeeds { is_visit_in(line, result) and not result.inspector.has('\n') }
  claim succeeds == (is_clean_line(line) and date_in(line) is not none)

  check_survey_line(line)
  details = after_word("visit:", names.single_spaced(line)) else fail Mistake.not_a_visit
  (day, some(byline)) = details.cut(' ') else fail Mistake.not_a_visit
  date = Date.parse(day) else fail Mistake.not_a_date
  inspector = after_word("by", byline) else fail Mistake.not_a_visit
  Visit { date, inspector }
}

// Returns what follows the word and a space, if the text starts with those in any case and goes on.
fn after_word(word: Str, text: Str) -> Text? {
  proved require not word.has(' ')
  claim result == text_after(word, text)

  (first, some(rest)) = text.cut(' ') else return none
  if first.lower_ascii() == word and not rest.is_empty() { rest } else { none }
}

fn parse_record(line: Str, date: Date?) -> Record {
  claim if succeeds {
    is_record_in(line, result) and result.date == date and is_fit_record(result)
  }

  claim if succeeds { has_no_contradiction([result]) }
  claim if succeeds {
    entry_in(line) is some((key, finding))
      and key == result.section.key
      and finding == result.finding
  }

  claim succeeds == is_well_formed(line)

  check_survey_line(line)

  // A note can't contain a bar. If two lines were run together, the first one's note would
  // otherwise swallow the second record.
  fields = line.split('|').list()
  if not 2 <= fields.size <= 3 { fail Mistake.not_a_record }

  section = Name.parse(fields[0]) else fail Mistake.blank_name
  finding =
    finding_named(names.single_spaced(fields[1]).lower_ascii()) else fail Mistake.unknown_finding
  note = if fields.size == 3 { names.single_spaced(fields[2]) } else { "" }
  if finding == :satisfactory and mentions(note, ["defective", "partly seen", "inaccessible"]) {
    fail Mistake.contradiction
  }

  if finding == :repaired and mentions(note, ["partly seen", "inaccessible"]) {
    fail Mistake.unseen_repair
  }

  Record { section, finding, note, date }
}

table finding_named(words: Str) -> Finding? {
  "satisfactory" => :satisfactory
  "defective"    => :defective
  "partly seen"  => :partly_seen
  "inaccessible" => :inaccessible
  "repaired"     => :repaired
  else           => none
}

// This only looks for the words, so "not defective" counts and "couldn't get in" doesn't.
fn mentions(note: Str, phrases: [Str]) -> Bool {
  text = folded(note)
  phrases.any(words => text.contains(words))
}

// Refuses what no kind of line may have. A stray visit is named first, since whatever else is wrong
// with the line may come of two having run together.
fn check_survey_line(line: Str) {
  claim succeeds == is_clean_line(line)
  claim if succeeds { is_safe_text(line) }

  if has_stray_visit(line) { fail Mistake.stray_visit }
  if not is_printable(line) { fail Mistake.control_character }
}

// A stray visit is `Visit: DATE by` anywhere but at the start of a Visit line. It would pass for
// part of a name or a note, and its records would get the wrong date.
fn has_stray_visit(line: Str) -> Bool {
  claim result == holds_stray_visit(line)

  // Most lines have no colon, and are spared the search.
  if not line.has(':') {
    proof search_adds_no_colon(line)
    return false
  }

  // With no bar, a line that starts with a visit is a Visit line, so the search skips that one. A
  // line with a bar is a record, in which a visit is stray even at the start.
  first = if line.has('|') { 0 } else { 1 }
  words = folded(names.single_spaced(line))
  for at in first..words.size {
    invariant every done in first..at { not has_visit_at(words, done) }

    prove starts_with_visit(words.bytes[at..]) == has_visit_at(searched(line), at)
    if starts_with_visit(words.bytes[at..]) { return true }
  }

  false
}

fn starts_with_visit(words: [u8]) -> Bool {
  form = "visit: 0000-00-00 by"
  words.size >= form.size and every at, wanted in form.bytes {
    if wanted == '0' { words[at].is_digit() } else { words[at] == wanted }
  }
}

// Removes the case and the invisible characters from a single-spaced note or line, so that neither
// can hide the words that it's searched for.
fn folded(text: Str) -> Text { unicode.fold_full(names.visible_part(text)) }
