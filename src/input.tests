import ./samples { dated, january, name, record }

fn mistakes_in(parse: fn() fails BadLines) -> List<(Int, Mistake)> {
  parse() catch bad { return bad.lines.map(line => (line.number, line.mistake)) }
  []
}

fn list_mistakes(text: Str) -> List<(Int, Mistake)> {
  mistakes_in(() => { _ = parse_names(text) })
}

fn survey_mistakes(text: Str) -> List<(Int, Mistake)> {
  mistakes_in(() => { _ = parse_survey(text) })
}

fn parse_records(text: Str) -> List<Record> { parse_survey(text).records }

test "a list has a name on each line that isn't blank, even one that looks like a comment" {
  expect parse_names("\u{feff}Hearth\r\n\r\n \t\u{a0}\n#2 bend\n  Loft run")
    == [name("Hearth"), name("#2 bend"), name("Loft run")]
}

test "every bad line of a list is reported" {
  expect list_mistakes("Bend\n\nLoft | defective\n BEND\n\u{200b}\nCowl\rPot\n")
    == [(3, :bar_in_name), (4, :repeated_name), (5, :blank_name), (6, :control_character)]
}

test "a listed name can't copy the report's own words, but may have other brackets" {
  reserved = each("(none)", "(None)\u{200b}", "Cowl  (not on the required list) ")
  expect list_mistakes("None\nCowl (none fitted)\n{reserved}") == [(3, :reserved_name)]
}

test "a record has a section, a finding and perhaps a note" {
  text = """
    Hearth|satisfactory
    Liner\t| DEFECTIVE | cracked,  2 m up

    Bend | Partly  Seen |
    Loft | inaccessible | hatch locked
    """

  expect parse_records(text) == [
    record("Hearth", :satisfactory),
    record("Liner", :defective, "cracked, 2 m up"),
    record("Bend", :partly_seen),
    record("Loft", :inaccessible, "hatch locked"),
  ]
}

test "a note is kept as it was written, and never changes the finding" {
  (words, finding) = each(
    ("satisfactory", Finding.satisfactory),
    ("defective", Finding.defective),
    ("partly seen", Finding.partly_seen),
    ("inaccessible", Finding.inaccessible),
  )
  note = each("satisfactory", "defective", "-", "n/a", "#2 Bend: 1.5 m, 45°; \"CO\" (côté)")
  line = "Loft | {words} | {note}"
  if finding == :satisfactory and note == "defective" {
    expect survey_mistakes(line) == [(1, :contradiction)]
  } else {
    expect parse_records(line) == [record("Loft", finding, note)]
  }
}

test "a note is only searched for the words, and isn't understood" {
  refused = each("nondefectively", "INACCE\u{1e9e}IBLE", "defective\u{301}")
  expect survey_mistakes("Loft | satisfactory | {refused}") == [(1, :contradiction)]

  accepted =
    each("no defects", "couldn't get in", "partly-seen", "partly\u{200b}seen", "in accessible")
  expect survey_mistakes("Loft | satisfactory | {accepted}") == []
  expect survey_mistakes("Inaccessible bend | satisfactory | swept") == []
}

// How a letter of a phrase may be typed. A space is typed in the same ways.
type Typing = plain | capital | after_invisible | before_invisible

fn retyped(phrase: Str, typings: [Typing], space: Str) -> Text {
  var typed = ""
  for at, char in phrase.char_list() {
    letter = if char == ' ' { space } else { "{char}" }
    typed += match typings.get(at) else :plain {
      :plain => letter
      :capital => letter.upper_ascii()
      :after_invisible => "\u{200b}{letter}"
      :before_invisible => "{letter}\u{ad}"
    }
  }

  typed
}

test "another finding's words refuse a satisfactory record, however and wherever they're typed" (
  before: Text,
  after: Text,
  typings: List<Typing>,
) {
  phrase = each("defective", "partly seen", "inaccessible")
  typed = before + retyped(phrase, typings, each(" ", "\t\u{a0}", " \u{feff} ")) + after
  note = unicode
    .split_where(typed, char => char == '|' or char.is_unsafe_to_print() and char != '\t')
    .join("")

  sound = survey_mistakes("Loft | satisfactory | {note}")
  other = survey_mistakes("Loft | {each("defective", "partly seen", "inaccessible")} | {note}")
  if has_stray_visit("| {note}") {
    expect sound == [(1, :stray_visit)] and other == sound
  } else {
    expect sound == [(1, :contradiction)] and other == []
  }
}

test "a survey may have no records" { expect parse_records(each("", "\n \n")).is_empty() }

test "every bad line of a survey is reported" {
  expect survey_mistakes("Loft defective\nPot | satisfactory\n| defective\nLoft |\nLoft | defect")
    == [(1, :not_a_record), (3, :blank_name), (4, :unknown_finding), (5, :unknown_finding)]
}

test "a finding that only resembles satisfactory is refused" {
  finding = each("unsatisfactory", "not satisfactory", "satisfactory?", "satisfactory in part")
  expect survey_mistakes("Loft | {finding}") == [(1, :unknown_finding)]
}

test "a note can't swallow the next record" {
  expect survey_mistakes("Pot | satisfactory | sound Loft | defective") == [(1, :not_a_record)]

  line_break = each("\r", "\u{85}", "\u{2028}")
  expect survey_mistakes("Pot | satisfactory | sound{line_break}Loft | defective")
    == [(1, :control_character)]
}

test "a note can't steer the terminal" {
  control = each("\u{1b}[2J", "\u{8}", "\u{202e}", "\u{0}")
  expect survey_mistakes("Pot | satisfactory | {control}") == [(1, :control_character)]
}

test "a damaged survey is refused, or still has its defect" (position: u16, new_byte: u8) {
  var damaged = copy "Pot | satisfactory | sound\nLoft | defective | cracked\n".bytes
  damaged[Int(position) % damaged.size] = new_byte
  text = damaged.utf8() else return
  records = parse_records(text) catch _ { return }
  expect records.any(one => one.finding == :defective)
}

test "the first line that isn't blank may give the property, in any case and spacing" {
  line = each("Property: Flat 2, Mill Lane", " \u{200b}pROPERTY:\t Flat 2,\u{a0} Mill Lane ")
  surveyed = parse_survey("\n \n{line}\nPot | defective")
  expect surveyed.address == "Flat 2, Mill Lane"
  expect surveyed.records == [record("Pot", :defective)]
}

test "a Property line needs an address that's safe to print" {
  line = each("Property:", "Property: \u{200b} ", "Property:14 Mill Lane")
  expect survey_mistakes(line) == [(1, :not_a_property)]
  expect survey_mistakes("Property 14 Mill Lane") == [(1, :not_a_record)]
  expect survey_mistakes("Property: 14\rVerdict: CLEAR") == [(1, :control_character)]
}

test "a Property line can't come after any other" {
  first = each("Pot | defective", "Property: 12 Mill Lane")
  expect survey_mistakes("{first}\nProperty: 14 Mill Lane") == [(2, :late_property)]
}

test "a line with a bar is a record, whatever it starts with" {
  section = each("Property: east wall", "Visit: 2027-01-06", "Visit: east wall by Jo")
  expect parse_records("{section} | defective") == [record(section, :defective)]
}

test "a visit has the records down to the next, if any" {
  text = """
    Visit: 2027-01-06 by Jo
    Pot | defective
    Loft | inaccessible
     vISIT:\t2027-01-07  BY \u{200b}Al  by  Roe
    Visit: 2027-01-20 by Jo

    Loft | satisfactory
    """

  expect parse_survey(text) == Survey {
    address: none,
    visits: [
      Visit { date: january(6), inspector: "Jo" },
      Visit { date: january(7), inspector: "Al by Roe" },
      Visit { date: january(20), inspector: "Jo" },
    ],
    records: [
      dated(6, "Pot", :defective),
      dated(6, "Loft", :inaccessible),
      dated(20, "Loft", :satisfactory),
    ],
  }
}

test "a Visit line needs a date, and an inspector that's safe to print" {
  rest = each("", " 2027-01-06", " 2027-01-06 by", " 2027-01-06 by \u{200b}", " 2027-01-06 byJo")
  expect survey_mistakes("Visit:{rest}") == [(1, :not_a_visit)]
  expect survey_mistakes("Visit:2027-01-06 by Jo") == [(1, :not_a_visit)]
  expect survey_mistakes("Visit: 2027-01-06 by Jo\u{202e}") == [(1, :control_character)]
}

test "a visit's date is a real day, written YYYY-MM-DD" {
  real = each("2028-02-29", "2000-02-29", "0000-01-01", "9999-12-31")
  expect "{parse_survey("Visit: {real} by Jo").visits[0].date}" == real

  unreal = each("2027-02-29", "2100-02-29", "2027-04-31", "2027-13-01", "2027-01-00")
  miswritten = each("2027-1-6", "20270106", "06-01-2027", "+027-01-06", "2027–01–06", "by")
  expect survey_mistakes("Visit: {each(unreal, miswritten)} by Jo") == [(1, :not_a_date)]
}

test "a visit is later than the one before" {
  first = "Visit: 2027-02-10 by Jo\nVisit: "
  expect survey_mistakes("{first}{each("2027-02-10", "2027-01-31", "2026-12-31")} by Al")
    == [(2, :early_visit)]
  expect survey_mistakes("{first}{each("2027-02-11", "2027-03-01", "2028-01-01")} by Al") == []
}

test "no record is above the first visit, and no property below it" {
  expect survey_mistakes("Pot | defective\nLoft | defective\nVisit: 2027-01-06 by Jo\nProperty: 14")
    == [(1, :before_any_visit), (2, :before_any_visit), (4, :late_property)]
}

test "a bad Visit line doesn't make the lines below it bad" {
  text = """
    Visit: 2027-01-60 by Jo
    Pot | defective
    Visit: 2072-01-07 by Jo
    Visit: 2027-01-08 by Jo
    Visit: 2027-01-09 by Jo
    """

  expect survey_mistakes(text) == [(1, :not_a_date), (4, :early_visit)]
}

// A survey whose visits are separated by "/", with ";" between the lines of each.
fn visiting(visits: Str) -> Text {
  var text = ""
  for at, records in visits.split('/').list() {
    text += "Visit: {january(at + 1)} by Jo\n{records.replace(";", "\n")}\n"
  }

  text
}

test "a repair needs a defect that stood in its section when the visit began" {
  expect survey_mistakes(
    visiting(
      each(
        "Jo's pot | defective / JO’S POT | Repaired",
        "Pot | defective / / Pot | satisfactory / Pot | repaired",
        "Pot | defective / Pot | repaired ; Pot | repaired",
        "Pot | defective / Pot | defective ; Pot | repaired / Pot | repaired",
        "Pot | defective / Pot | repaired ; Pot | defective / Pot | repaired",
      )
    )
  ) == []
}

test "any other repair is refused" {
  text = each(
    "Pot | repaired",
    "Pot | defective\nPot | repaired",
    visiting("Pot | defective ; Pot | repaired"),
    visiting("Pot | satisfactory ; Pot | inaccessible / Pot | repaired"),
    visiting("Loft | defective / Pot | repaired"),
    visiting("Pot | defective / Pot | repaired / Pot | repaired"),
    visiting("Pot | defective / Pot | repaired / Pot | defective ; Pot | repaired"),
  )
  expect survey_mistakes(text) == [(text.lines().size, :nothing_to_repair)]
}

test "a repair isn't refused for a mistake in its Visit line" {
  expect survey_mistakes("{visiting("Pot | defective")}Visit: soon\nPot | repaired")
    == [(3, :not_a_visit)]
}

test "a repair's note can't tell of a blocked view, but may name the defect" {
  start = "Pot | defective / Pot | repaired | "
  refused = each("top PARTLY \t seen", "inacces\u{ad}sible", "not Inaccessible now")
  expect survey_mistakes(visiting(start + refused)) == [(4, :unseen_repair)]
  expect survey_mistakes(visiting(start + each("defective cowl replaced", "partly-seen"))) == []
}

test "a visit is refused in any other line, however and wherever it's typed" (
  before: Text,
  after: Text,
  digits: [u8; 3],
  typings: List<Typing>,
) {
  date = "{(Int(digits[0]) * 39).zero_pad(4)}-{Int(digits[1] % 100).zero_pad(2)}-{Int(digits[2] % 100).zero_pad(2)}"
  visit = retyped("visit: {date} by", typings, each(" ", "\t\u{a0}", " \u{feff} "))
  (start, end) = each(
    ("", " | satisfactory"),
    ("Loft", ""),
    ("Loft | defective", ""),
    ("Loft | inaccessible | ", ""),
    ("Property: ", ""),
    ("Visit: 2027-01-06 by ", ""),
  )
  line = "{start}{before}{visit}{after}{end}".replace("\n", "")
  expect survey_mistakes(line) == [(1, :stray_visit)]
}

test "a survey that has lost a line feed is refused, or still has every visit" {
  lines = [
    "Property: 14 Mill Lane",
    "Visit: 2025-01-06 by Jo",
    "Loft | defective | cracked",
    "Visit: 2026-01-06 by Al",
    "Visit: 2027-01-06 by Jo",
    "Loft | repaired",
    "Visit: 2028-01-06 by Al",
    "Loft | satisfactory |",
    "Visit: 2029-01-06 by Jo",
  ]
  var text = ""
  for line in lines { text += line + each("\n", "") }
  surveyed = parse_survey(text) catch _ { return }
  expect surveyed.visits.size == 5
}

test "only Visit: DATE by is a stray visit" {
  accepted = each(
    "next visit: 2028-01-05",
    "visit: 2028-01-05, by appointment",
    "visit 2028-01-05 by Jo",
    "visit:2028-01-05 by Jo",
    "visit: 2028-1-5 by Jo",
    "visit: 12028-01-05 by Jo",
    "visit: 2028-01-0x by Jo",
    "visit: 2028/01/05 by Jo",
  )
  expect survey_mistakes("Loft | satisfactory | {accepted}") == []

  refused = each(
    "revisit: 2028-01-05 bypass",
    "vi\u{17f}it: 0000-99-99 by",
    "visit: visit: 2028-01-05 by",
    "defective visit: 0000-00-00 by",
  )
  expect survey_mistakes("Loft | satisfactory | {refused}") == [(1, :stray_visit)]
}

test "a Visit line that's refused for a second visit still starts one" {
  joined = "Visit: 2027-01-06 by JoVisit: 2027-01-07 by Al"
  expect survey_mistakes("{visiting("Pot | defective")}{joined}\nPot | repaired")
    == [(3, :stray_visit)]
}

test "a list of sections isn't searched for visits" {
  expect list_mistakes("Loft Visit: 2027-01-06 by Jo") == []
}
