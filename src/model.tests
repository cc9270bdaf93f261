// A plain model of the whole command, written from README.md and NOTES.md. It shares nothing with
// the code, and never compares names, since it knows which place each entry is about.

// With so few places, generated entries often name the same one. Each has a twin that differs only
// in punctuation or an accent. Retyping a name changes its capitals, quotes and dashes.
pub table Place | title: Str             | retyped: Str {
  bend          | "Bend 15"              | "BEND 15"
  dotted_bend   | "Bend 1.5"             | "bend 1.5"
  cote          | "Cote"                 | "cOTE"
  accented_cote | "Côte"                 | "CO\u{302}TE"
  liner         | "Jo's 6\" liner - top" | "JO’S 6” liner – top"
  curly_liner   | "Jo“s 6‘ liner — top"  | "jo\"s 6' liner - top"
}

pub table Seen | word: Str {
  sound        | "satisfactory"
  faulty       | "defective"
  in_part      | "partly seen"
  hidden       | "inaccessible"
}

// An untidy entry has other capitals and extra spaces. A note has the words of the finding that it
// mentions.
pub data Entry {
  place: Place,
  seen: Seen,
  is_noted: Bool = true,
  mentions: Seen = :sound,
  is_untidy: Bool = false,
}

pub data Visit { listed: List<Place>, entries: List<Entry> }

pub fn Visit.sections_file(self) -> Text { @listed.map(place => place.title).join("\n") }

pub fn Visit.survey_file(self) -> Text {
  var text = ""
  for at, entry in @entries {
    word = if entry.is_untidy { entry.seen.word.upper_ascii() } else { entry.seen.word }
    note = if entry.is_noted { " | {entry.note(at)}" } else { "" }
    line = "{entry.spelling()} | {word}{note}"
    text += if entry.is_untidy { " {line.replace(" ", " \t")} \r\n\r\n" } else { "{line}\n" }
  }

  text
}

fn Entry.spelling(self) -> Str {
  if @is_untidy { @place.retyped } else { @place.title }
}

fn Entry.note(self, at: Int) -> Text { "Note #{at}, {@mentions.word}?" }

pub fn Entry.is_refused(self) -> Bool { @seen == :sound and @is_noted and @mentions != :sound }

pub fn Visit.is_clear(self) -> Bool {
  @entries.all(entry => entry.seen == :sound) and @listed.all(place => @is_recorded(place))
}

pub fn Visit.report(self) -> Text {
  var text = "FLUE INSPECTION REPORT\n\nVerdict: {@verdict()}\n\nReasons:\n{@reasons()}"
  for heading in [defective, inaccessible, unrecorded, satisfactory] {
    places = @places().filter(place => @heading_over(place) == heading)
    text += "\n{heading}\n"
    if places.is_empty() { text += "  (none)\n" }
    for place in places { text += "  {@title(place)}\n{@details(place)}" }
  }

  text
}

fn Visit.verdict(self) -> Str {
  if @is_clear() { return "CLEAR" }
  if @entries.all(entry => entry.seen != :faulty) { return "NOT CLEAR - the survey is incomplete" }

  is_complete = @entries.all(entry => entry.seen is :sound | :faulty)
    and @listed.all(place => @is_recorded(place))
  if is_complete { return "NOT CLEAR - defective" }
  "NOT CLEAR - defective, and the survey is incomplete"
}

fn Visit.reasons(self) -> Text {
  if @is_clear() {
    return "  - Every required section was fully seen, and no defect was recorded.\n"
  }

  @reason("Defect found", place => @has(place, :faulty))
    + @reason("Could not be seen", place => @has(place, :hidden))
    + @reason("Only partly seen", place => @has(place, :in_part))
    + @reason("No survey record", place => not @is_recorded(place))
}

fn Visit.reason(self, words: Str, applies_to: fn(Place) -> Bool) -> Text {
  @places().filter(applies_to).map(place => "  - {words}: {@title(place)}\n").join("")
}

const defective = "DEFECTIVE - a fault was found"
const inaccessible = "INACCESSIBLE - not fully seen, so a fault can't be ruled out"
const unrecorded = "UNRECORDED - missing from the survey, so a fault can't be ruled out"
const satisfactory = "SATISFACTORY - fully seen, and no fault was found"

fn Visit.heading_over(self, place: Place) -> Str {
  if not @is_recorded(place) { return unrecorded }
  if @entries.all(entry => entry.place != place or entry.seen == :sound) { return satisfactory }
  if @has(place, :faulty) { defective } else { inaccessible }
}

fn Visit.details(self, place: Place) -> Text {
  var problems = "", notes = "", overruled = ""
  for at, entry in @entries {
    if entry.place != place { continue }
    note = entry.note(at)
    blocked = if entry.is_noted { ": {note}" } else { " was not noted." }
    match entry.seen {
      :faulty if entry.is_noted => problems += "    Defect: {note}\n"
      :faulty => problems += "    Defect: no details were noted\n"
      :in_part => problems += "    Only partly seen. What blocked the view{blocked}\n"
      :hidden => problems += "    Could not be seen. What blocked the view{blocked}\n"
      :sound if entry.is_noted => {
        notes += "    Note: {note}\n"
        overruled += "    A record that reported no problem is overruled. Its note: {note}\n"
      }
      :sound => overruled += "    A record that reported no problem is overruled.\n"
    }
  }

  if problems.is_empty() { notes } else { problems + overruled }
}

// The listed places, and then the others in the order that the survey first names them.
fn Visit.places(self) -> List<Place> {
  var places = copy @listed
  for entry in @entries { places.push_unique(entry.place) }
  places
}

fn Visit.title(self, place: Place) -> Text {
  if @listed.has(place) { return place.title }
  first = @entries.first_where(entry => entry.place == place) else panic("it has to be recorded")
  "{first.spelling()} (not on the required list)"
}

fn Visit.is_recorded(self, place: Place) -> Bool { @entries.any(entry => entry.place == place) }

fn Visit.has(self, place: Place, seen: Seen) -> Bool {
  @entries.any(entry => entry.place == place and entry.seen == seen)
}
