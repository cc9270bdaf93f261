// A plain model of the whole command, written from README.md and NOTES.md. It shares nothing with
// the code, and never compares names, since it knows which place each entry is about.

// With so few places, generated entries often name the same one. Each has a twin that differs only
// in punctuation or an accent. Retyping a name changes its capitals, quotes and dashes.
pub table Place | title: Str             | retyped: Str {
  bend          | "Bend 15"              | "BEND 15"
  dotted_bend   | "Bend 1.5"             | "bend 1.5"
  cote          | "Cote"                 | "cOTE"
  accented_cote | "Côte"                 | "CO\u{302}TE"
  liner         | "Jo's 6\" liner - top" | "JO’S 6” liner – top"
  curly_liner   | "Jo“s 6‘ liner — top"  | "jo\"s 6' liner - top"
}

pub table Seen | word: Str {
  sound        | "satisfactory"
  faulty       | "defective"
  in_part      | "partly seen"
  hidden       | "inaccessible"
  mended       | "repaired"
}

// An untidy entry has other capitals and extra spaces. A note has the words of the finding that it
// mentions. If the inspection has visits, the first entry starts one, and any other may.
pub data Entry {
  place: Place,
  seen: Seen,
  is_noted: Bool = true,
  mentions: Seen = :sound,
  is_untidy: Bool = false,
  starts_visit: Bool = false,
}

pub data Inspection {
  listed: List<Place>,
  entries: List<Entry>,
  has_address: Bool = false,
  has_visits: Bool = false,
  ends_with_empty_visit: Bool = false,
}

pub fn Inspection.sections_file(self) -> Text { @listed.map(place => place.title).join("\n") }

pub fn Inspection.survey_file(self) -> Text {
  var text = if @has_address { "\nproperty:  14 Mill Lane\n" } else { "" }
  for at, entry in @entries {
    if @starts_visit(at) { text += "VISIT: {date_of(at)}  By Inspector {at}\n" }
    word = if entry.is_untidy { entry.seen.word.upper_ascii() } else { entry.seen.word }
    note = if entry.is_noted { " | {entry.note(at)}" } else { "" }
    line = "{entry.spelling()} | {word}{note}"
    text += if entry.is_untidy { " {line.replace(" ", " \t")} \r\n\r\n" } else { "{line}\n" }
  }

  if @has_empty_visit() { text += "Visit: {date_of(@entries.size)} by Nobody\n" }
  text
}

fn Entry.spelling(self) -> Str {
  if @is_untidy { @place.retyped } else { @place.title }
}

fn Entry.note(self, at: Int) -> Text { "Note #{at}, {@mentions.word}?" }

fn Inspection.starts_visit(self, at: Int) -> Bool {
  @has_visits and (at == 0 or @entries[at].starts_visit)
}

fn Inspection.has_empty_visit(self) -> Bool { @has_visits and @ends_with_empty_visit }

// A visit is known by the position of its first entry. With no visits, all entries are as one.
fn Inspection.visit_of(self, at: Int) -> Int {
  if at == 0 or @starts_visit(at) { at } else { @visit_of(at - 1) }
}

// Each is later than the last, though its month and its day may be smaller.
fn date_of(visit: Int) -> Text {
  "{2027 + visit / 2}-{if visit % 2 == 0 { "03-31" } else { "11-02" }}"
}

pub fn Entry.is_contradiction(self) -> Bool {
  @seen == :sound and @is_noted and @mentions is :faulty | :in_part | :hidden
}

pub fn Entry.is_unseen_repair(self) -> Bool {
  @seen == :mended and @is_noted and @mentions is :in_part | :hidden
}

// Whether this is a repair with no defect to settle.
pub fn Inspection.is_idle_repair(self, at: Int) -> Bool {
  entry = @entries[at]
  if entry.seen != :mended or entry.is_unseen_repair() { return false }
  for earlier in 0..at {
    is_defect = @entries[earlier].seen == :faulty and @entries[earlier].place == entry.place
    if is_defect and @settled_by(earlier) == @visit_of(at) { return false }
  }

  true
}

// The visit that settles an entry.
fn Inspection.settled_by(self, at: Int) -> Int? {
  entry = @entries[at]
  for visit in at + 1..@entries.size {
    if not @starts_visit(visit) { continue }
    found = @found_in(visit, entry.place)
    if entry.seen == :faulty and found.has(:mended) { return visit }

    is_whole = found.any(seen => seen is :sound | :faulty)
      and not found.any(seen => seen is :in_part | :hidden)
    if entry.seen is :in_part | :hidden and is_whole { return visit }
  }

  none
}

fn Inspection.found_in(self, visit: Int, place: Place) -> List<Seen> {
  var found = List<Seen>()
  for at in visit..@entries.size {
    if at > visit and @starts_visit(at) { break }
    entry = @entries[at]
    if entry.place == place and not entry.is_unseen_repair() { found.push(entry.seen) }
  }

  found
}

// The problems that stand at the end of a visit.
fn Inspection.standing_after(self, visit: Int) -> List<Entry> {
  var standing = List<Entry>()
  for at, entry in @entries {
    if entry.seen is :sound | :mended or @visit_of(at) > visit { continue }
    if @settled_by(at) is some(later) and later <= visit { continue }
    standing.push(entry)
  }

  standing
}

fn Inspection.standing(self) -> List<Entry> { @standing_after(@entries.size) }

pub fn Inspection.is_clear(self) -> Bool {
  @standing().is_empty() and @listed.all(place => @is_recorded(place))
}

pub fn Inspection.report(self, is_short: Bool) -> Text {
  var text =
    "FLUE INSPECTION REPORT\n\n{@particulars()}Verdict: {@verdict()}\n\nReasons:\n{@reasons()}"
  for heading in [defective, inaccessible, unrecorded, repaired, satisfactory] {
    places = @places().filter(place => @heading_over(place) == heading)
    if places.is_empty() and heading == repaired { continue }
    text += "\n{heading}\n"
    if places.is_empty() { text += "  (none)\n" }
    for place in places { text += "  {@title(place)}\n{@details(place, is_short)}" }
  }

  var left_out = 0
  for at in 0..@entries.size {
    if is_short and @is_left_out(at) { left_out += 1 }
  }

  if left_out > 0 {
    text += "\nThis is a short report. Earlier records left out: {left_out}\n"
  }

  text
}

// Whether a short report drops the entry, as it does a sound one whose place was visited again.
fn Inspection.is_left_out(self, at: Int) -> Bool {
  entry = @entries[at]
  if entry.seen != :sound { return false }
  last = @entries.find_last_where(other => other.place == entry.place) else panic("it's recorded")
  @visit_of(at) != @visit_of(last)
}

fn Inspection.particulars(self) -> Text {
  var text = if @has_address { "Property: 14 Mill Lane\n" } else { "" }
  for at in 0..@entries.size {
    if @starts_visit(at) { text += "Visit: {date_of(at)} by Inspector {at}\n" }
  }

  if @has_empty_visit() { text += "Visit: {date_of(@entries.size)} by Nobody\n" }
  if text.is_empty() { "" } else { "{text}\n" }
}

fn Inspection.verdict(self) -> Str {
  if @is_clear() { return "CLEAR" }
  if @standing().all(entry => entry.seen != :faulty) {
    return "NOT CLEAR - the survey is incomplete"
  }

  is_complete =
    @standing().all(entry => entry.seen == :faulty) and @listed.all(place => @is_recorded(place))
  if is_complete { return "NOT CLEAR - defective" }
  "NOT CLEAR - defective, and the survey is incomplete"
}

fn Inspection.reasons(self) -> Text {
  if @is_clear() and @entries.any(entry => entry.seen == :faulty) {
    return "  - Every required section was fully seen, and every recorded defect was repaired.\n"
      + @old_looks()
  }

  if @is_clear() {
    return "  - Every required section was fully seen, and no defect was recorded.\n" + @old_looks()
  }

  @reason("Defect found", place => @has(place, :faulty))
    + @reason("Could not be seen", place => @has(place, :hidden))
    + @reason("Only partly seen", place => @has(place, :in_part))
    + @reason("No survey record", place => not @is_recorded(place))
}

// With no visits, all entries are as one visit, so no look is old.
fn Inspection.old_looks(self) -> Text {
  latest = if @has_empty_visit() { @entries.size } else { @visit_of(@entries.size - 1) }
  var text = ""
  for place in @listed {
    look =
      @entries.find_last_where(entry => entry.place == place and entry.seen is :sound | :faulty)
    visit = @visit_of(look else panic("a clear flue's places were all seen"))
    if visit != latest {
      text += "  - Last fully seen on {date_of(visit)}, before the latest visit: {place.title}\n"
    }
  }

  text
}

fn Inspection.reason(self, words: Str, applies_to: fn(Place) -> Bool) -> Text {
  @places().filter(applies_to).map(place => "  - {words}: {@title(place)}\n").join("")
}

const defective = "DEFECTIVE - a fault was found"
const inaccessible = "INACCESSIBLE - not fully seen, so a fault can't be ruled out"
const unrecorded = "UNRECORDED - missing from the survey, so a fault can't be ruled out"
const repaired = "REPAIRED - a fault was found, and has been put right"
const satisfactory = "SATISFACTORY - fully seen, and no fault was found"

fn Inspection.heading_over(self, place: Place) -> Str {
  if not @is_recorded(place) { return unrecorded }
  if @has(place, :faulty) { return defective }
  if @standing().any(entry => entry.place == place) { return inaccessible }
  was_faulty = @entries.any(entry => entry.place == place and entry.seen == :faulty)
  if was_faulty { repaired } else { satisfactory }
}

fn Inspection.details(self, place: Place, is_short: Bool) -> Text {
  if @has_visits { return @history(place, is_short) }

  var problems = "", notes = "", overruled = ""
  for at, entry in @entries {
    if entry.place != place { continue }
    line = "    {entry.words(at)}\n"
    if entry.seen == :sound { overruled += line } else { problems += line }
    if entry.is_noted { notes += "    Note: {entry.note(at)}\n" }
  }

  if problems.is_empty() { notes } else { problems + overruled }
}

fn Inspection.history(self, place: Place, is_short: Bool) -> Text {
  var text = ""
  for at, entry in @entries {
    if entry.place != place or is_short and @is_left_out(at) { continue }
    visit = @visit_of(at)
    text += "    {date_of(visit)}"
    if @settled_by(at) is some(later) {
      text += " ({if entry.seen == :faulty { "repaired" } else { "seen" }} {date_of(later)})"
    }

    against = @standing_after(visit) + @standing()
    if entry.seen == :sound and against.all(other => other.place != place) {
      note = if entry.is_noted { " Note: {entry.note(at)}" } else { "" }
      text += ": Fully seen, and no fault was found.{note}\n"
    } else {
      text += ": {entry.words(at)}\n"
    }
  }

  text
}

// For a sound entry, these are the words that overrule it.
fn Entry.words(self, at: Int) -> Text {
  note = @note(at)
  details = if @is_noted { note } else { "no details were noted" }
  blocked = if @is_noted { ": {note}" } else { " was not noted." }
  match @seen {
    :faulty => "Defect: {details}"
    :mended => "Repaired: {details}"
    :in_part => "Only partly seen. What blocked the view{blocked}"
    :hidden => "Could not be seen. What blocked the view{blocked}"
    :sound if @is_noted => "A record that reported no problem is overruled. Its note: {note}"
    :sound => "A record that reported no problem is overruled."
  }
}

// The listed places, and then the others in the order that the survey first names them.
fn Inspection.places(self) -> List<Place> {
  var places = copy @listed
  for entry in @entries { places.push_unique(entry.place) }
  places
}

fn Inspection.title(self, place: Place) -> Text {
  if @listed.has(place) { return place.title }
  first = @entries.first_where(entry => entry.place == place) else panic("it has to be recorded")
  "{first.spelling()} (not on the required list)"
}

fn Inspection.is_recorded(self, place: Place) -> Bool {
  @entries.any(entry => entry.place == place)
}

fn Inspection.has(self, place: Place, seen: Seen) -> Bool {
  @standing().any(entry => entry.place == place and entry.seen == seen)
}
