// The name of a section, which is all that ties a survey record to the list of required sections.
import unicode

// Two names mean the same section if they have the same key.
pub type Name { pub readonly text: Text, pub readonly key: Text }
  claim is_tidy(@text)

// Returns none if there's nothing to see in `typed`.
//
// The key ignores case, spacing, invisible characters and the style of quotes and dashes. Otherwise
// two names could look the same in a report, with one under Satisfactory and the other under
// Inaccessible.
pub fn Name.parse(typed: Str) -> Name? {
  claim (result is none) == key_owed(single_spaced(typed)).is_empty()
  claim if result is some(name) { name.text == single_spaced(typed) and is_keyed(name) }

  text = single_spaced(typed)
  key = unicode.name_key(single_spaced(visible_part(plainly_punctuated(text))))
  if key.is_empty() { none } else { Name { text, key } }
}

// The key comes from the text, so two names that are printed alike mean the same section.
pub spec fn is_keyed(name: Name) -> Bool { name.key == key_owed(name.text) }

// Whether the texts differ in nothing but the style of their quotes and dashes.
pub spec fn are_twins(one: Str, other: Str) -> Bool {
  chars_of(one).size == chars_of(other).size
    and every at, char in chars_of(one) { are_same_mark(char, chars_of(other)[at]) }
}

spec fn are_same_mark(one: Char, other: Char) -> Bool {
  one == other
    or [one, other].all(char => char is '\'' | '\u{2018}' | '\u{2019}')
    or [one, other].all(char => char is '"' | '\u{201c}' | '\u{201d}')
    or [one, other].all(char => char is '-' | '\u{2010}'..='\u{2014}')
}

pub proof fn twins_share_a_key(one: Name, other: Name) {
  require is_keyed(one), is_keyed(other)
  claim if are_twins(one.text, other.text) { one.key == other.key } by {
    prove chars_of(one.text).map(plain_mark) == chars_of(other.text).map(plain_mark)
    prove chars_of(plainly_punctuated(one.text)) == chars_of(plainly_punctuated(other.text))
    prove plainly_punctuated(one.text) == plainly_punctuated(other.text)
  }
}

// All that a key may ignore: the style of quotes and dashes, invisible characters, extra spaces,
// and what Unicode's canonical caseless matching does. If it ignored more, a record for "Bend 15"
// could clear "Bend 1.5".
spec fn key_owed(typed: Str) -> [u8] {
  opaque
  caseless_form(plainly_punctuated(typed))
}

fn caseless_form(typed: Str) -> Text {
  unicode.nfc(unicode.fold_full(unicode.nfd(unicode.trim(single_spaced(visible_part(typed))))))
}

fn plainly_punctuated(text: Str) -> Text {
  claim chars_of(result) == chars_of(text).map(plain_mark)

  var plain = ""
  for char in text.chars {
    invariant chars_of(plain) + chars_of(_rest).map(plain_mark) == chars_of(text).map(plain_mark)

    // The text can't grow, so a proof knows that this returns.
    invariant plain.size + _rest.size <= text.size

    plain.push_char(plain_mark(char))
  }

  plain
}

// A phone or a word processor puts in curly quotes and long dashes by itself.
table plain_mark(char: Char) -> Char {
  '\u{2018}' or '\u{2019}' => '\''
  '\u{201c}' or '\u{201d}' => '"'
  '\u{2010}'..='\u{2014}'  => '-'
  else                     => char
}

// Those are merged, and no other character is changed.
claim every one: Char {
  are_same_mark(one, plain_mark(one)) and every other: Char {
    (plain_mark(one) == plain_mark(other)) == are_same_mark(one, other)
  }
}

pub fn visible_part(text: Str) -> Text {
  claim chars_of(result) == without_invisibles(chars_of(text))

  var visible = ""
  for char in text.chars {
    invariant chars_of(visible) + without_invisibles(chars_of(_rest))
      == without_invisibles(chars_of(text))

    if not unicode.is_default_ignorable(char) { visible.push_char(char) }
  }

  visible
}

// Trims the text, and leaves one plain space between its words. A word starts with something that
// can be seen. It keeps any invisible characters after that, as Persian and emoji need them.
pub fn single_spaced(text: Str) -> Text {
  // The reader sees single spacing, and a text that shows nothing is empty.
  claim without_invisibles(chars_of(result)) == respaced(without_invisibles(chars_of(text)))
  claim result.is_empty() == (without_invisibles(chars_of(result)).size == 0)

  // Invisible characters are only lost where a word would start with one.
  claim if has_visible_starts(chars_of(text)) { chars_of(result) == respaced(chars_of(text)) }

  claim is_tidy(result)

  // This doesn't call `unicode.words`, since a proof can't tell what's in those.
  var spaced = "", is_in_word = false
  spec var done: List<Char> = []
  for char in text.chars {
    spec seen = without_invisibles(done)

    invariant done + chars_of(_rest) == chars_of(text)
    invariant without_invisibles(chars_of(spaced)) == respaced(seen)
    invariant spaced.is_empty() == (respaced(seen).size == 0)
    invariant is_in_word == (seen.last() is some(last) and not last.is_space())
    invariant if is_in_word { not spaced.is_empty() }
    invariant if has_visible_starts(done) {
      chars_of(spaced) == respaced(done)
        and is_in_word == (done.last() is some(last) and not last.is_space())
    }

    invariant is_tidy(spaced)

    if char.is_space() {
      is_in_word = false
    } else if is_in_word {
      spaced.push_char(char)
    } else if not unicode.is_default_ignorable(char) {
      proof word_is_seen(chars_of(spaced), char)
      if not spaced.is_empty() { spaced.push_char(' ') }
      spaced.push_char(char)
      is_in_word = true
    }

    spec done += [char]
  }

  spaced
}

// A new word's first character shows, and so does the space before it.
proof fn word_is_seen(earlier: [Char], first: Char) {
  require not unicode.is_default_ignorable(first)
  claim without_invisibles(earlier + [' '] + [first]) == without_invisibles(earlier) + [' ', first]
}

spec fn has_visible_starts(chars: [Char]) -> Bool {
  every at, char in chars {
    if unicode.is_default_ignorable(char) { at > 0 and not chars[at - 1].is_space() }
  }
}

// Such a text can't start a line of its own in the report, or add to a line's indent.
pub spec fn is_tidy(text: [u8]) -> Bool { not text.has('\n') and text.first() != ' ' }

spec fn chars_of(text: Str) -> [Char] { text.chars.remaining() }

spec fn without_spaces(chars: [Char]) -> [Char] { chars.filter(char => not char.is_space()) }

spec fn without_invisibles(chars: [Char]) -> [Char] {
  chars.filter(char => not unicode.is_default_ignorable(char))
}

// Drops all whitespace, and puts a plain space before each word but the first.
spec fn respaced(chars: [Char]) -> [Char] {
  claim without_spaces(result) == without_spaces(chars)

  last = chars.last() else return []
  earlier = chars[..chars.size - 1]
  if last.is_space() { return respaced(earlier) }

  starts_word = earlier.last() is some(previous) and previous.is_space()
  respaced(earlier) + if starts_word and respaced(earlier).size > 0 { [' ', last] } else { [last] }
}

expect Name.parse(" Loft \t Run ") == Name { text: "Loft Run", key: "loft run" }
expect Name.parse("\u{feff}LOFT\u{a0}ru\u{200b}n")?.key == "loft run"
expect Name.parse("Chemine\u{301}e")?.key == "cheminée"
expect Name.parse("") is none
expect Name.parse(" \u{200b} ") is none
