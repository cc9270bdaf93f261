// The name of a section, which is all that ties a survey record to the list of required sections.
import unicode

// Two names mean the same section if they have the same key.
pub type Name { pub readonly text: Text, pub readonly key: Text }

// Returns none if there's nothing to see in `typed`.
//
// The key ignores case, spacing and invisible characters. Otherwise two names could look the same
// in a report, with one under Satisfactory and the other under Inaccessible.
pub fn Name.parse(typed: Str) -> Name? {
  var visible = ""
  for char in typed.chars {
    if not unicode.is_default_ignorable(char) { visible.push_char(char) }
  }

  key = unicode.name_key(single_spaced(visible))
  if key.is_empty() { none } else { Name { text: single_spaced(typed), key } }
}

// Trims the text, and leaves one plain space between its words.
pub fn single_spaced(text: Str) -> Text { unicode.words(text).join(" ") }

expect Name.parse(" Loft \t Run ") == Name { text: "Loft Run", key: "loft run" }
expect Name.parse("\u{feff}LOFT\u{a0}ru\u{200b}n")?.key == "loft run"
expect Name.parse("Chemine\u{301}e")?.key == "cheminée"
expect Name.parse("") is none
expect Name.parse(" \u{200b} ") is none
