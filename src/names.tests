test single_spaced {
  ""                                 => ""
  " \t\u{a0}"                        => ""
  "1.5"                              => "1.5"
  "  cracked,\t\u{2003}2\u{a0}m up " => "cracked, 2 m up"
}

test "single spacing agrees with the library's words" (parts: List<Text>) {
  text = parts.join(each("", " ", "\t\u{a0}"))
  words = unicode.words(text)
    .map(word => unicode.split_prefix_where(word, unicode.is_default_ignorable).1)
  expect single_spaced(text) == words.filter(word => not word.is_empty()).join(" ")
}

test "invisible characters never add to the spacing, and a word keeps those that it has inside" {
  var text = ""
  for _ in 0..5 { text += each("", "a", " ", "\u{200c}", "\u{feff}") }

  words = unicode.words(text).filter_map(word => word.find('a').map(start => word[start..]))
  expect single_spaced(text) == words.join(" ")
}

fn key_of(typed: Str) -> Text { Name.parse(typed)?.key else panic("the name isn't blank") }

fn are_all_apart(names: [Str]) -> Bool { Set.of(names.map(key_of)).size == names.size }

test "names that differ only in punctuation, digits or word breaks stay apart" {
  expect are_all_apart([
    "Bend 15", "Bend 1.5", "Bend 1,5", "Bend 1-5", "Bend 1―5", "Bend 1/5", "Bend 1 5", "Bend 1..5",
    "Bend 1.50", "Bend 015", "Bend 51", "Bend 1⁵", "Bend -15", "Bend #15", "Bend 15.", "Bend 15'",
    "Bend 15\"", "Bend 15°", "Bend (15)", "Bend15", "Bend-15", "Bend_15", "#Bend 15", "- Bend 15",
  ])
}

test "two quotes or dashes name the same section exactly when they're of one kind" {
  kinds = ["'‘’", "\"“”", "-\u{2010}\u{2011}\u{2012}\u{2013}\u{2014}"]
  (kind, other_kind) = (each(kinds), each(kinds))
  (mark, other_mark) = (each(kind.char_list()), each(other_kind.char_list()))
  expect (key_of("{mark}Bend 1{mark}5{mark}") == key_of("{other_mark}bend 1{other_mark}5{mark}"))
    == (kind == other_kind)
}

test "names that differ only in an accent stay apart" {
  expect are_all_apart(["Cote", "Côte", "Coté", "Côté", "Cotè", "Çote"])
  expect are_all_apart(["Ror", "Rör", "Rør", "Rőr", "Roer"])
}

// The proof takes Unicode's tables as given, so this tries what they do to each character.
test "no visible character is dropped from a name, or taken for one of another kind" {
  set_time_limit(120s)
  var spellings_by_key = Map<Text, Text>()
  spellings_by_key[key_of("15")] = ""
  spellings_by_key[key_of("1 5")] = " "
  for code in 0..=0x10_ffff {
    char = Char.of(u32(code)) else continue
    if unicode.category(char) is :unassigned | :private_use { continue }
    if char.is_space() or unicode.is_default_ignorable(char) { continue }

    spelling = match char {
      '‘' | '’' => "'"
      '“' | '”' => "\""
      '\u{2010}'..='\u{2014}' => "-"
      else => unicode.fold_full(unicode.nfd("{char}"))
    }

    expect spellings_by_key.get_or_insert(key_of("1{char}5"), spelling) == spelling
  }
}
