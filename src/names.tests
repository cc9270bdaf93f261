test single_spaced {
  ""                                 => ""
  " \t\u{a0}"                        => ""
  "1.5"                              => "1.5"
  "  cracked,\t\u{2003}2\u{a0}m up " => "cracked, 2 m up"
}

test "single spacing agrees with the library's words" (parts: List<Text>) {
  text = parts.join(each("", " ", "\t\u{a0}"))
  expect single_spaced(text) == unicode.words(text).join(" ")
}
