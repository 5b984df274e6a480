fn shown(name: Str) -> Text {
  var text = ""
  add_name(edit text, name)
  text
}

expect shown("Résumé (2).txt") == "Résumé (2).txt"
expect shown("why?\n\\") == `why\u{3f}\u{a}\u{5c}`

test "no name can fake a mark, or drive a terminal" (name: Text) {
  expect not shown(name).char_list().any(char => char == '?' or char.is_unsafe_to_print())
}

expect path_text(Route { parts: [], top: 0 }) == "/"
expect path_text(Route { parts: [], top: 7 }) == "#7?"
