fn word(text: Str, reading: Str) -> Piece { Piece { text, reading } }

test "one name written twice keeps a different reading each time" {
  notice = Notice.new([word("東", "ひがし"), Piece { text: "の" }, word("東", "あずま")])
  expect notice.plain() == "東の東"
  expect notice.easy() == "東（ひがし）の東（あずま）"
}

test "readings are given for kanji and Roman letters, and not for kana or signs" {
  hard = each("お知らせ", "々", "〇", "𠮷", "\u{e000}", "PTA", "3日")
  expect word(hard, "よみ").easy() == "{hard}（よみ）"
  simple = each("パトロール", "※", "10")
  expect word(simple, "よみ").easy() == simple
}

test "a word is removed whole, and its neighbors keep their readings" {
  var notice = Notice.new([word("東雲", "しののめ"), word("公園", "こうえん"), word("前", "まえ")])
  notice.move_to(2)
  notice.backspace()
  notice.insert(characters("の"))
  expect notice.easy() == "東雲（しののめ）の前（まえ）"
  notice.delete()
  notice.delete()
  notice.move_to(0)
  notice.backspace()
  expect notice.easy() == "東雲（しののめ）の"
}

test "pasted text is split into whole characters, without control characters" {
  pieces = characters("葛\u{e0100}か\u{3099}\r\n\x1b\ta\r")
  expect pieces.map(piece => piece.text[..]).join("|") == "葛\u{e0100}|か\u{3099}|\n| |a|\n"
  expect pieces.count(piece => piece.lacks_reading()) == 1
}

test "only control characters are dropped or replaced" {
  char = Char(u8(each(0..256)))
  is_kept = characters("{char}") == [Piece { text: "{char}" }]
  expect is_kept == (unicode.category(char) != :control or char == '\n')
}
