fn word(text: Str, reading: Str) -> Piece { Piece { text, reading } }

test "one name written twice keeps a different reading each time" {
  notice = Notice.new([word("東", "ひがし"), Piece { text: "の" }, word("東", "あずま")])
  expect notice.plain() == "東の東"
  expect notice.easy() == "東（ひがし）の東（あずま）"
}

test "readings are given for kanji and other letters, and not for ordinary kana or signs" {
  hard = each("お知らせ", "々", "〇", "𠮷", "\u{e000}", "PTA", "3日", "㊗", "㈠", "\u{1b001}")
  expect word(hard, "よみ").easy() == "{hard}（よみ）"
  simple = each("パトロール", "※", "10", "〒", "こゝろ", "ｾﾝﾀｰ", "か\u{3099}", "ヶ・ヽ", "㋐")
  expect word(simple, "よみ").easy() == simple
}

test "a word with no kana has its whole reading, even if an edited file makes that a repeat" {
  expect word("PTA", "PTA").easy() == "PTA（PTA）"
}

// Every character that Unicode 14 calls a parenthesized, circled or bracketed ideograph.
const enclosed_kanji: Text = """
  ㈠㈡㈢㈣㈤㈥㈦㈧㈨㈩㈪㈫㈬㈭㈮㈯㈰㈱㈲㈳㈴㈵㈶㈷㈸㈹㈺㈻㈼㈽㈾㈿㉀㉁㉂㉃㉄㉅㉆㉇
  ㊀㊁㊂㊃㊄㊅㊆㊇㊈㊉㊊㊋㊌㊍㊎㊏㊐㊑㊒㊓㊔㊕㊖㊗㊘㊙㊚㊛㊜㊝㊞㊟㊠㊡㊢㊣㊤㊥㊦㊧
  ㊨㊩㊪㊫㊬㊭㊮㊯㊰🉀🉁🉂🉃🉄🉅🉆🉇🉈🉐🉑
  """.replace("\n", "")

// Goes by Unicode's scripts, and not by the code's ranges. Hentaigana are all above U+FFFF.
fn is_beyond_kana(char: Char) -> Bool {
  match unicode.script(char) {
    :han | :latin => true
    :unknown => unicode.category(char) is :private_use
    :hiragana | :katakana => unicode.is_letter(char) and (char > '\u{ffff}' or char is 'ゟ' | 'ヿ')
    :common => enclosed_kanji.contains("{char}")
      or unicode.category(char) is :uppercase_letter | :lowercase_letter | :other_letter
    else => unicode.is_letter(char)
  }
}

test "any character gets a reading just if it's beyond kana, and only kanji are ever red" {
  plane = each(0..=16)
  for offset in 0..0x10000 {
    char = Char.of(u32(plane * 0x10000 + offset)) else continue
    written = "お{char}ー"
    expect word(written, "よみ").easy()
      == if is_beyond_kana(char) { "{written}（よみ）" } else { written }
    expect word(written, "およみー").easy()
      == if is_beyond_kana(char) { "お{char}（よみ）ー" } else { written }

    is_kanji = unicode.script(char) is :han or unicode.category(char) is :private_use
    expect Piece { text: "{char}" }.lacks_reading() == is_kanji
  }
}

test "a word is removed whole, and its neighbors keep their readings" {
  var notice = Notice.new([word("東雲", "しののめ"), word("公園", "こうえん"), word("前", "まえ")])
  notice.move_to(2)
  notice.backspace()
  notice.insert(characters("の"))
  expect notice.easy() == "東雲（しののめ）の前（まえ）"
  notice.delete()
  notice.delete()
  notice.move_to(0)
  notice.backspace()
  expect notice.easy() == "東雲（しののめ）の"
}

test "pasted text is split into whole characters, without control characters" {
  pieces = characters("葛\u{e0100}か\u{3099}\r\n\x1b\ta\r")
  expect pieces.map(piece => piece.text[..]).join("|") == "葛\u{e0100}|か\u{3099}|\n| |a|\n"
  expect pieces.count(piece => piece.lacks_reading()) == 1
}

test "only control characters are dropped or replaced" {
  char = Char(u8(each(0..256)))
  is_kept = characters("{char}") == [Piece { text: "{char}" }]
  expect is_kept == (unicode.category(char) != :control or char == '\n')
}
