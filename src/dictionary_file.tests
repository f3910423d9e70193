fn forms(file: Str, reading: Str) -> List<Text> { parse(file).written_forms(reading.char_list()) }

test "forms are offered cheapest first, and the newer of two at one cost" {
  file = "はし 橋 20\nはし 端 30\nはし 箸 20\n"
  expect forms(file, "はし") == ["箸", "橋", "端"]
  expect parse(file).cheapest(['は', 'し']) == Form { written: "箸", cost: 20 }
  expect forms(file, each("は", "はしご")).is_empty()
}

test "a later line changes an entry's cost" {
  expect forms("はし 橋 10\nはし 端 20\nはし 橋 30", "はし") == ["端", "橋"]
}

test "a file that was edited by hand on Windows is read" {
  expect forms("\u{feff}# 地名\r\n\r\nシノノメ　東雲　１００\r\n", "しののめ") == ["東雲"]
  expect forms("か\u{3099}も 蒲生 1", "がも") == ["蒲生"]
}

test "a variant kanji is kept as it was written" {
  written = each("\u{fa19}田", "葛\u{e0100}飾", "𠮷田")
  expect forms("な {written} 1", "な") == [written]
}

test "a bad line is reported by its number" {
  expect parse("# a\n\nはし 橋") fails BadLine { number: 3, problem: :wrong_fields }
  expect parse("橋 はし 1") fails BadLine { number: 1, problem: :bad_reading }
  expect parse("はし \x1b 1") fails BadLine { number: 1, problem: :bad_written }
  cost = each("-1", "1.5", "x", "4294967296", "99999999999999999999999")
  expect parse("はし 橋 {cost}") fails BadLine { number: 1, problem: :bad_cost }
}

test "any entry that's accepted can be added to a file and read back" (written: Text, cost: u32) {
  entry = parse_entry("な", written, "{cost}") catch :bad_written { return }
  for file in ["", "は 葉 1", "は 葉 1\n", "# comment"] {
    text = with_entry(file, entry).into_text() else panic("it isn't UTF-8")
    expect parse(text).cheapest(['な']) == Form { written, cost }
    expect forms(text, "は") == forms(file, "は")
  }
}

test "every sign that's typed among the kana can be in a reading" {
  reading = "ぁゖー09、。「」・〜！？（）："
  expect forms("{reading} 語 1", reading) == ["語"]
}

test "an entry is added after a lone byte order mark or carriage return" {
  file = each("\u{feff}", "\u{feff}\u{feff}は 葉 1", "は 葉 1\r", "# comment\r")
  text = with_entry(file, parse_entry("ナ", "#名", "７")).into_text() else panic("it isn't UTF-8")
  expect parse(text).cheapest(['な']) == Form { written: "#名", cost: 7 }
}

test "a file whose lines end in a lone CR isn't taken for one long comment" {
  expect parse("# 地名\rしののめ 東雲 1\r") fails BadLine { number: 1, problem: :bad_line_end }
}

table LineEnd         | text: Str {
  lf                  | "\n"
  cr_lf               | "\r\n"
  cr                  | "\r"
  next_line           | "\u{85}"
  line_separator      | "\u{2028}"
  paragraph_separator | "\u{2029}"
}

test "however its lines end, a file is refused or gives every entry" (
  lines: List<(Bool, LineEnd)>,
) {
  var file = "", entries = 0
  for (is_comment, end) in lines {
    file += if is_comment { "# 地名{end.text}" } else { "な 名{entries} 1{end.text}" }
    if not is_comment { entries += 1 }
  }

  found = forms(file, "な") catch _ {
    expect lines.any(((_, end)) => end is not :lf | :cr_lf)
    return
  }

  expect found.size == entries
}
