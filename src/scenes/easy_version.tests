// Which words get a reading and where it goes, in the easy export and with Ctrl-P.
// A whole scene, which converts and accepts each word with this dictionary, and then exports.
import server/scenarios { read_file, write_file }
import ../keyboard { backspace, ctrl_e, ctrl_p, f7, left, right }
import ../main {
  close, expect_exports, expect_row, on_empty_machine, on_first_start, on_machine, open, press,
  screen,
}

fn check_converted_words(dictionary: Str, words: Str, plain: Str, easy: Str) {
  on_machine(() => {
    write_file("dictionary.txt", dictionary)
    process = open("july")
    expect_exports(process, "{words.replace(" ", " \r")} \r", plain, easy)
    expect screen(process).contains("Exported: ")
    close(process)
  })
}

test "the easy version gives the reading of a name in any script" with scenarios {
  check_converted_words(
    "きむ 김 0\nいわん Иван 0\nしめ 〆 0\nかぶ ㈱ 0\nしづ \u{1b045}づ 0",
    "kimu iwann shime kabu shidu",
    "김Иван〆㈱\u{1b045}づ",
    "김（きむ）Иван（いわん）〆（しめ）㈱（かぶ）\u{1b045}（し）づ",
  )
}

test "the easy version gives no reading for signs or ordinary kana" with scenarios {
  check_converted_words(
    "こめ ※ 0\nいち ① 0\nせんたー センター 0\nごみ ｺﾞﾐ 0\nすずき すゞき 0",
    "kome ichi sennta- gomi suzuki",
    "※①センターｺﾞﾐすゞき",
    "※①センターｺﾞﾐすゞき",
  )
}

test "a word with no kana has its whole reading, and one of only kana has none" with scenarios {
  check_converted_words(
    "ささき 佐々木 0\nはつか 20日 0\nせんたー センター 0",
    "sasaki hatsuka sennta-",
    "佐々木20日センター",
    "佐々木（ささき）20日（はつか）センター",
  )
}

test "the easy version puts each reading straight after its kanji" with scenarios {
  on_first_start(process => {
    easy = "夏祭（なつまつ）りのお知（し）らせ"
    expect_exports(process, "natsumatsurinooshirase \r", "夏祭りのお知らせ", easy)
  })
}

test "a notice that's already saved has its readings after its kanji too" with scenarios {
  on_empty_machine(() => {
    first = open("july")
    press(first, "moushikomi \rtsuukoudome \r", "申し込み通行止め")
    close(first)
    expect read_file("july.json")
      == `{"pieces":[{"text":"申し込み","reading":"もうしこみ"},`
        + `{"text":"通行止め","reading":"つうこうどめ"}]}`

    second = open("july")
    expect_exports(second, "", "申し込み通行止め", "申（もう）し込（こ）み通行止（つうこうど）め")
    close(second)
  })
}

test "katakana and ー are left out of a reading, as hiragana is" with scenarios {
  check_converted_words(
    "ごみぶくろ ゴミ袋 0\nけしごむ 消しゴム 0\nぼうさいせんたー 防災センター 0",
    "gomibukuro keshigomu bousaisennta-",
    "ゴミ袋消しゴム防災センター",
    "ゴミ袋（ぶくろ）消（け）しゴム防災（ぼうさい）センター",
  )
}

test "a word with a lone ケ has its whole reading, and ケ among katakana is left out"
    with scenarios {
  check_converted_words(
    "いけがや 池ケ谷 0\nさんかげつけんしん 3ケ月健診 0\nかいごけあ 介護ケア 0\nからおけたいかい カラオケ大会 0",
    "ikegaya sannkagetsukennshinn kaigokea karaoketaikai",
    "池ケ谷3ケ月健診介護ケアカラオケ大会",
    "池ケ谷（いけがや）3ケ月健診（さんかげつけんしん）介護（かいご）ケアカラオケ大会（たいかい）",
  )
}

test "digits, letters and a variation selector come before the parenthesis" with scenarios {
  check_converted_words(
    "ひとりぐらし 1人暮らし 0\nてぃーしゃつ Tシャツ 0\nくずもち 葛\u{e0100}もち 0",
    "hitorigurashi thi-shatsu kuzumochi",
    "1人暮らしTシャツ葛\u{e0100}もち",
    "1人暮（ひとりぐ）らしT（てぃー）シャツ葛\u{e0100}（くず）もち",
  )
}

test "letters and digits aren't given as their own reading, which the notice keeps" with scenarios {
  on_machine(() => {
    write_file(
      "dictionary.txt",
      "1つめ 1つ目 0\n2つめ ２つ目 0\n2ちょうめ 2丁目 0\nてぃーしゃつ Tシャツ 0",
    )
    process = open("july")
    keys = "QRko-do{f7}1tsume \r2tsume \r2choume \rthi-shatsu \r"
    easy = "QRコード1つ目（め）２つ目（め）2丁目（2ちょうめ）T（てぃー）シャツ"
    expect_exports(process, keys, "QRコード1つ目２つ目2丁目Tシャツ", easy)
    expect_row(process, ctrl_p, easy, 67)
    close(process)
    expect read_file("july.json") is some(file)
      and file.starts_with(`{"pieces":[{"text":"QRコード","reading":"QRこーど"},`)
  })
}

test "Ctrl-P shows the reading of a saved name in Hangul, and a pasted one isn't a gap"
    with scenarios {
  on_machine(() => {
    write_file("july.json", `{"pieces":[{"text":"김","reading":"きむ"},{"text":"이"}]}`)
    process = open("july")
    expect_row(process, ctrl_p, "김（きむ）이", 13)
    press(process, ctrl_e, "Exported: ")
    expect read_file("july.easy.txt") == "김（きむ）이\n"
    close(process)
  })
}

test "with Ctrl-P a word is still one unit, and the status row has its whole reading"
    with scenarios {
  on_first_start(process => {
    expect_row(process, "oshirase \r{ctrl_p}", "お知（し）らせ", 15)
    expect screen(process).lines()[22] == "お知らせ（おしらせ）"
    expect_row(process, left, "お知（し）らせ", 1)
    expect_row(process, "{right}{backspace}", "", 1)
  })
}
