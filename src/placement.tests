import ./char_kinds { is_hard_to_read }
import ./dictionary_file

fn easy(written: Str, reading: Str) -> Text { easy_form(parts_of(written, reading)) }

test "kana is left out at a word's start, in its middle and at its end" {
  expect easy("お礼", "おれい") == "お礼（れい）"
  expect easy("雑司が谷", "ぞうしがや") == "雑司（ぞうし）が谷（や）"
  expect easy("通行止め", "つうこうどめ") == "通行止（つうこうど）め"
  expect easy("お誘い合わせ", "おさそいあわせ") == "お誘（さそ）い合（あ）わせ"
}

test "a kanji keeps a sound that the kana beside it has too" {
  expect easy("言い訳", "いいわけ") == "言（い）い訳（わけ）"
  expect easy("可愛い", "かわいい") == "可愛（かわい）い"
  expect easy("お納め", "おおさめ") == "お納（おさ）め"
  expect easy("行き先", "いきさき") == "行（い）き先（さき）"
  expect easy("色々ないろ", "いろいろないろ") == "色々（いろいろ）ないろ"
}

test "kana matches its sounds however it's written" {
  bag = each("ごみ", "ゴミ", "ｺﾞﾐ", "こ\u{3099}み", "コ\u{3099}ミ", "ごみ\u{fe00}")
  expect easy("{bag}袋", each("ごみぶくろ", "ゴミぶくろ")) == "{bag}袋（ぶくろ）"
  expect easy("防災ｾﾝﾀｰ", "ぼうさいせんたー") == "防災（ぼうさい）ｾﾝﾀｰ"
}

test "digits and other letters go as kanji do, and keep their marks" {
  hard =
    each("1", "１２", "T", "e\u{301}", "김", "〆", "㈱", "\u{e000}", "葛\u{e0100}", "辻\u{fe00}")
  expect easy("お{hard}の会", "およみのかい") == "お{hard}（よみ）の会（かい）"
}

// A run of letters, digits or kanji, its reading, and whether that says more than the run does.
const runs_with_readings: List<(Text, Text, Bool)> = [
  ("QR", "QR", false),
  ("B4", "B4", false),
  ("k", "k", false),
  ("10", "10", false),
  ("１０", "10", false),
  ("1０", "10", false),
  ("0\u{fe00}", "0", false),
  ("1", "いち", true),
  ("1", "2", true),
  ("1", "11", true),
  ("11", "1", true),
  ("T", "t", true),
  ("Ｔ", "T", true),
  ("Ⅲ", "3", true),
  ("2丁目", "2ちょうめ", true),
  ("第2", "だい2", true),
]

test "a run gets parentheses just if they'd say more than it does, wherever it is in the word" {
  for (first, first_reading, is_first_given) in runs_with_readings {
    for (last, last_reading, is_last_given) in runs_with_readings {
      start: Text = if is_first_given { "{first}（{first_reading}）" } else { first }
      end: Text = if is_last_given { "{last}（{last_reading}）" } else { last }
      expect easy("{first}の会と{last}", "{first_reading}のかいと{last_reading}")
        == "{start}の会（かい）と{end}"
    }
  }
}

test "punctuation that the reading has too is left out, as kana is" {
  expect easy("子ども・若者", "こども・わかもの") == "子（こ）ども・若者（わかもの）"
  expect easy("お知らせ！", "おしらせ！") == "お知（し）らせ！"
}

test "a word stays whole if it has no kana, or if its kana fits in no way or in several" {
  (written, reading) = each(
    ("防災・防犯", "ぼうさい・ぼうはん"),
    ("霞ヶ関", "かすみがせき"),
    ("3ヶ月ぶり", "さんかげつぶり"),
    ("いすゞ町", "いすずちょう"),
    ("ボール紙", "ぼうるがみ"),
    ("お知らせ", "おし"),
    ("お知らせ", "おらせ"),
    ("お知らせ", "おしらせです"),
    ("可愛い！", "かわいい"),
    ("五つ子", "いつつご"),
    ("物の怪", "もののけ"),
  )
  expect easy(written, reading) == "{written}（{reading}）"
}

test "no word of the starter dictionary has its kana read twice" {
  for line in dictionary_file.starter.lines() {
    [reading, written, _] = line.split('\t').list() else continue
    if not written.chars.any(is_hard_to_read) { continue }
    given = easy(written, reading)
    for at, char in given.char_list() {
      if char == '（' { expect not is_kana(given.char_list()[at - 1]) }
    }
  }
}

// Returns every way to give the reading for a word of 字, あ and イ, in which each kana stands for
// its own sound and each run of kanji has at least one.
fn every_way(written: [Char], reading: [Char]) -> List<Text> {
  first = written.first() else return if reading.is_empty() { [""] } else { [] }
  if first != '字' {
    if reading.first() != if first == 'イ' { 'い' } else { first } { return [] }
    return every_way(written[1..], reading[1..]).map(rest => "{first}{rest}")
  }

  count = written.find_where(char => char != '字') else written.size
  var ways = List<Text>()
  for size in 1..=reading.size {
    for rest in every_way(written[count..], reading[size..]) {
      ways.push("{"字".repeat(count)}（{text_of(reading[..size])}）{rest}")
    }
  }

  ways
}

fn every_text(letters: Str, size: Size) -> List<Text> {
  if size == 0 { return [""] }
  every_text(letters, size - 1).flat_map(text => letters.char_list().map(char => "{text}{char}"))
}

test "every short word is divided just if a search finds only one way" {
  set_time_limit(120s)
  readings = every_text("あい", each(1..=7))
  for written in every_text("字あイ", each(1..=6)).filter(text => text.contains("字")) {
    for reading in readings {
      ways = every_way(written.char_list(), reading.char_list())
      expect easy(written, reading) == if ways is [only] { only } else { "{written}（{reading}）" }
    }
  }
}

// Each word is built from parts whose sounds are known, so this doesn't depend on any way to
// divide.
test "no kanji is given a wrong sound, however a ケ between two of them is read" {
  (ke, sound) = (each("ケ", "ｹ", "ケ\u{fe00}"), each("が", "か", "こ", "け"))
  (start, end) = (each("", "お", "ゴミ"), each("", "の", "センター"))
  shares = every_text("いけ", 1) + every_text("いけ", 2)
  for first in shares {
    for second in shares {
      written = "{start}池{ke}谷{end}"
      reading = text_of(to_hiragana("{start}{first}{sound}{second}{end}".char_list()))
      expect easy(written, reading) == "{written}（{reading}）"
    }
  }
}

// A character that may stand next to a ケ, its sounds, and whether it's katakana or ー.
const neighbors: List<(Text, Text, Bool)> = [
  ("", "", false),
  ("の", "の", false),
  ("か\u{3099}", "が", false),
  ("・", "・", false),
  ("・ア・", "・あ・", false),
  ("ア", "あ", true),
  ("ｱ", "あ", true),
  ("ァ", "ぁ", true),
  ("ー", "ー", true),
  ("ｰ", "ー", true),
  ("ｶﾞ", "が", true),
  ("カ\u{3099}", "が", true),
  ("ア\u{fe00}", "あ", true),
]

test "a word is divided around a ケ just if other katakana or ー is next to it" {
  ke = each("ケ", "ｹ", "ケ\u{fe00}")
  for (before, sounds_before, joins_before) in neighbors {
    for (after, sounds_after, joins_after) in neighbors {
      kana = "{before}{ke}{after}"
      reading = "いち{sounds_before}け{sounds_after}や"
      is_divided = joins_before or joins_after
      expect easy("市{kana}谷", reading)
        == if is_divided { "市（いち）{kana}谷（や）" } else { "市{kana}谷（{reading}）" }
    }
  }
}

test "one lone ケ keeps a word whole, wherever it is and whatever other ケ it has" {
  (written, reading) = each(
    ("ケ谷", "けや"),
    ("池ケ", "いちけ"),
    ("千駄ケ谷ケア", "せんだけやけあ"),
    ("ケア市ケ谷", "けあいちけや"),
  )
  expect easy(written, reading) == "{written}（{reading}）"
}

test "け, ゲ and ケケ aren't a lone ケ" {
  (kana, sounds) =
    each(("け", "け"), ("ゲ", "げ"), ("ｹﾞ", "げ"), ("ケ\u{3099}", "げ"), ("ケケ", "けけ"))
  expect easy("市{kana}谷", "いち{sounds}や") == "市（いち）{kana}谷（や）"
}
