fn typed(keys: Str) -> Typing {
  var typing = Typing {}
  for key in keys.chars { typing.press(key) }
  typing
}

fn sounds(keys: Str) -> Text { text_of(typed(keys).finished()) }

test "Hepburn and Kunrei spellings give the same kana" {
  expect sounds(each("shichifujitsu", "sitihuzitu")) == "しちふじつ"
  expect sounds(each("choujashuu", "tyouzyasyuu")) == "ちょうじゃしゅう"
  expect sounds("toukyouwo") == "とうきょうを"
  expect sounds("boranthia") == "ぼらんてぃあ"
}

test "n is ん unless a vowel or a y follows it" {
  expect sounds("kairanban") == "かいらんばん"
  expect sounds(each("kin'youbi", "kinnyoubi")) == "きんようび"
  expect sounds("kinyuu") == "きにゅう"
  expect sounds(each("annnai", "an'nai")) == "あんない"
  expect sounds(each("shimbashi", "shinbashi")) == "しんばし"
  expect sounds("masen.") == "ません。"
}

test "a doubled consonant is a small っ" {
  expect sounds("gakkou") == "がっこう"
  expect sounds(each("hatchoubori", "hacchoubori", "haxtutyoubori")) == "はっちょうぼり"
}

test "punctuation is Japanese, except in a number" {
  expect sounds("[pu-ru],ne.") == "「ぷーる」、ね。"
  expect sounds("3-12de10:30ni1,000en") == "3-12で10:30に1,000えん"
}

test "keys that spell nothing stay as they are" {
  expect sounds("PTAno") == "PTAの"
  expect sounds("AA11") == "AA11"
  expect sounds("ktaky") == "kたky"
}

test "an unfinished syllable is shown in letters, and Backspace takes those first" {
  var typing = typed("kaky")
  expect typing.shown() == "かky"
  for left in ["かk", "か", "", ""] {
    typing.backspace()
    expect typing.shown() == left
  }
}

test "every spelling can be typed, and every hiragana has one" {
  for letters, sound in spellings { expect sounds(letters) == sound }
  for code in Int('ぁ')..=Int('ゖ') {
    expect spellings.any((_, sound) => sound.char_list().map(char => Int(char)) == [code])
  }
}

fn is_invisible(char: Char) -> Bool { char.is_space() or char.is_unsafe_to_print() }

test "a key never changes the kana before it" (keys: List<u8>) {
  var typing = Typing {}
  for key in keys {
    before = typing.kana
    typing.press(Char('!' + key % 94))
    expect typing.kana[..before.size] == before and typing.pending.size <= 3
    expect not typing.kana[before.size..].any(is_invisible) and not typing.pending.any(is_invisible)
  }
}
