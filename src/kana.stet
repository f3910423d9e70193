// The Japanese scripts, and how to get from one to another.

// Sounds as they were typed. It's a list, so that a word boundary can't fall inside a character.
pub type Kana = List<Char>

// How far each katakana is from its hiragana in Unicode.
const katakana_offset = 0x60

pub fn text_of(chars: [Char]) -> Text {
  claim result.char_list() == chars

  var text = ""
  for char in chars { text.push_char(char) }
  text
}

fn shifted(char: Char, offset: Int) -> Char {
  Char.of(u32(Int(char) + offset)) else panic("both kana blocks hold only characters")
}

pub fn to_katakana(chars: [Char]) -> Kana {
  chars.map(char => if char is 'ぁ'..='ゖ' { shifted(char, katakana_offset) } else { char })
}

pub fn to_hiragana(chars: [Char]) -> Kana {
  chars.map(char => if char is 'ァ'..='ヶ' { shifted(char, -katakana_offset) } else { char })
}

expect text_of(to_katakana("ぱとろーる、ゔぁ1".char_list())) == "パトロール、ヴァ1"
expect text_of(to_hiragana("ゴミ出し".char_list())) == "ごみ出し"
