// What kind a character is: kana, kanji, some other letter, a mark or a control character.
import unicode

// Whether it's ordinary hiragana or katakana, or ー. Hentaigana and the dot ・ aren't.
pub fn is_kana(char: Char) -> Bool {
  claim if result {
    unicode.script(char) is :hiragana | :katakana or char is 'ー' | 'ｰ'
  }

  char is 'ぁ'..='ゖ' | 'ゝ' | 'ゞ' | 'ァ'..='ヺ' | 'ー'..='ヾ' | 'ㇰ'..='ㇿ' | 'ｦ'..='ﾝ'
}

// Rare name kanji often have private code points.
pub fn is_kanji(char: Char) -> Bool {
  unicode.script(char) is :han or unicode.category(char) is :private_use
}

// Whether it's a kanji in parentheses or a circle, such as ㈱ or ㊗, which Unicode takes for a
// sign.
fn is_enclosed_kanji(char: Char) -> Bool {
  char is '㈠'..='㉇' | '㊀'..='㊰' | '🉀'..='🉈' | '🉐' | '🉑'
}

// Whether it's any letter but ordinary kana. Unicode also counts ー, ﾞ and other such marks as
// letters, but of no one script.
fn is_other_letter(char: Char) -> Bool {
  is_modifier = unicode.category(char) is :modifier_letter and unicode.script(char) is :common
  unicode.is_letter(char) and not is_kana(char) and not is_modifier
}

// Whether someone who reads only kana needs a reading for it.
pub fn is_hard_to_read(char: Char) -> Bool {
  is_kanji(char)
    or unicode.script(char) is :latin
    or is_other_letter(char)
    or is_enclosed_kanji(char)
}

// In a word that gets a reading, digits and other letters share it as the kanji do.
pub fn goes_as_kanji(char: Char) -> Bool { is_hard_to_read(char) or unicode.is_digit(char) }

// Whether it's a variation selector, which picks a shape for the character before it.
pub fn is_selector(char: Char) -> Bool {
  char is '\u{180b}'..='\u{180d}' | '\u{180f}' | '\u{fe00}'..='\u{fe0f}' | '\u{e0100}'..='\u{e01ef}'
}

// Whether it combines with the character before it. Variation selectors are marks too.
pub fn is_mark(char: Char) -> Bool {
  unicode.category(char) is :nonspacing_mark | :spacing_mark | :enclosing_mark
}

// Whether it's a line break, a tab or another control character.
pub spec fn is_control(char: Char) -> Bool {
  char is '\0'..='\x1f' | '\x7f'..='\u{9f}' | '\u{2028}' | '\u{2029}'
}
