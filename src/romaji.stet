// Turns Roman keystrokes into hiragana, by the spellings that Japanese input methods share.
import ./kana { Kana, text_of }

// The consonants that begin a syllable, and the kana that they make with a, i, u, e and o.
const syllable_rows = """
  - あ い う え お
  k か き く け こ
  g が ぎ ぐ げ ご
  s さ し す せ そ
  z ざ じ ず ぜ ぞ
  t た ち つ て と
  d だ ぢ づ で ど
  n な に ぬ ね の
  h は ひ ふ へ ほ
  b ば び ぶ べ ぼ
  p ぱ ぴ ぷ ぺ ぽ
  m ま み む め も
  y や い ゆ いぇ よ
  r ら り る れ ろ
  w わ うぃ う うぇ を
  c か し く せ こ
  f ふぁ ふぃ ふ ふぇ ふぉ
  j じゃ じ じゅ じぇ じょ
  q くぁ くぃ く くぇ くぉ
  v ゔぁ ゔぃ ゔ ゔぇ ゔぉ
  x ぁ ぃ ぅ ぇ ぉ
  l ぁ ぃ ぅ ぇ ぉ
  sh しゃ し しゅ しぇ しょ
  ch ちゃ ち ちゅ ちぇ ちょ
  ts つぁ つぃ つ つぇ つぉ
  tw とぁ とぃ とぅ とぇ とぉ
  dw どぁ どぃ どぅ どぇ どぉ
  wh うぁ うぃ う うぇ うぉ
  """

// The consonants that make a kana followed by a small ゃ, ぃ, ゅ, ぇ or ょ.
const glides = """
  ky=き gy=ぎ sy=し zy=じ jy=じ ty=ち cy=ち dy=ぢ ny=に hy=ひ by=び py=ぴ my=み ry=り
  fy=ふ vy=ゔ th=て dh=で xy= ly=
  """

const other_spellings = """
  nn=ん n'=ん xn=ん xtu=っ ltu=っ xtsu=っ ltsu=っ xwa=ゎ lwa=ゎ xka=ゕ xke=ゖ wyi=ゐ wye=ゑ
  -=ー ,=、 .=。 [=「 ]=」 /=・ ~=〜 !=！ ?=？ (=（ )=） :=：
  """

fn all_spellings() -> Map<Text, Text> {
  var found = Map<Text, Text>()
  for at, vowel in "aiueo".char_list() {
    for row in syllable_rows.lines() {
      cells = row.words().list()
      found["{cells[0].trim_prefix("-")}{vowel}"] = cells[at + 1]
    }

    for glide in glides.words() {
      (consonants, some(first)) = glide.cut('=') else panic("each glide has an =")
      found["{consonants}{vowel}"] = "{first}{"ゃぃゅぇょ".char_list()[at]}"
    }
  }

  for spelling in other_spellings.words() {
    (letters, some(sound)) = spelling.cut('=') else panic("each spelling has an =")
    found[letters] = sound
  }

  found
}

const spellings: Map<Text, Text> = all_spellings()

fn begins_a_spelling(letters: Str) -> Bool {
  spellings.any((spelling, _) => spelling.starts_with(letters))
}

// Returns what a letter stands for when it can't begin a syllable with the letter after it.
fn lone_letter(letter: Char, next: Char?) -> Char {
  if letter == 'n' or (letter == 'm' and next is some('b' | 'p')) { return 'ん' }
  is_doubled = next == letter or (letter == 't' and next == 'c')
  if is_doubled { 'っ' } else { letter }
}

// A phrase that's being typed. `pending` has the letters of a syllable that isn't finished yet.
pub data Typing { kana: Kana = [], pending: List<Char> = [] }

pub fn Typing.is_empty(self) -> Bool { @kana.is_empty() and @pending.is_empty() }

pub fn Typing.shown(self) -> Text { text_of(@kana + @pending) }

// Whether this key is the punctuation in a number such as 3-12, 1,000 or 10:30.
fn Typing.continues_number(self, key: Char) -> Bool {
  key is '-' | ',' | '.' | ':' | '/' and @pending.is_empty() and @kana.last() is some('0'..='9')
}

pub fn Typing.press(edit self, key: Char) {
  if @continues_number(key) { return @kana.push(key) }

  @pending.push(key)
  while not @pending.is_empty() {
    letters = text_of(@pending)
    if spellings.get(letters) is some(sound) {
      @kana += sound.char_list()
      @pending.clear()
    } else if begins_a_spelling(letters) {
      return
    } else {
      letter = @pending.remove(0)
      @kana.push(lone_letter(letter, @pending.first()))
    }
  }
}

pub fn Typing.backspace(edit self) {
  if @pending.pop() is none { _ = @kana.pop() }
}

// Returns the phrase as it stands if no more is typed, when a last n can only be ん.
pub fn Typing.finished(self) -> Kana {
  copy @kana + @pending.map(letter => if letter == 'n' { 'ん' } else { letter })
}
