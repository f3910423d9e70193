// Shares a word's reading out among its kanji and its kana, so that the easy version can put each
// reading straight after its kanji.
import unicode
import ./kana { Kana, is_kana, text_of, to_hiragana }
import ./notice { is_hard_to_read, is_selector }

// Some of a word, and its share of the reading. Kana shows its own sounds, and kanji don't.
pub data Part { written: Text, reading: Text, shows_sounds: Bool }

pub fn Part.easy(self) -> Text {
  if @shows_sounds { @written } else { "{@written}（{@reading}）" }
}

// Neighboring characters that all go as kanji do, or that all go as kana does.
data Run { chars: List<Char>, is_kanji: Bool }

fn goes_as_kanji(char: Char) -> Bool { is_hard_to_read(char) or unicode.is_digit(char) }

// Variation selectors are marks too.
fn is_mark(char: Char) -> Bool {
  unicode.category(char) is :nonspacing_mark | :spacing_mark | :enclosing_mark
}

fn runs_in(written: [Char]) -> List<Run> {
  var runs = List<Run>()
  for char in written {
    is_kanji = goes_as_kanji(char) or (runs.last()?.is_kanji == true and is_mark(char))
    if edit runs.last() is some(run) and run.is_kanji == is_kanji {
      run.chars.push(char)
    } else {
      runs.push(Run { chars: [char], is_kanji })
    }
  }

  runs
}

// Returns kana as a reading would spell it. Punctuation and signs stand for themselves.
fn sounds_in(chars: [Char]) -> Kana {
  var text = ""
  for char in chars {
    if char is 'ｦ'..='ﾟ' {
      text.add(unicode.nfkc("{char}"))
    } else if not is_selector(char) {
      text.push_char(char)
    }
  }

  to_hiragana(unicode.nfc(text).char_list())
}

// Returns how many of the sounds each run takes, if each run of kanji takes as few as it can, but
// at least one. `shown` has the sounds that each run shows, which is none for kanji.
fn earliest_fit(shown: [Kana?], sounds: [Char]) -> List<Size>? {
  var sizes = List<Size>(), start = 0
  for at, run in shown {
    rest = sounds[start..]
    if run is some(kana) and not rest.starts_with(kana) { return none }

    size = if run is some(kana) { kana.size } else { try kanji_size(shown[at + 1..], rest) }
    sizes.push(size)
    start += size
  }

  if start == sounds.size { sizes } else { none }
}

// Returns the fewest sounds that a run of kanji can take, if these runs come after it.
fn kanji_size(later: [Kana?], sounds: [Char]) -> Size? {
  next: [Char] = if later.first() is some(some(kana)) { kana } else { [] }
  for size in 1..=sounds.size - next.size {
    ends_early = later.size <= 1 and size + next.size < sounds.size
    if not ends_early and sounds[size..].starts_with(next) { return size }
  }

  none
}

// Returns none unless there's just one fit. Any other would lie between the earliest one and the
// latest, which is the earliest from the word's other end.
fn only_fit(shown: [Kana?], sounds: [Char]) -> List<Size>? {
  earliest = try earliest_fit(shown, sounds)
  backward = shown.reversed().map(run => run.map(kana => kana.reversed()))
  latest = (try earliest_fit(backward, sounds.reversed())).reversed()
  if earliest == latest { earliest } else { none }
}

// Returns the word's runs of kanji and of kana. It's left whole if it has no kana, or if its kana
// doesn't settle which sounds belong to which kanji.
pub fn parts_of(written: Str, reading: Str) -> List<Part> {
  whole = Part { written, reading, shows_sounds: false }
  if not written.chars.any(is_kana) { return [whole] }

  runs = runs_in(written.char_list())
  sounds = reading.char_list()
  shown: List<Kana?> = runs.map(run => if run.is_kanji { none } else { sounds_in(run.chars) })
  sizes = only_fit(shown, to_hiragana(sounds)) else return [whole]

  var parts = List<Part>(), start = 0
  for at, run in runs {
    share = text_of(sounds[start..start + sizes[at]])
    parts.push(Part { written: text_of(run.chars), reading: share, shows_sounds: not run.is_kanji })
    start += sizes[at]
  }

  parts
}
