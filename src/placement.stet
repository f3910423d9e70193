// Shares a word's reading out among its kanji and its kana, so that the easy version can put each
// reading straight after its kanji.
import unicode
import ./char_kinds { goes_as_kanji, is_kana, is_kanji, is_mark, is_selector }
import ./comparison { compared, key_of }
import ./kana { Kana, text_of, to_hiragana }

// Some of a word, and its share of the reading. Kana shows its own sounds, and kanji don't.
// Letters and digits do if their share only repeats them.
pub data Part { written: Text, reading: Text, shows_sounds: Bool }

pub spec fn written_in(parts: [Part]) -> [Char] { parts.flat_map(part => part.written.char_list()) }

pub spec fn reading_in(parts: [Part]) -> [Char] { parts.flat_map(part => part.reading.char_list()) }

// Whether it has no kanji, and its share is just what's written, apart from the width of digits.
spec fn repeats_itself(part: Part) -> Bool {
  compared(part.written) == compared(part.reading)
    and every char in part.written.char_list() { not is_kanji(char) }
}

// Whether it has a reading to give, or else has no kanji and spells out its own share.
spec fn is_sound(part: Part) -> Bool {
  if part.shows_sounds {
    repeats_itself(part)
      or ((every char in part.written.char_list() { not goes_as_kanji(char) })
        and sounds_in(part.written.char_list()) == to_hiragana(part.reading.char_list()))
  } else {
    part.reading.size > 0
  }
}

pub spec fn easy_in(parts: [Part]) -> [u8] {
  parts.flat_map(part => {
    part.written.bytes + if part.shows_sounds { [] } else { "（".bytes + part.reading + "）" }
  })
}

pub fn easy_form(parts: [Part]) -> Text {
  claim result == easy_in(parts)

  var text = ""
  for part in parts {
    text.add(part.written)
    if not part.shows_sounds { text.add("（{part.reading}）") }
  }

  text
}

// Neighboring characters that all go as kanji do, or that all go as kana does.
data Chunk { chars: List<Char>, goes_as_kanji: Bool }

fn chunks_in(written: [Char]) -> List<Chunk> {
  claim result.flat_map(chunk => chunk.chars) == written
  claim every chunk in result {
    chunk.goes_as_kanji or every char in chunk.chars { not goes_as_kanji(char) }
  }

  var chunks = List<Chunk>()
  for at, char in written {
    invariant chunks.flat_map(chunk => chunk.chars) == written[..at]

    as_kanji = goes_as_kanji(char) or (chunks.last()?.goes_as_kanji == true and is_mark(char))
    if edit chunks.last() is some(chunk) and chunk.goes_as_kanji == as_kanji {
      chunk.chars.push(char)
    } else {
      chunks.push(Chunk { chars: [char], goes_as_kanji: as_kanji })
    }
  }

  chunks
}

// Returns kana at full width, with its voicing marks joined to it and without variation selectors.
fn normalized(chars: [Char]) -> Kana {
  var text = ""
  for char in chars {
    if char is 'ｦ'..='ﾟ' {
      text.add(unicode.nfkc("{char}"))
    } else if not is_selector(char) {
      text.push_char(char)
    }
  }

  unicode.nfc(text).char_list()
}

// Returns kana as a reading would spell it. Punctuation and signs stand for themselves.
fn sounds_in(chars: [Char]) -> Kana { to_hiragana(normalized(chars)) }

// Whether it has a ケ with no other katakana or ー next to it. That may be read が, か or こ, as in
// 池ケ谷, and the dictionary can't say which.
fn has_lone_ke(written: Str) -> Bool {
  if not written.chars.any(char => char is 'ケ' | 'ｹ') { return false }

  normalized(written.char_list())
    .split_where(char => unicode.script(char) is not :katakana and char != 'ー')
    .any(katakana => katakana is ['ケ'])
}

// Whether the sizes use up the sounds, with at least one for each chunk of kanji, and just its own
// for each chunk of kana.
spec fn fits(sizes: [Size], shown: [Kana?], sounds: [Char]) -> Bool {
  sizes.size == shown.size and sizes.sum() == sounds.size and every at, chunk in shown {
    if chunk is some(kana) {
      sizes[at] == kana.size and sounds[sizes[..at].sum()..].starts_with(kana)
    } else {
      sizes[at] > 0
    }
  }
}

// Returns how many of the sounds each chunk takes, if each chunk of kanji takes as few as it can,
// but at least one. `shown` has the sounds that each chunk shows, which is none for kanji.
fn earliest_fit(shown: [Kana?], sounds: [Char]) -> List<Size>? {
  claim if result is some(sizes) { fits(sizes, shown, sounds) }

  var sizes = List<Size>(), start = 0
  for at, chunk in shown {
    invariant start <= sounds.size and fits(sizes, shown[..at], sounds[..start])

    rest = sounds[start..]
    if chunk is some(kana) and not rest.starts_with(kana) { return none }

    size = if chunk is some(kana) { kana.size } else { try kanji_size(shown[at + 1..], rest) }
    sizes.push(size)
    start += size
  }

  if start == sounds.size { sizes } else { none }
}

// Returns the fewest sounds that a chunk of kanji can take, if these chunks come after it.
fn kanji_size(later: [Kana?], sounds: [Char]) -> Size? {
  claim if result is some(size) { 1 <= size <= sounds.size }

  next: [Char] = if later.first() is some(some(kana)) { kana } else { [] }
  for size in 1..=sounds.size - next.size {
    ends_early = later.size <= 1 and size + next.size < sounds.size
    if not ends_early and sounds[size..].starts_with(next) { return size }
  }

  none
}

// Returns none unless there's just one fit. Any other would lie between the earliest one and the
// latest, which is the earliest from the word's other end.
fn only_fit(shown: [Kana?], sounds: [Char]) -> List<Size>? {
  earliest = try earliest_fit(shown, sounds)
  backward = shown.reversed().map(chunk => chunk.map(kana => kana.reversed()))
  latest = (try earliest_fit(backward, sounds.reversed())).reversed()
  if earliest == latest { earliest } else { none }
}

// Whether it's letters and digits, which the reading only repeats.
fn is_own_reading(written: Str, reading: Str) -> Bool {
  not written.char_list().any(is_kanji) and key_of(written) == key_of(reading)
}

// Returns the word's chunks of kanji and of kana. It's left whole if it has no kana, or if its kana
// doesn't settle which sounds belong to which kanji, or if it has a lone ケ.
pub fn parts_of(written: Str, reading: Str) -> List<Part> {
  require reading.size > 0

  // Nothing of the word or of its reading is lost, added or moved.
  claim written_in(result) == written.char_list()
  claim reading_in(result) == reading.char_list()
  claim every part in result { is_sound(part) }

  // Unless the word is left whole, no parentheses only repeat what's before them.
  claim result.size == 1 or every part in result { part.shows_sounds or not repeats_itself(part) }

  claim if not written.chars.any(is_kana) {
    easy_in(result) == written.bytes + "（" + reading + "）"
  }

  whole = Part { written, reading, shows_sounds: false }
  if not written.chars.any(is_kana) or has_lone_ke(written) { return [whole] }

  chunks = chunks_in(written.char_list())
  sounds = reading.char_list()
  shown: List<Kana?> =
    chunks.map(chunk => if chunk.goes_as_kanji { none } else { sounds_in(chunk.chars) })
  sizes = only_fit(shown, to_hiragana(sounds)) else return [whole]

  var parts = List<Part>(), start = 0
  for at, chunk in chunks {
    invariant start == sizes[..at].sum() and start <= sounds.size
    invariant written_in(parts) == chunks[..at].flat_map(done => done.chars)
    invariant reading_in(parts) == sounds[..start]
    invariant every part in parts { is_sound(part) }
    invariant every part in parts { part.shows_sounds or not repeats_itself(part) }

    (text, share) = (text_of(chunk.chars), text_of(sounds[start..start + sizes[at]]))
    shows_sounds = not chunk.goes_as_kanji or is_own_reading(text, share)
    parts.push(Part { written: text, reading: share, shows_sounds })
    start += sizes[at]
  }

  parts
}
