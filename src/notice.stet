// The text of a notice, in which each converted word carries its reading.
import json { Json }
import unicode
import ./char_kinds { is_control, is_hard_to_read, is_kanji, is_selector }
import ./placement { easy_form, easy_in, parts_of }

type SomeText = Text where it.size > 0

// A converted word, or else one character, which has no reading. The caret stops only between
// pieces, so no edit can part a word from its reading.
pub data Piece { text: SomeText, reading: SomeText? = none }

pub Piece is Json

pub fn Piece.is_line_break(self) -> Bool { @text == "\n" }

// Whether the easy version gives a reading for a word that's written this way.
fn needs_reading(written: Str) -> Bool { written.char_list().any(is_hard_to_read) }

pub fn Piece.lacks_reading(self) -> Bool { @reading is none and @text.char_list().any(is_kanji) }

pub fn Piece.easy(self) -> Text {
  claim if @reading is some(reading) and needs_reading(@text) {
    result == easy_in(parts_of(@text, reading))
  } else {
    result == @text
  }

  // A word with kanji, or with a letter of any other script but kana, always gets all of the
  // reading that it doesn't show itself.
  claim if @reading is some(reading) and any char in @text.chars {
    unicode.script(char) is :han
      or (unicode.is_letter(char) and unicode.script(char) is not :hiragana | :katakana | :common)
  } {
    result == easy_in(parts_of(@text, reading))
  }

  // A word with no kana has its whole reading after it.
  claim if @reading is some(reading) and needs_reading(@text) and every char in @text.chars {
    unicode.script(char) is not :hiragana | :katakana and char is not 'ー' | 'ｰ'
  } {
    result == "{@text}（{reading}）"
  }

  reading = @reading else return @text
  if not needs_reading(@text) { return @text }
  easy_form(parts_of(@text, reading))
}

// A converted word, and the reading that's kept with it.
pub spec data Kept { written: [u8], reading: [Char] }

// The converted words among the pieces, in order.
pub spec fn words_in(pieces: [Piece]) -> [Kept] {
  pieces.flat_map(piece => if piece.reading is some(reading) and reading != piece.text {
    [Kept { written: piece.text, reading: reading.char_list() }]
  } else {
    []
  })
}

// What the pieces say when they're read aloud.
pub spec fn sounds_of(pieces: [Piece]) -> [Char] {
  pieces.flat_map(piece => (piece.reading else piece.text).char_list())
}

fn character(grapheme: Str) -> Piece? {
  claim if result is some(piece) { piece.reading is none }
  claim if not grapheme.char_list().any(is_control) {
    result is some(piece) and piece.text == grapheme
  }

  match grapheme.char_list()[0] {
    '\n'..='\r' | '\u{85}' | '\u{2028}' | '\u{2029}' => Piece { text: "\n" }
    '\t' => Piece { text: " " }
    '\0'..='\x1f' | '\x7f'..='\u{9f}' => none
    else => Piece { text: grapheme }
  }
}

// Splits text that has no readings into the characters that a person sees. Any kind of line break
// becomes a line feed and a tab becomes a space. Other control characters are dropped.
pub fn characters(text: Str) -> List<Piece> {
  claim every piece in result { piece.reading is none }
  claim words_in(result) == []
  claim if not text.char_list().any(is_control) { sounds_of(result) == text.char_list() }

  var pieces = List<Piece>(), rest = text
  while not rest.is_empty() {
    invariant if not text.char_list().any(is_control) {
      sounds_of(pieces) + rest.char_list() == text.char_list()
        and not rest.char_list().any(is_control)
    }

    grapheme = unicode.first_graphemes(rest, 1)
    proof utf8_chars_cut(rest, grapheme.size)
    rest = rest[grapheme.size..]
    pieces.push(character(grapheme) else continue)
  }

  pieces
}

// `caret` is the number of pieces before the caret.
pub type Notice { pub readonly pieces: List<Piece>, pub readonly caret: Size }
  claim @caret <= @pieces.size

pub fn Notice.new(take pieces: List<Piece>) -> Notice { Notice { caret: pieces.size, pieces } }

pub fn Notice.before_caret(self) -> read Piece? { @pieces.get(@caret - 1) }

pub fn Notice.line_start(self) -> Size {
  previous_break = @pieces[..@caret].find_last_where(piece => piece.is_line_break()) else return 0
  previous_break + 1
}

pub fn Notice.line_end(self) -> Size {
  ahead = @pieces[@caret..].find_where(piece => piece.is_line_break()) else return @pieces.size
  @caret + ahead
}

pub fn Notice.move_to(edit self, caret: Size) {
  require caret <= @pieces.size
  claim @pieces == old @pieces

  @caret = caret
}

pub fn Notice.insert(edit self, added: [Piece]) {
  claim @pieces == (old @pieces)[..old @caret] + added + (old @pieces)[old @caret..]
  claim @caret == old @caret + added.size

  after = @pieces.split_off(@caret)
  @pieces.extend(added)
  @caret = @pieces.size
  @pieces.append(after)
}

// Replaces characters that have no readings, and leaves the caret after what takes their place.
pub fn Notice.replace(edit self, start: Size, end: Size, added: [Piece]) {
  require start <= end <= @pieces.size
  proved require every piece in @pieces[start..end] { piece.reading is none }
  claim @pieces == (old @pieces)[..start] + added + (old @pieces)[end..]
  claim @caret == start + added.size

  @pieces.remove_range(start, end)
  @caret = start
  @insert(added)
}

// Joins the selector to the character before the caret, if a paste would. It never joins a line
// break or a converted word.
pub fn Notice.insert_selector(edit self, selector: Char) {
  require is_selector(selector)
  claim words_in(@pieces[..@caret]) == words_in((old @pieces)[..old @caret])
  claim @pieces[@caret..] == (old @pieces)[old @caret..]

  if @before_caret() is some(piece) and piece.reading is none {
    joined = "{piece.text}{selector}"
    if unicode.grapheme_count(joined) == 1 {
      @pieces[@caret - 1].text = joined
      return
    }
  }

  @insert([Piece { text: "{selector}" }])
}

pub fn Notice.backspace(edit self) {
  claim @pieces == (old @pieces)[..max(old @caret - 1, 0)] + (old @pieces)[old @caret..]
  claim @caret == max(old @caret - 1, 0)

  if @caret == 0 { return }
  @caret -= 1
  _ = @pieces.remove(@caret)
}

pub fn Notice.delete(edit self) {
  claim @pieces
    == (old @pieces)[..old @caret] + (old @pieces)[min(old @caret + 1, old @pieces.size)..]

  if @caret < @pieces.size { _ = @pieces.remove(@caret) }
}

pub spec fn plain_text(pieces: [Piece]) -> [u8] { pieces.flat_map(piece => piece.text.bytes) }

pub spec fn easy_text(pieces: [Piece]) -> [u8] { pieces.flat_map(piece => piece.easy().bytes) }

pub fn text_in(pieces: [Piece]) -> Text {
  claim result == plain_text(pieces)

  pieces.map(piece => piece.text[..]).join("")
}

pub fn Notice.plain(self) -> Text {
  claim result == plain_text(@pieces)

  text_in(@pieces)
}

pub fn Notice.easy(self) -> Text {
  claim result == easy_text(@pieces)

  @pieces.map(piece => piece.easy()).join("")
}
