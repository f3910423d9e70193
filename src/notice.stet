// The text of a notice, in which each converted word carries its reading.
import json { Json }
import unicode

type SomeText = Text where it.size > 0

// A converted word, or else one character, which has no reading. The caret stops only between
// pieces, so no edit can part a word from its reading.
pub data Piece { text: SomeText, reading: SomeText? = none }

pub Piece is Json

pub fn Piece.is_line_break(self) -> Bool { @text == "\n" }

// Whether someone who reads only kana can't read it. Rare name kanji often have private code
// points.
fn is_hard(char: Char) -> Bool {
  unicode.script(char) is :han or unicode.category(char) is :private_use
}

// Whether the easy version gives a reading for a word that's written this way.
fn needs_reading(written: Str) -> Bool {
  written.char_list().any(char => is_hard(char) or unicode.script(char) is :latin)
}

pub fn Piece.lacks_reading(self) -> Bool { @reading is none and @text.char_list().any(is_hard) }

pub fn Piece.easy(self) -> Text {
  if @reading is some(reading) and needs_reading(@text) { "{@text}（{reading}）" } else { @text }
}

// Splits text that has no readings into the characters that a person sees. Any kind of line break
// becomes a line feed and a tab becomes a space. Other control characters are dropped.
pub fn characters(text: Str) -> List<Piece> {
  unicode.graphemes(text).filter_map(grapheme => match grapheme.char_list()[0] {
    '\n'..='\r' | '\u{85}' | '\u{2028}' | '\u{2029}' => some(Piece { text: "\n" })
    '\t' => some(Piece { text: " " })
    char if unicode.category(char) is :control => none
    else => some(Piece { text: grapheme })
  })
}

// `caret` is the number of pieces before the caret.
pub type Notice { pub readonly pieces: List<Piece>, pub readonly caret: Size }
  claim @caret <= @pieces.size

pub fn Notice.new(take pieces: List<Piece>) -> Notice { Notice { caret: pieces.size, pieces } }

pub fn Notice.before_caret(self) -> read Piece? { @pieces.get(@caret - 1) }

pub fn Notice.line_start(self) -> Size {
  previous_break = @pieces[..@caret].find_last_where(piece => piece.is_line_break()) else return 0
  previous_break + 1
}

pub fn Notice.line_end(self) -> Size {
  ahead = @pieces[@caret..].find_where(piece => piece.is_line_break()) else return @pieces.size
  @caret + ahead
}

pub fn Notice.move_to(edit self, caret: Size) {
  require caret <= @pieces.size
  claim @pieces == old @pieces

  @caret = caret
}

pub fn Notice.insert(edit self, added: [Piece]) {
  claim @pieces == (old @pieces)[..old @caret] + added + (old @pieces)[old @caret..]

  after = @pieces.split_off(@caret)
  @pieces.extend(added)
  @caret = @pieces.size
  @pieces.append(after)
}

pub fn Notice.backspace(edit self) {
  claim @pieces == (old @pieces)[..max(old @caret - 1, 0)] + (old @pieces)[old @caret..]

  if @caret == 0 { return }
  @caret -= 1
  _ = @pieces.remove(@caret)
}

pub fn Notice.delete(edit self) {
  claim @pieces
    == (old @pieces)[..old @caret] + (old @pieces)[min(old @caret + 1, old @pieces.size)..]

  if @caret < @pieces.size { _ = @pieces.remove(@caret) }
}

pub fn Notice.plain(self) -> Text { @pieces.map(piece => piece.text[..]).join("") }

pub fn Notice.easy(self) -> Text { @pieces.map(piece => piece.easy()).join("") }
