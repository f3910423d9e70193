// A stretch of the notice that's being given readings: where its words are, and how each one is
// read. It holds none of the text, so the notice doesn't change until the stretch is accepted.
import extra/tui { Keystroke }
import ./comparison { Key, compared, key_of }
import ./dictionary { Dictionary, Entry }
import ./dictionary_file
import ./kana { Kana, text_of }
import ./lexicon { Lexicon, compared_in, key_in }
import ./notice { Notice, Piece, plain_text, text_in }
import ./romaji { Typing }
import ./stretch_division { StretchSpan, divide_stretch, is_best_division }

// `start` and `end` count the notice's pieces, here and in a Stretch. `spelled` has the readings
// that she has set for the word herself.
pub data StretchWord { start: Size, end: Size, reading: Kana?, spelled: List<Kana> = [] }

pub fn StretchWord.written(self, pieces: [Piece]) -> Text { text_in(pieces[@start..@end]) }

fn StretchWord.key(self, pieces: [Piece]) -> Key { key_in(pieces[@start..@end]) }

fn word_for(span: StretchSpan) -> StretchWord {
  StretchWord { start: span.start, end: span.end, reading: span.entry?.reading }
}

// `focus` is the word that the keys act on.
pub type Stretch {
  pub readonly start: Size,
  pub readonly end: Size,
  pub readonly words: List<StretchWord>,
  pub readonly focus: Size = 0,
  // The reading that she's typing for the focused word, which is usually empty.
  pub readonly spelling: Typing = Typing {},
  // This has just the entries that the stretch could use.
  lexicon: Frozen<Lexicon>,
}

fn cuts_stretch(piece: Piece) -> Bool { piece.is_line_break() or piece.reading is not none }

fn ends_sentence(piece: Piece) -> Bool { key_of(piece.text) == ['。'] }

// Returns where the first red kanji after the caret is, or else the first in the notice.
fn next_red_kanji(notice: Notice) -> Size? {
  ahead = notice.pieces[notice.caret..].find_where(piece => piece.lacks_reading())
    else return notice.pieces.find_where(piece => piece.lacks_reading())
  notice.caret + ahead
}

// Returns the start and the end of the stretch that has this kanji.
fn bounds_around(pieces: [Piece], kanji: Size) -> (Size, Size) {
  require kanji < pieces.size
  claim result.0 <= result.1 <= pieces.size
  claim every at in result.0..result.1 { not cuts_stretch(pieces[at]) }

  var start = kanji, end = kanji
  while start > 0 and not cuts_stretch(pieces[start - 1]) and not ends_sentence(pieces[start - 1]) {
    start -= 1
  }

  while end < pieces.size and not cuts_stretch(pieces[end]) {
    end += 1
    if ends_sentence(pieces[end - 1]) { break }
  }

  (start, end)
}

pub spec fn Stretch.has_no_converted_word(self, pieces: [Piece]) -> Bool {
  @start <= @end <= pieces.size and every piece in pieces[@start..@end] { piece.reading is none }
}

// Whether it's a stretch of these pieces with no converted word, and its words are the best there
// are.
pub spec fn Stretch.is_proposal(self, pieces: [Piece], dictionary: Dictionary) -> Bool {
  @has_no_converted_word(pieces) and any spans: List<StretchSpan> {
    is_best_division(spans, pieces, @start, @end, dictionary) and @words == spans.map(word_for)
  }
}

// Returns the next stretch with its proposal, or none if no kanji lacks a reading.
pub fn Stretch.open(notice: Notice, dictionary: Dictionary) -> Stretch? {
  claim (result is not none) == notice.pieces.any(piece => piece.lacks_reading())
  claim if result is some(stretch) { stretch.is_proposal(notice.pieces, dictionary) }

  (start, end) = bounds_around(notice.pieces, try next_red_kanji(notice))
  lexicon = Lexicon.new(dictionary, key_in(notice.pieces[start..end]))
  spans = divide_stretch(notice.pieces, start, end, lexicon)
  Stretch { start, end, words: spans.map(word_for), lexicon: Frozen.of(lexicon) }
}

pub fn Stretch.focused(self) -> read StretchWord { @words[@focus] }

// Returns the ways to read the focused word: the dictionary's, her own, and then no reading.
pub fn Stretch.alternatives(self, pieces: [Piece]) -> List<Kana?> {
  var readings = List<Kana?>()
  for reading in @lexicon.readings(@focused().key(pieces)) { readings.push(reading) }
  for reading in @focused().spelled { readings.push_unique(reading) }
  readings.push(none)
  readings
}

pub type Outcome = accepted | canceled | spelling_refused | wants_entry

// Whether the stroke is this key, and is meant for the stretch and not for a spelling.
pub spec fn Stretch.is_closed_by(self, stroke: Keystroke, key: tui.Key) -> Bool {
  stroke.key == key and stroke.mods is :plain | :shift and @spelling.is_empty()
}

// Kana comes as a key from some other input method.
fn spells(char: Char) -> Bool { char is '!'..='~' | 'ぁ'..='ゖ' | 'ァ'..='ヶ' | 'ー' }

pub fn Stretch.press(edit self, stroke: Keystroke, pieces: [Piece]) -> Outcome? {
  claim @start == old @start and @end == old @end
  claim (result is some(:accepted)) == (old self).is_closed_by(stroke, :enter)
  claim (result is some(:canceled)) == (old self).is_closed_by(stroke, :escape)

  if (stroke.key, stroke.mods) is (:char('a'), :ctrl) and @spelling.is_empty() {
    return :wants_entry
  }

  if stroke.mods is not :plain | :shift { return none }

  match (stroke.key, stroke.mods) {
    (:char(char), _) if spells(char) => @spelling.press(char)
    _ if not @spelling.is_empty() => return @press_in_spelling(stroke.key)
    (:enter, _) => return :accepted
    (:escape, _) => return :canceled
    (:left, :shift) => @move_end(-1, pieces)
    (:right, :shift) => @move_end(1, pieces)
    (:left, _) => if @focus > 0 { @focus -= 1 }
    (:right, _) => if @focus + 1 < @words.size { @focus += 1 }
    (:up, _) => @cycle(-1, pieces)
    (:down | :char(' '), _) => @cycle(1, pieces)
    else => {}
  }

  none
}

fn Stretch.press_in_spelling(edit self, key: tui.Key) -> Outcome? {
  match key {
    :backspace => @spelling.backspace()
    :escape => @spelling = Typing {}
    :enter => {
      reading = dictionary_file.parse_reading(@spelling.finished()) catch _ {
        return :spelling_refused
      }

      @words[@focus].spelled.push_unique(reading)
      @words[@focus].reading = reading
      @spelling = Typing {}
    }
    else => {}
  }

  none
}

fn Stretch.cycle(edit self, step: Int, pieces: [Piece]) {
  readings = @alternatives(pieces)
  at = readings.find(@focused().reading) else panic("a word's own reading is always on offer")
  @words[@focus].reading = readings[(at + step).floor_mod(readings.size)]
}

// Moves the end of the focused word if it stays in the stretch and keeps a kanji, and divides the
// rest afresh.
fn Stretch.move_end(edit self, step: Int, pieces: [Piece]) {
  (start, end) = (@focused().start, @focused().end + step)
  if end > @end or not pieces[start..end].any(piece => piece.lacks_reading()) { return }

  moved = word_for(StretchSpan { start, end, entry: @lexicon.cheapest(key_in(pieces[start..end])) })
  @words =
    @words[..@focus] + [moved] + divide_stretch(pieces, end, @end, @lexicon.value).map(word_for)
}

// Gives the focused word the entry's reading, if its written form matches. The dictionary must
// already have the entry.
pub fn Stretch.use_entry(edit self, entry: Entry, pieces: [Piece], dictionary: Dictionary) {
  claim @start == old @start and @end == old @end and @focus == old @focus
  claim @words.size == (old @words).size and every at, word in old @words {
    @words[at]
      == if at == @focus
          and compared(entry.form.written) == compared_in(pieces[word.start..word.end]) {
            StretchWord { ..word, reading: entry.reading }
          } else {
            word
          }
  }

  @lexicon = Frozen.of(Lexicon.new(dictionary, key_in(pieces[@start..@end])))
  if key_of(entry.form.written) == @focused().key(pieces) { @words[@focus].reading = entry.reading }
}

// Returns what the stretch becomes when it's accepted. A word with no reading stays as characters.
pub fn Stretch.accepted(self, pieces: [Piece]) -> List<Piece> {
  require @start <= @end <= pieces.size
  claim plain_text(result) == plain_text(pieces[@start..@end])

  var given = List<Piece>(), at = @start
  for word in @words {
    invariant @start <= at <= pieces.size and plain_text(given) == plain_text(pieces[@start..at])

    reading = word.reading else continue
    given.extend(pieces[at..word.start])
    given.push(Piece { text: word.written(pieces), reading: text_of(reading) })
    prove pieces[@start..word.end]
      == pieces[@start..at] + pieces[at..word.start] + pieces[word.start..word.end]
    at = word.end
  }

  given + pieces[at..@end]
}
