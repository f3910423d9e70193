// A phrase that's being converted: where its words divide, and how each one is written.
import ./char_kinds { is_control }
import ./dictionary { Dictionary, Entry }
import ./kana { Kana, text_of }
import ./notice { Piece, sounds_of, words_in }
import ./phrase_division { PhraseSpan, divide_phrase }
import ./romaji { Typing }

// `has_moved_end` is true if she put the word's end where it is, with Shift and an arrow.
pub data PhraseWord { reading: Kana, written: Text, has_moved_end: Bool = false }

pub spec fn readings(words: [PhraseWord]) -> [Char] { words.flat_map(word => word.reading) }

// The words that are written in some other way than they were typed, as the notice keeps them.
pub spec fn converted(words: [PhraseWord]) -> [notice.Kept] {
  words.flat_map(word => if word.written.char_list() == word.reading {
    []
  } else {
    [notice.Kept { written: word.written, reading: word.reading }]
  })
}

// Returns what the word becomes in the notice. One that's left as it was typed is just characters.
pub fn PhraseWord.pieces(self) -> List<Piece> {
  claim if @written != text_of(@reading) {
    result is [piece] and piece.text == @written and piece.reading == text_of(@reading)
  }

  claim words_in(result) == converted([self])
  claim if not @reading.any(is_control) { sounds_of(result) == @reading }

  reading = text_of(@reading)
  if @written == reading { notice.characters(reading) } else { [Piece { text: @written, reading }] }
}

fn word_for(span: PhraseSpan) -> PhraseWord {
  claim result.reading == span.reading
  claim if span.form is some(form) {
    result.written == form.written
  } else {
    result.written.char_list() == span.reading
  }

  written = if span.form is some(form) { form.written } else { text_of(span.reading) }
  PhraseWord { reading: span.reading, written }
}

proof fn same_readings(words: [PhraseWord], spans: [PhraseSpan]) {
  require words.size == spans.size, every at, word in words { word.reading == spans[at].reading }
  claim readings(words) == spans.flat_map(span => span.reading)

  if spans.size > 0 {
    same_readings(words[..words.size - 1], spans[..spans.size - 1])
  }
}

fn propose(phrase: [Char], dictionary: Dictionary) -> List<PhraseWord> {
  claim result == divide_phrase(phrase, dictionary).map(word_for)
  claim readings(result) == phrase and every word in result { word.reading.size > 0 }

  spans = divide_phrase(phrase, dictionary)
  words = spans.map(word_for)
  proof same_readings(words, spans)
  words
}

// `typed` is what canceling goes back to, and `focus` is the word that the keys act on.
pub type Conversion {
  pub readonly typed: Typing,
  pub readonly words: List<PhraseWord>,
  pub readonly focus: Size,
  // The word that was reopened, whose form stays on offer even if the dictionary no longer has it.
  original: PhraseWord? = none,
}
  // However the boundaries are moved, no kana is lost, added or reordered.
  claim readings(@words) == @typed.finished()
  claim @focus < @words.size and every word in @words { word.reading.size > 0 }

pub fn Conversion.new(take typed: Typing, dictionary: Dictionary) -> Conversion {
  require not typed.is_empty()
  claim result.typed == typed
  claim result.words == divide_phrase(typed.finished(), dictionary).map(word_for)

  words = propose(typed.finished(), dictionary)
  Conversion { typed, words, focus: 0 }
}

// Returns a conversion of a word that's already in the notice, or none if the piece has no reading.
pub fn Conversion.reopen(piece: Piece) -> Conversion? {
  claim if piece.reading is some(reading) {
    result is some(phrase)
      and phrase.words is [word]
      and word.written == piece.text
      and word.reading == reading.char_list()
      and phrase.typed.kana == reading.char_list()
      and phrase.typed.pending == []
  } else {
    result is none
  }

  claim if result is some(phrase) { converted(phrase.words) == words_in([piece]) }

  word = PhraseWord { reading: (try piece.reading).char_list(), written: piece.text }
  proof utf8_back(piece.text, piece.reading else piece.text)
  Conversion { typed: Typing { kana: word.reading }, words: [word], focus: 0, original: word }
}

pub fn Conversion.focused(self) -> read PhraseWord { @words[@focus] }

// Returns the kana from the start of the focused word to the end of the phrase.
fn Conversion.kana_from_focus(self) -> Kana { @words[@focus..].flat_map(word => word.reading) }

// Returns the reading to offer for a new entry. A name that isn't in the dictionary has probably
// been divided wrongly, so the focused word's end counts only if she put it there.
pub fn Conversion.offered_reading(self) -> Kana {
  if @focused().has_moved_end { @focused().reading } else { @kana_from_focus() }
}

// Returns the ways to write the focused word: the dictionary's, and then hiragana and katakana.
pub fn Conversion.alternatives(self, dictionary: Dictionary) -> List<Text> {
  reading = @focused().reading
  var forms = dictionary.written_forms(reading)
  if @original is some(word) and word.reading == reading { forms.push_unique(word.written) }
  forms.push_unique(text_of(reading))
  forms.push_unique(text_of(kana.to_katakana(reading)))
  forms
}

pub type Change =
  | focus_previous
  | focus_next
  | shorten
  | lengthen
  | previous_form
  | next_form
  | choose(Text)

pub fn Conversion.apply(edit self, change: Change, dictionary: Dictionary) {
  claim @typed == old @typed

  // What she has settled to the left of the focus stays as it is.
  claim @words[..old @focus] == (old @words)[..old @focus]

  match change {
    :focus_previous => if @focus > 0 { @focus -= 1 }
    :focus_next => if @focus + 1 < @words.size { @focus += 1 }
    :shorten => @move_end(-1, dictionary)
    :lengthen => @move_end(1, dictionary)
    :previous_form => @write_as(@neighboring_form(-1, dictionary))
    :next_form => @write_as(@neighboring_form(1, dictionary))
    :choose(form) => if @alternatives(dictionary).has(form) { @write_as(form) }
  }
}

// If the kana from the focus on begins with the entry's reading, makes that much the focused word,
// in the entry's form. The dictionary must already have the entry.
pub fn Conversion.use_entry(edit self, entry: Entry, dictionary: Dictionary) {
  if entry.reading.is_empty() or not @kana_from_focus().starts_with(entry.reading) { return }

  if entry.reading != @focused().reading { @resize(entry.reading.size, dictionary) }
  @write_as(entry.form.written)
}

fn Conversion.write_as(edit self, written: Str) { @words[@focus].written = written }

fn Conversion.neighboring_form(self, step: Int, dictionary: Dictionary) -> Text {
  forms = @alternatives(dictionary)
  at = forms.find(@focused().written) else panic("a word's own form is always on offer")
  forms[(at + step).floor_mod(forms.size)]
}

// Moves the end of the focused word, if the phrase allows it.
fn Conversion.move_end(edit self, step: Int, dictionary: Dictionary) {
  size = @focused().reading.size + step
  if not 1 <= size <= @kana_from_focus().size { return }

  @resize(size, dictionary)
  @words[@focus].has_moved_end = true
}

// Gives the focused word this many kana, and divides the rest afresh.
fn Conversion.resize(edit self, size: Int, dictionary: Dictionary) {
  require 1 <= size <= @kana_from_focus().size

  rest = @kana_from_focus()
  reading = copy rest[..size]
  resized = word_for(PhraseSpan { form: dictionary.cheapest(reading), reading })
  @words = @words[..@focus] + [resized] + propose(rest[size..], dictionary)
}

pub fn Conversion.pieces(self) -> List<Piece> {
  claim words_in(result) == converted(@words)

  // Read aloud, they say just what she typed.
  claim if not @typed.finished().any(is_control) { sounds_of(result) == @typed.finished() }

  var pieces = List<Piece>()
  for at, word in @words {
    invariant if not readings(@words[..at]).any(is_control) {
      sounds_of(pieces) == readings(@words[..at])
    }

    pieces.append(word.pieces())
  }

  pieces
}
