// The notice or a field as it's drawn, with the phrase or the stretch marked in its place.
import extra/tui { Run, Style }
import ./editor { Editor, Window }
import ./grid
import ./input { Input }
import ./kana { text_of }
import ./layout { Layout }
import ./notice { Piece }
import ./stretch { Stretch, StretchWord }
import ./styles { highlighted, muted, underlined }

// It's built from left to right, and each place is marked when it's reached.
pub type MarkedText {
  runs: List<Run> = [],
  // How many runs come before the caret.
  caret: Size = 0,
  // How many come before a stretch's focused word, which is kept in view along with the caret.
  focus: Size? = none,
}

pub fn MarkedText.of_notice(editor: Editor) -> MarkedText {
  var text = MarkedText {}
  text.runs.reserve(editor.notice.pieces.size)
  if editor.stretch is some(stretch) {
    text.add_around_stretch(stretch, editor)
  } else {
    text.add_pieces(editor.notice.pieces[..editor.notice.caret], editor)
    text.add_phrase(editor.input)
    text.add_pieces(editor.notice.pieces[editor.notice.caret..], editor)
  }

  text
}

pub fn MarkedText.of_field(value: Str, input: Input) -> MarkedText {
  var text = MarkedText {}
  text.add(value, Style {})
  text.add_phrase(input)
  text
}

fn MarkedText.add(edit self, take text: Text, style: Style) { @runs.push(Run { text, style }) }

fn MarkedText.mark_caret(edit self) { @caret = @runs.size }

fn MarkedText.mark_focus(edit self) { @focus = @runs.size }

fn color_of(piece: Piece) -> tui.Color {
  if piece.lacks_reading() { :red } else { :usual }
}

fn MarkedText.add_pieces(edit self, pieces: [Piece], editor: Editor) {
  for piece in pieces {
    @add(editor.shown_text(piece), Style { color: color_of(piece) })
  }
}

// Adds any phrase, and the caret. In a conversion that comes after the focused word.
fn MarkedText.add_phrase(edit self, input: Input) {
  if input is :converting(phrase) {
    for at, word in phrase.words {
      if at > 0 { @add("|", muted) }
      @add(word.written, if at == phrase.focus { highlighted } else { underlined })
      if at == phrase.focus { @mark_caret() }
    }
  } else {
    if input is :typing(typing) and not typing.is_empty() { @add(typing.shown(), underlined) }
    @mark_caret()
  }
}

// Adds the whole notice, with the stretch's words marked.
fn MarkedText.add_around_stretch(edit self, stretch: Stretch, editor: Editor) {
  var done = 0
  for at, word in stretch.words {
    @add_pieces(editor.notice.pieces[done..word.start], editor)
    if at == stretch.focus {
      @add_focused_word(stretch, editor)
    } else {
      @add_written(word, underlined, editor)
      @add_reading(word, underlined)
    }

    done = word.end
  }

  @add_pieces(editor.notice.pieces[done..], editor)
}

// A spelling takes the place of the word's reading, and has the caret inside its parentheses.
fn MarkedText.add_focused_word(edit self, stretch: Stretch, editor: Editor) {
  @mark_focus()
  @add_written(stretch.focused(), highlighted, editor)
  if stretch.spelling.is_empty() {
    @add_reading(stretch.focused(), highlighted)
    @mark_caret()
  } else {
    @add("（{stretch.spelling.shown()}", underlined)
    @mark_caret()
    @add("）", underlined)
  }
}

// A word's kanji stay red until it has a reading.
fn MarkedText.add_written(edit self, word: StretchWord, style: Style, editor: Editor) {
  for piece in editor.notice.pieces[word.start..word.end] {
    color: tui.Color = if word.reading is none { color_of(piece) } else { :usual }
    @add(editor.shown_text(piece), Style { ..style, color })
  }
}

fn MarkedText.add_reading(edit self, word: StretchWord, style: Style) {
  if word.reading is some(reading) { @add("（{text_of(reading)}）", style) }
}

// Shows the text in the window, and returns that as it is once it has scrolled to the caret.
pub fn MarkedText.show(self, window: Window, shows_caret: Bool = true) -> Window {
  placed = Layout.new(@runs.map(run => run.text), window.columns)
  spot = placed.spot_of(@caret)
  top = placed.first_row_in_view(window.top, @focus else @caret, @caret, window.rows)

  for row in top..top + window.rows {
    has_caret = shows_caret and row == spot.row
    grid.row(placed.row(row), @runs, if has_caret { spot.column } else { none })
  }

  Window { ..window, top }
}
