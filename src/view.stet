// Draws the editor.
import extra/term_ui as ui
import extra/tui { Frame, Run, Style }
import ./conversion { Conversion }
import ./dictionary { Dictionary }
import ./editor { Editor, Window }
import ./entry_form { EntryForm, Field }
import ./input { Input }
import ./kana { text_of }
import ./labels { Label, Language }
import ./layout { Glyph, Layout }

const highlighted = Style { reverse: true }
const underlined = Style { underline: true }
const muted = Style { dim: true }

pub fn show(edit editor: Editor, title: Str, language: Language, save_error: Text? = none) {
  ui.row(padding: (1, 0), style: highlighted, () => {
    ui.label(title, width: :fill)
    ui.label(if editor.active_input() is :letters { "[A]" } else { "[あ]" })
  })

  ui.canvas((edit frame) => {
    runs = editor.notice.pieces.map(piece => Run {
      text: editor.shown_text(piece),
      style: Style { color: if piece.lacks_reading() { :red } else { :usual } },
    })

    editor.window =
      draw_text(edit frame, runs, editor.notice.caret, editor.input, editor.window.top)
    if editor.form is not none { frame.cursor = none }
  })

  if editor.form is some(form) { show_form(form, language) }

  if save_error is some(reason) {
    ui.text("{language.say(:not_saved)}: {reason}", style: Style { color: :red, bold: true })
  }

  show_status(editor, language)
  ui.text(language.say(help_for(editor)), style: muted)
}

fn show_form(form: EntryForm, language: Language) {
  ui.row(
    padding: (1, 0),
    style: highlighted,
    () => ui.label(language.say(:form_title), width: :fill),
  )
  for field in Field.all {
    ui.row(padding: (1, 0), () => {
      has_caret = field == form.field
      ui.label(language.say(:field(field)), style: Style { bold: has_caret }, width: :fixed(9))
      if not has_caret { return ui.label(form.value(field)) }

      ui.canvas(height: :fixed(1), (edit frame) => {
        _ = draw_text(edit frame, [Run { text: form.value(field) }], 1, form.input, 0)
      })
    })
  }
}

// Returns the phrase as it's drawn, and how many of those runs come before the caret.
fn phrase_runs(input: Input) -> (List<Run>, Size) {
  if input is :typing(typing) and not typing.is_empty() {
    return ([Run { text: typing.shown(), style: underlined }], 1)
  }

  :converting(phrase) = input else return ([], 0)
  var runs = List<Run>()
  for at, word in phrase.words {
    if at > 0 { runs.push(Run { text: "|", style: muted }) }
    runs.push(Run {
      text: word.written,
      style: if at == phrase.focus { highlighted } else { underlined },
    })
  }

  (runs, 2 * phrase.focus + 1)
}

// Draws the text with the phrase at its caret, scrolled from `top` just enough to show the caret.
fn draw_text(
  edit frame: Frame,
  take runs: List<Run>,
  caret: Size,
  input: Input,
  top: Size,
) -> Window {
  (phrase, before_caret) = phrase_runs(input)
  for at, run in take phrase { runs.insert(caret + at, run) }
  columns = max(frame.columns - 1, 0)
  placed = Layout.new(runs.map(run => run.text), columns)
  spot = placed.spot_of(caret + before_caret)
  first_row = max(min(top, spot.row), spot.row - frame.rows + 1)

  for glyph in placed.glyphs {
    row = glyph.spot.row - first_row
    if 0 <= row < frame.rows { draw_glyph(edit frame, glyph, row, runs[glyph.piece].style) }
  }

  frame.cursor = (spot.column, spot.row - first_row)
  Window { columns, rows: frame.rows, top: first_row }
}

fn draw_glyph(edit frame: Frame, glyph: Glyph, row: Size, style: Style) {
  if not layout.has_uncertain_width(glyph.text) {
    return frame.put(glyph.spot.column, row, glyph.text, style)
  }

  // After a frame of its own, the terminal is told where the next character goes.
  var box = Frame.new((glyph.width, 1))
  box.put(0, 0, "{glyph.text} ", style)
  frame.put_frame(glyph.spot.column, row, box)
}

fn show_status(editor: Editor, language: Language) {
  if editor.message is some(message) {
    ui.text(language.tell(message), style: Style { bold: true })
  } else if editor.active_input() is :converting(phrase) {
    ui.with_size(height: :fixed(1), (columns, _) => {
      ui.styled_text(alternative_runs(phrase, editor.dictionary.value, columns), wraps: false)
    })
  } else if editor.notice.before_caret() is some(piece) and piece.reading is some(reading) {
    ui.label("{piece.text}（{reading}）", style: Style { color: :cyan })
  } else {
    ui.label("")
  }
}

// Returns the focused word's reading, and the page of its alternatives that has the chosen one.
fn alternative_runs(phrase: Conversion, dictionary: Dictionary, columns: Size) -> List<Run> {
  forms = phrase.alternatives(dictionary)
  chosen = forms.find(phrase.focused().written) else panic("a word's own form is always on offer")
  heading = Run {
    text: "{text_of(phrase.focused().reading)} {chosen + 1}/{forms.size} ",
    style: Style { color: :cyan },
  }

  var page: List<Run> = [heading]
  for at, form in forms {
    run = Run { text: " {form} ", style: Style { reverse: at == chosen } }
    if tui.row_width(page) + tui.display_width(run.text) > columns {
      if at > chosen { break }
      page.truncate(1)
    }

    page.push(run)
  }

  page
}

fn help_for(editor: Editor) -> Label {
  input = editor.active_input()
  if input is :converting(_) { return :converting_help }
  if input.has_phrase() { return :typing_help }
  if editor.form is none { :idle_help } else { :form_help }
}
