// Draws the editor. Any text that may have a sign such as ※ in it has to be shown by grid.
import extra/term_ui as ui
import extra/tui { Run, Style }
import ./editor { Editor, Window }
import ./entry_form { EntryForm, Field }
import ./footer { Footer }
import ./grid
import ./input { Input }
import ./kana { text_of }
import ./labels { Language, Message }
import ./layout { Layout }
import ./stretch { Stretch }
import ./styles { highlighted, muted, underlined }

// The screen and the form each have a title.
const title_rows = 1

pub fn show(
  edit editor: Editor,
  title: Str,
  language: Language,
  save_error: Text? = none,
  warning: Message? = none,
) {
  // Drawing changes nothing that's saved or exported.
  claim identical(editor, Editor { ..old editor, window: editor.window })

  // The rows are shared out here, since the library marks what overflows with an ellipsis of its
  // own.
  ui.with_size((columns, rows) => {
    form_rows = if editor.form is none { 0 } else { title_rows + Field.all.size }
    room = max(rows - title_rows - form_rows, 0)
    var footer = Footer(editor, language, save_error, warning, columns)
    footer.fit_into(room)

    show_title(editor, title)
    editor.window = show_notice(editor, (columns, room - footer.rows()))
    if editor.form is some(form) { show_form(form, language) }
    footer.show(editor, language)
  })
}

fn show_title(editor: Editor, title: Str) {
  ui.row(padding: (1, 0), style: highlighted, () => {
    grid.label(title)
    ui.label(if editor.active_input() is :letters { "[A]" } else { "[あ]" })
  })
}

fn show_notice(editor: Editor, size: (Size, Size)) -> Window {
  runs = editor.notice.pieces.map(piece => Run {
    text: editor.shown_text(piece),
    style: Style { color: if piece.lacks_reading() { :red } else { :usual } },
  })

  (shown, focus, caret) = if editor.stretch is some(stretch) {
    with_readings(runs, stretch)
  } else {
    (runs, none, editor.notice.caret)
  }

  show_text(
    shown,
    caret,
    editor.input,
    size,
    top: editor.window.top,
    focus: focus,
    shows_caret: editor.form is none,
  )
}

fn show_form(form: EntryForm, language: Language) {
  ui.row(padding: (1, 0), style: highlighted, () => grid.label(language.say(:form_title)))
  for field in Field.all {
    ui.row(padding: (1, 0), () => {
      has_caret = field == form.field
      ui.label(language.say(:field(field)), style: Style { bold: has_caret }, width: :fixed(9))
      if not has_caret { return grid.label(form.value(field)) }

      ui.with_size(height: :fixed(1), (columns, rows) => {
        _ = show_text([Run { text: form.value(field) }], 1, form.input, (columns, rows))
      })
    })
  }
}

// Returns the phrase as it's drawn, and how many of those runs come before the caret.
fn phrase_runs(input: Input) -> (List<Run>, Size) {
  if input is :typing(typing) and not typing.is_empty() {
    return ([Run { text: typing.shown(), style: underlined }], 1)
  }

  :converting(phrase) = input else return ([], 0)
  var runs = List<Run>()
  for at, word in phrase.words {
    if at > 0 { runs.push(Run { text: "|", style: muted }) }
    runs.push(Run {
      text: word.written,
      style: if at == phrase.focus { highlighted } else { underlined },
    })
  }

  (runs, 2 * phrase.focus + 1)
}

// Marks the stretch's words among the notice's runs, and puts their readings after them. Also
// returns how many runs come before the focused word, and before the caret.
fn with_readings(runs: [Run], stretch: Stretch) -> (List<Run>, Size?, Size) {
  var shown = List<Run>(), done = 0, focus = 0, caret = 0
  for at, word in stretch.words {
    shown.extend(runs[done..word.start])
    first = shown.size
    style = if at == stretch.focus { highlighted } else { underlined }
    for run in runs[word.start..word.end] {
      color: tui.Color = if word.reading is none { run.style.color } else { :usual }
      shown.push(Run { text: run.text, style: Style { ..style, color } })
    }

    is_spelling = at == stretch.focus and not stretch.spelling.is_empty()
    if is_spelling {
      shown.push(Run { text: "（{stretch.spelling.shown()}", style: underlined })
    } else if word.reading is some(reading) {
      shown.push(Run { text: "（{text_of(reading)}）", style })
    }

    if at == stretch.focus { (focus, caret) = (first, shown.size) }
    if is_spelling { shown.push(Run { text: "）", style: underlined }) }
    done = word.end
  }

  (shown + runs[done..], focus, caret)
}

// Shows the text with the phrase at its caret, scrolled from `top` to show the caret, and the runs
// from `focus` up to it.
fn show_text(
  take runs: List<Run>,
  caret: Size,
  input: Input,
  size: (Size, Size),
  top: Size = 0,
  focus: Size? = none,
  shows_caret: Bool = true,
) -> Window {
  (phrase, before_caret) = phrase_runs(input)
  for at, run in take phrase { runs.insert(caret + at, run) }
  (columns, rows) = (grid.usable_columns(size.0), size.1)
  placed = Layout.new(runs.map(run => run.text), columns)
  at_caret = caret + before_caret
  spot = placed.spot_of(at_caret)
  first_row = placed.first_row_in_view(top, focus else at_caret, at_caret, rows)

  for row in first_row..first_row + rows {
    has_caret = shows_caret and row == spot.row
    grid.row(placed.row(row), runs, if has_caret { spot.column } else { none })
  }

  Window { columns, rows, top: first_row }
}
