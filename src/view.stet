// Draws the editor: its title, the notice, any form and the footer. Any text that may have a sign
// such as ※ in it has to be shown by grid.
import extra/term_ui as ui
import extra/tui { Style }
import ./editor { Editor, Window }
import ./entry_form { EntryForm, Field }
import ./footer { Footer }
import ./grid
import ./labels { Language, Message }
import ./marked_text { MarkedText }
import ./styles { highlighted }

// The screen and the form each have a title.
const title_rows = 1

pub fn show(
  edit editor: Editor,
  title: Str,
  language: Language,
  save_error: Text? = none,
  warning: Message? = none,
) {
  // Drawing changes nothing that's saved or exported.
  claim identical(editor, (old editor).with_window(editor.window))

  // The rows are shared out here, since the library marks what overflows with an ellipsis of its
  // own.
  ui.with_size((columns, rows) => {
    form_rows = if editor.form is none { 0 } else { title_rows + Field.all.size }
    room = max(rows - title_rows - form_rows, 0)
    var footer = Footer(editor, language, save_error, warning, columns)
    footer.fit_into(room)

    show_title(editor, title)
    editor.window = show_notice(editor, columns, room - footer.rows())
    if editor.form is some(form) { show_form(form, language) }
    footer.show(editor, language)
  })
}

fn show_title(editor: Editor, title: Str) {
  ui.row(padding: (1, 0), style: highlighted, () => {
    grid.label(title)
    ui.label(if editor.active_input() is :letters { "[A]" } else { "[あ]" })
  })
}

// Returns the window that it was shown in.
fn show_notice(editor: Editor, columns: Size, rows: Size) -> Window {
  window = Window { ..editor.window, columns: grid.usable_columns(columns), rows }
  MarkedText.of_notice(editor).show(window, shows_caret: editor.form is none)
}

fn show_form(form: EntryForm, language: Language) {
  ui.row(padding: (1, 0), style: highlighted, () => grid.label(language.say(:form_title)))
  for field in Field.all {
    ui.row(padding: (1, 0), () => {
      has_caret = field == form.field
      ui.label(language.say(:field(field)), style: Style { bold: has_caret }, width: :fixed(9))
      if not has_caret { return grid.label(form.value(field)) }

      ui.with_size(height: :fixed(1), (columns, rows) => {
        window = Window { columns: grid.usable_columns(columns), rows }
        _ = MarkedText.of_field(form.value(field), form.input).show(window)
      })
    })
  }
}
