// The bottom of the screen: any standing messages, then a message or the status row, and the help.
import extra/term_ui as ui
import extra/tui { Run, Style }
import ./conversion { Conversion }
import ./dictionary { Dictionary }
import ./editor { Editor }
import ./grid { Paragraph }
import ./kana { text_of }
import ./labels { Label, Language, Message }
import ./layout
import ./notice { Piece }
import ./sign_drawing { has_signs }
import ./stretch { Stretch }
import ./styles { muted }

const alarming = Style { color: :red, bold: true }

type Content = paragraph(Paragraph) | status_row

// `rows` begins as all that the content needs, and is less once the section has been cut.
data Section { content: Content, rows: Size, is_cut_first: Bool = false }

// Text with signs is cut first only because the library did that when it shared out the rows, and
// the screens have been kept as they were. Nothing about drawing a sign depends on it.
fn section_for(text: Str, style: Style, columns: Size) -> Section {
  paragraph = Paragraph(text, style, columns)
  Section { rows: paragraph.rows(), content: :paragraph(paragraph), is_cut_first: has_signs(text) }
}

pub type Footer { sections: List<Section> }

pub fn Footer.new(
  editor: Editor,
  language: Language,
  save_error: Text?,
  warning: Message?,
  columns: Size,
) -> Footer {
  var sections = List<Section>()
  if save_error is some(reason) {
    sections.push(section_for("{language.say(:not_saved)}: {reason}", alarming, columns))
  }

  if warning is some(message) {
    sections.push(section_for(language.tell(message), Style { color: :red }, columns))
  }

  if editor.message is some(message) {
    sections.push(section_for(language.tell(message), Style { bold: true }, columns))
  } else {
    sections.push(Section { content: :status_row, rows: 1 })
  }

  sections.push(section_for(language.say(help_for(editor)), muted, columns))
  Footer { sections }
}

pub fn Footer.rows(self) -> Int { @sections.sum(section => section.rows) }

// If it needs more rows than these, cuts the sections that go first, or all of them if that isn't
// enough. Each keeps one row, from the top down, as far as the rows go.
pub fn Footer.fit_into(edit self, rows: Size) {
  cuts_all = @sections.sum(section => if section.is_cut_first { 1 } else { section.rows }) > rows
  constraints = @sections.map(section => tui.Constraint {
    basis: section.rows,
    min_size: 1,
    shrink: if section.is_cut_first or cuts_all { 1 } else { 0 },
  })

  for at, segment in tui.split(constraints, rows) { @sections[at].rows = segment.size }
}

pub fn Footer.show(self, editor: Editor, language: Language) {
  for section in @sections {
    match section.content {
      :paragraph(paragraph) => paragraph.show(section.rows)
      :status_row => if section.rows > 0 { show_status(editor, language) }
    }
  }
}

fn show_status(editor: Editor, language: Language) {
  if editor.active_input() is :converting(phrase) {
    show_forms(phrase, editor.dictionary.value)
  } else if editor.stretch is some(stretch) {
    show_readings(stretch, editor.notice.pieces, language)
  } else if editor.notice.before_caret() is some(piece) and piece.reading is some(reading) {
    grid.label("{piece.text}（{reading}）", Style { color: :cyan })
  } else {
    ui.label("")
  }
}

fn show_forms(phrase: Conversion, dictionary: Dictionary) {
  forms = phrase.alternatives(dictionary)
  chosen = forms.find(phrase.focused().written) else panic("a word's own form is always on offer")
  show_alternatives(text_of(phrase.focused().reading), forms, chosen)
}

fn show_readings(stretch: Stretch, pieces: [Piece], language: Language) {
  word = stretch.focused()
  readings = stretch.alternatives(pieces)
  chosen = readings.find(word.reading) else panic("a word's own reading is always on offer")
  labels = readings.map(reading => text_of(reading else return language.say(:no_reading)))
  show_alternatives(word.written(pieces), labels, chosen)
}

fn show_alternatives(word: Str, forms: [Text], chosen: Size) {
  ui.with_size(height: :fixed(1), (columns, _) => {
    grid.line(alternative_runs(word, forms, chosen, columns), columns)
  })
}

// Returns the focused word, and the page of its alternatives that has the chosen one.
fn alternative_runs(word: Str, forms: [Text], chosen: Size, columns: Size) -> List<Run> {
  heading = Run { text: "{word} {chosen + 1}/{forms.size} ", style: Style { color: :cyan } }
  var page: List<Run> = [heading]
  for at, form in forms {
    run = Run { text: " {form} ", style: Style { reverse: at == chosen } }
    if page.sum(shown => layout.width_of(shown.text)) + layout.width_of(run.text) > columns {
      if at > chosen { break }
      page.truncate(1)
    }

    page.push(run)
  }

  page
}

fn help_for(editor: Editor) -> Label {
  input = editor.active_input()
  if editor.stretch is not none and editor.form is none {
    return if input.has_phrase() { :spelling_help } else { :stretch_help }
  }

  if input is :converting(_) { return :converting_help }
  if input.has_phrase() { return :typing_help }
  if editor.form is none { :idle_help } else { :form_help }
}
