// Shows text in the columns that layout gives it, whether the terminal draws signs such as ※ wide
// or narrow. sign_drawing says how a sign is sent, and why its blank may spill.
import unicode
import extra/term_ui as ui
import extra/tui { Run, Style }
import ./layout { Glyph, Layout, Spot }
import ./sign_drawing {
  has_signs, has_uncertain_width, sign_columns, spill_columns, with_any_blank,
}

// Returns how many of a row's columns text may fill, if it may end in a sign. The last is kept
// spare, since a spill at the edge of the screen would land on the sign itself and erase it. The
// caret stands there too, after a full row.
pub fn usable_columns(columns: Size) -> Size { max(columns - spill_columns, 0) }

// Shows one row of a layout of the runs, and the caret if it's given a column.
//
// A sign always ends its element: there term_ui tells the terminal which column comes next, and
// what follows is written over any spill. It doesn't do that for a frame that's put inside a
// canvas.
pub fn row(glyphs: [Glyph], runs: [Run], caret: Size? = none) {
  ui.row(height: :fixed(1), () => {
    var first = 0, start = 0, end = 0
    for at, glyph in glyphs {
      end = glyph.end()
      if has_uncertain_width(glyph.text) {
        element(glyphs[first..=at], runs, start, end, caret)
        (first, start) = (at + 1, end)
      }
    }

    // The caret may be after the last character.
    element(glyphs[first..], runs, start, end + 1, caret)
  })
}

// Shows the columns of a row from `start` up to `end`, as one element.
fn element(glyphs: [Glyph], runs: [Run], start: Size, end: Size, caret: Size?) {
  ui.canvas(width: :fixed(end - start), height: :fixed(1), (edit frame) => {
    for glyph in glyphs {
      frame.put(glyph.spot.column - start, 0, with_any_blank(glyph.text), runs[glyph.piece].style)
    }

    if caret is some(column) and start <= column < end { frame.cursor = (column - start, 0) }
  })
}

// Shows the runs on one row, which ends in an ellipsis if they don't fit.
pub fn line(runs: [Run], columns: Size) {
  glyphs = Layout.new(runs.map(run => run.text), columns).glyphs
  if glyphs.all(glyph => fits(glyph, columns)) {
    row(glyphs, runs)
  } else {
    cut_row(glyphs, runs, columns)
  }
}

// Shows as much of the first row as leaves room for an ellipsis, and then that.
fn cut_row(glyphs: [Glyph], runs: [Run], columns: Size) {
  // The ellipsis is a sign too.
  room = usable_columns(columns) - sign_columns
  var kept = glyphs.filter(glyph => glyph.spot.row == 0 and glyph.end() <= room)
  spot = Spot { column: kept.last()?.end() else 0, row: 0 }
  piece = glyphs.get(kept.size)?.piece else runs.size - 1
  kept.push(Glyph { text: "…", width: sign_columns, spot, piece })
  row(kept, runs)
}

// With no caret in the row, anything but a sign may take the spare column.
fn fits(glyph: Glyph, columns: Size) -> Bool {
  room = if has_uncertain_width(glyph.text) { usable_columns(columns) } else { columns }
  glyph.spot.row == 0 and glyph.end() <= room
}

// Takes the place of `ui.label`.
pub fn label(text: Str, style: Style = Style {}) {
  ui.with_size(height: :fixed(1), (columns, _) => line([Run { text, style }], columns))
}

// The library wraps between words, but can't measure signs. So layout wraps any text that has one,
// which it does anywhere. A row is drawn by whichever of them measured it.
type Wrapping = between_words | anywhere

// Takes the place of `ui.text`. If that's cut, its ellipsis is in the last column, where a wide
// terminal has no room for it.
pub type Paragraph { lines: List<Text>, style: Style, columns: Size, wrapping: Wrapping }

pub fn Paragraph.new(text: Str, style: Style, columns: Size) -> Paragraph {
  if has_signs(text) {
    Paragraph { lines: wrap_anywhere(text, columns), style, columns, wrapping: :anywhere }
  } else {
    Paragraph { lines: wrap_words(text, columns), style, columns, wrapping: :between_words }
  }
}

pub fn Paragraph.rows(self) -> Size { @lines.size }

fn wrap_anywhere(text: Str, columns: Size) -> List<Text> {
  Layout.new([text], usable_columns(columns)).glyphs
    .chunks_by(glyph => glyph.spot.row)
    .map(glyphs => glyphs.map(glyph => glyph.text[..]).join(""))
}

// Spaces, even full-width ones, may pass the edge, and so are dropped from the end of a row.
fn wrap_words(text: Str, columns: Size) -> List<Text> {
  rows = tui.wrap([Run { text }], columns).map(runs => runs.map(run => run.text[..]).join(""))
  rows.map(whole => "{unicode.split_suffix_where(whole, char => char.is_space()).0}")
}

// Shows this many of its rows, and ends in an ellipsis if it has more.
pub fn Paragraph.show(self, rows: Size) {
  for at, text in @lines.first_items(rows) {
    runs = [Run { text, style: @style }]
    if at + 1 == rows and rows < @lines.size {
      cut_row(Layout.new([text], @columns).glyphs, runs, @columns)
    } else if @wrapping is :anywhere {
      row(Layout.new([text], @columns).glyphs, runs)
    } else {
      ui.label(text, @style)
    }
  }
}
