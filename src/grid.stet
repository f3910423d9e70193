// Shows text in the columns that layout gives it, whether the terminal draws signs such as ※ wide
// or narrow.
//
// A sign is sent with a blank after it. A narrow terminal shows that in the sign's second column,
// and a wide one spills it into a third. So a sign always ends its element: there term_ui tells the
// terminal which column comes next, and what follows is written over any spill. It does that only
// between elements, and not for a frame that's put inside a canvas.
import unicode
import extra/term_ui as ui
import extra/tui { Run, Style }
import ./layout { Glyph, Layout, Spot, has_uncertain_width }

// Shows one row of a layout of the runs, and the caret if it's given a column.
pub fn row(glyphs: [Glyph], runs: [Run], caret: Size? = none) {
  ui.row(height: :fixed(1), () => {
    var first = 0, start = 0, end = 0
    for at, glyph in glyphs {
      end = glyph.end()
      if has_uncertain_width(glyph.text) {
        stretch(glyphs[first..=at], runs, start, end, caret)
        (first, start) = (at + 1, end)
      }
    }

    // The caret may be after the last character.
    stretch(glyphs[first..], runs, start, end + 1, caret)
  })
}

// Shows the columns of a row from `start` up to `end`, as one element.
fn stretch(glyphs: [Glyph], runs: [Run], start: Size, end: Size, caret: Size?) {
  ui.canvas(width: :fixed(end - start), height: :fixed(1), (edit frame) => {
    for glyph in glyphs {
      text: Text = if has_uncertain_width(glyph.text) { "{glyph.text} " } else { glyph.text }
      frame.put(glyph.spot.column - start, 0, text, runs[glyph.piece].style)
    }

    if caret is some(column) and start <= column < end { frame.cursor = (column - start, 0) }
  })
}

// Shows the runs on one row, which ends in an ellipsis if they don't fit.
pub fn line(runs: [Run], columns: Size) {
  glyphs = Layout.new(runs.map(run => run.text), columns).glyphs
  if glyphs.all(glyph => fits(glyph, columns)) { return row(glyphs, runs) }

  // The ellipsis is a sign too, so it needs two columns and one to spill into.
  var kept = glyphs.filter(glyph => glyph.spot.row == 0 and glyph.end() + 3 <= columns)
  spot = Spot { column: kept.last()?.end() else 0, row: 0 }
  kept.push(Glyph { text: "…", width: 2, spot, piece: glyphs[kept.size].piece })
  row(kept, runs)
}

// At the edge of the screen, a spill would land on the sign itself and erase it.
fn fits(glyph: Glyph, columns: Size) -> Bool {
  spill = if has_uncertain_width(glyph.text) { 1 } else { 0 }
  glyph.spot.row == 0 and glyph.end() + spill <= columns
}

// Takes the place of `ui.label`.
pub fn label(text: Str, style: Style = Style {}) {
  ui.with_size(height: :fixed(1), (columns, _) => line([Run { text, style }], columns))
}

// Takes the place of `ui.text`, which can only be left to wrap a text that has no signs.
pub fn paragraph(text: Str, style: Style) {
  if not unicode.graphemes(text).any(has_uncertain_width) { return ui.text(text, style) }

  ui.with_size(height: :fit, (columns, _) => {
    placed = Layout.new([text], columns - 1)
    for glyphs in placed.glyphs.chunks_by(glyph => glyph.spot.row) {
      row(glyphs, [Run { text, style }])
    }
  })
}
