// Places text on the terminal's grid of cells, and says where the caret goes.
import unicode
import extra/tui

pub data Spot { column: Size, row: Size }

// One character on the screen. `piece` is the position of the text that it's part of.
pub data Glyph { text: Text, width: Size, spot: Spot, piece: Size }

// Returns the column after it.
pub fn Glyph.end(self) -> Int { @spot.column + @width }

spec fn ends_by(glyph: Glyph, spot: Spot) -> Bool {
  glyph.spot.row < spot.row
    or (glyph.spot.row == spot.row and glyph.spot.column + glyph.width <= spot.column)
}

pub spec fn is_inside(spot: Spot, glyph: Glyph) -> Bool {
  spot.row == glyph.spot.row and glyph.spot.column < spot.column < glyph.spot.column + glyph.width
}

// Signs such as ※ and ① take one column on some terminals, and two on those set up for Japanese.
// They're always given two, so that the caret is right on both.
pub fn has_uncertain_width(grapheme: Str) -> Bool {
  is_half_width_kana = grapheme.decode_char(0) is some(('｡'..='ﾟ', _))
  not grapheme.is_ascii() and not is_half_width_kana and tui.display_width(grapheme) == 1
}

// After a sign with a variation selector, tui moves to the sign's second column to write the blank,
// and on a wide terminal that erases the sign.
fn without_selectors(sign: Str) -> Text {
  Text.from_chars(sign.chars.filter(c => c is not '\u{fe00}'..='\u{fe0f}'))
}

// Returns what's drawn for a character, and its width. An invisible one is drawn as the mark that
// printers use for a missing character, so that it can be seen and deleted.
fn appearance(grapheme: Str) -> (Text, Size) {
  if grapheme == "\n" { return ("", 0) }
  if has_uncertain_width(grapheme) { return (without_selectors(grapheme), 2) }
  width = tui.display_width(grapheme)
  if width == 0 { ("〓", 2) } else { (grapheme, width) }
}

pub fn width_of(text: Str) -> Int {
  unicode.graphemes(text).map(grapheme => appearance(grapheme).1).sum()
}

// `end` is the spot after the last glyph.
pub type Layout { pub readonly glyphs: List<Glyph>, end: Spot }
  claim every glyph in @glyphs { ends_by(glyph, @end) }

  // No two characters overlap.
  claim every later in 0..@glyphs.size {
    every earlier in 0..later { ends_by(@glyphs[earlier], @glyphs[later].spot) }
  }

// Wraps the pieces at `columns`. The caret needs one more column, for the end of a full row.
pub fn Layout.new(pieces: [Text], columns: Int) -> Layout {
  // No character is cut by the right edge, unless it's wider than a whole row.
  claim every glyph in result.glyphs {
    glyph.spot.column + glyph.width <= max(columns, glyph.width)
  }

  var layout = Layout { glyphs: [], end: Spot { column: 0, row: 0 } }
  for piece, written in pieces {
    for grapheme in unicode.graphemes(written) {
      (text, width) = appearance(grapheme)
      if layout.end.column > 0 and layout.end.column + width > columns { layout.break_row() }
      layout.add(text, width, piece)
      if grapheme == "\n" { layout.break_row() }
    }
  }

  layout
}

fn Layout.break_row(edit self) { @end = Spot { column: 0, row: @end.row + 1 } }

fn Layout.add(edit self, take text: Text, width: Size, piece: Size) {
  @glyphs.push(Glyph { text, width, spot: @end, piece })
  @end.column += width
}

pub fn Layout.row(self, row: Size) -> [Glyph] {
  start = @glyphs.partition_point(glyph => glyph.spot.row < row)
  @glyphs[start..@glyphs.partition_point(glyph => glyph.spot.row <= row)]
}

// Returns where the caret is drawn when this many pieces are before it.
pub fn Layout.spot_of(self, caret: Size) -> Spot {
  claim every glyph in @glyphs { not is_inside(result, glyph) }

  next = @glyphs.partition_point(glyph => glyph.piece < caret)
  if next < @glyphs.size { @glyphs[next].spot } else { @end }
}

pub table Direction | step: Int {
  up                | -1
  down              | 1
}

// Returns the caret in the next row that has a place for one, as far right as it can be without
// passing `column`. From the first or last row, it goes to that end of the text.
pub fn Layout.caret_in_next_row(self, caret: Size, direction: Direction, column: Size) -> Size {
  last = if @glyphs.last() is some(glyph) { glyph.piece + 1 } else { 0 }
  var at = Int(caret)
  while @spot_of(at).row == @spot_of(caret).row {
    if not 0 <= at + direction.step <= last { return at }
    at += direction.step
  }

  row = @spot_of(at).row
  while at > 0 and @spot_of(at - 1).row == row { at -= 1 }
  while at < last and @spot_of(at + 1).row == row and @spot_of(at + 1).column <= column { at += 1 }
  at
}
