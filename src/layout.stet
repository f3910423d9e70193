// Places text on the terminal's grid of cells, and says where the caret goes.
import unicode
import extra/tui
import ./sign_drawing { has_uncertain_width, sign_columns, without_selectors }

pub data Spot { column: Size, row: Size }

// One character on the screen. `piece` is the position of the text that it's part of, and `source`
// is the character as that text has it.
pub data Glyph {
  text: Text,
  width: Size,
  spot: Spot,
  piece: Size,
  source: ProofOnly<Text> = proof_only(""),
}

// Returns the column after it.
pub fn Glyph.end(self) -> Int { @spot.column + @width }

spec fn ends_by(glyph: Glyph, spot: Spot) -> Bool {
  glyph.spot.row < spot.row
    or (glyph.spot.row == spot.row and glyph.spot.column + glyph.width <= spot.column)
}

spec fn starts_from(glyph: Glyph, spot: Spot) -> Bool {
  spot.row < glyph.spot.row or (spot.row == glyph.spot.row and spot.column <= glyph.spot.column)
}

// Whether the spot is where the text goes on after the first `count` glyphs, if there's room.
spec fn comes_next(spot: Spot, glyphs: [Glyph], count: Int) -> Bool {
  last = glyphs.get(count - 1) else return spot.column == 0 and spot.row == 0
  if last.source == "\n" {
    spot.column == 0 and spot.row == last.spot.row + 1
  } else {
    spot.column == last.spot.column + last.width and spot.row == last.spot.row
  }
}

// Whether this glyph begins a row, since it wouldn't fit after the one before it.
spec fn is_wrapped(glyphs: [Glyph], at: Int, columns: Int) -> Bool {
  0 < at < glyphs.size
    and glyphs[at - 1].spot.column + glyphs[at - 1].width + glyphs[at].width > columns
    and glyphs[at].spot.column == 0
    and glyphs[at].spot.row == glyphs[at - 1].spot.row + 1
}

// A character that a person sees, and the position of the text that it's part of.
pub spec data Character { text: [u8], piece: Int }

pub spec fn characters_in(text: Str, piece: Int) -> [Character] {
  decreases text.size

  size = unicode.first_grapheme_size(text)
  if size == 0 { return [] }
  [Character { text: text[..size], piece }] + characters_in(text[size..], piece)
}

pub spec fn all_characters(pieces: [Text]) -> [Character] {
  last = pieces.last() else return []
  all_characters(pieces[..pieces.size - 1]) + characters_in(last, pieces.size - 1)
}

pub spec fn sources(glyphs: [Glyph]) -> [Character] {
  glyphs.map(glyph => Character { text: glyph.source, piece: glyph.piece })
}

pub spec fn is_inside(spot: Spot, glyph: Glyph) -> Bool {
  spot.row == glyph.spot.row and glyph.spot.column < spot.column < glyph.spot.column + glyph.width
}

// Returns what's drawn for a character, and its width. An invisible one is drawn as the mark that
// printers use for a missing character, so that it can be seen and deleted.
fn appearance(grapheme: Str) -> (Text, Size) {
  // Only a line break takes no room.
  claim (result.1 == 0) == (grapheme == "\n")

  // Nothing that a terminal might draw wide is given just one column.
  claim if result.1 == 1 {
    grapheme.is_ascii() or grapheme.decode_char(0) is some(('｡'..='ﾟ', _))
  }

  if grapheme == "\n" { return ("", 0) }
  if has_uncertain_width(grapheme) { return (without_selectors(grapheme), sign_columns) }
  width = tui.display_width(grapheme)
  if width == 0 { ("〓", 2) } else { (grapheme, width) }
}

pub fn width_of(text: Str) -> Int {
  unicode.graphemes(text).map(grapheme => appearance(grapheme).1).sum()
}

// `end` is the spot after the last glyph.
pub type Layout { pub readonly glyphs: List<Glyph>, end: Spot }
  claim every glyph in @glyphs { ends_by(glyph, @end) }

  // No two characters overlap.
  claim every later in 0..@glyphs.size {
    every earlier in 0..later { ends_by(@glyphs[earlier], @glyphs[later].spot) }
  }

  claim every later in 0..@glyphs.size {
    every earlier in 0..later { @glyphs[earlier].piece <= @glyphs[later].piece }
  }

// Wraps the pieces at `columns`. The caret needs one more column, for the end of a full row.
pub fn Layout.new(pieces: [Text], columns: Int) -> Layout {
  // No character is cut by the right edge, unless it's wider than a whole row.
  claim every glyph in result.glyphs {
    glyph.spot.column + glyph.width <= max(columns, glyph.width)
  }

  // Every character is placed once, whole and in order.
  claim sources(result.glyphs) == all_characters(pieces)
  claim every glyph in result.glyphs {
    glyph.source.size <= Size.max_items() and (glyph.text, glyph.width) == appearance(glyph.source)
  }

  // There are no gaps, and a row ends only at a line break or when it's full.
  claim every at, glyph in result.glyphs {
    comes_next(glyph.spot, result.glyphs, at) or is_wrapped(result.glyphs, at, columns)
  }

  claim comes_next(result.end, result.glyphs, result.glyphs.size)

  var layout = Layout { glyphs: [], end: Spot { column: 0, row: 0 } }
  for piece, written in pieces {
    invariant sources(layout.glyphs) == all_characters(pieces[..piece])

    var rest = written[..]
    while not rest.is_empty() {
      invariant sources(layout.glyphs) + characters_in(rest, piece)
        == all_characters(pieces[..piece + 1])

      grapheme = unicode.first_graphemes(rest, 1)
      rest = rest[grapheme.size..]
      (text, width) = appearance(grapheme)
      if layout.end.column > 0 and layout.end.column + width > columns { layout.break_row() }
      layout.add(text, width, piece, proof_only(grapheme))
      if grapheme == "\n" { layout.break_row() }
    }
  }

  layout
}

fn Layout.break_row(edit self) { @end = Spot { column: 0, row: @end.row + 1 } }

fn Layout.add(edit self, take text: Text, width: Size, piece: Size, source: ProofOnly<Text>) {
  proved require every glyph in @glyphs { glyph.piece <= piece }

  @glyphs.push(Glyph { text, width, spot: @end, piece, source })
  @end.column += width
}

pub fn Layout.row(self, row: Size) -> [Glyph] {
  claim result == @glyphs.filter(glyph => glyph.spot.row == row)

  start = @glyphs.partition_point(glyph => glyph.spot.row < row)
  @glyphs[start..@glyphs.partition_point(glyph => glyph.spot.row <= row)]
}

// Returns where the caret is drawn when this many pieces are before it.
pub fn Layout.spot_of(self, caret: Size) -> Spot {
  claim every glyph in @glyphs { not is_inside(result, glyph) }

  // It's on the character that her next key would go in front of, or else at the end.
  claim result
    == if @glyphs.first_where(glyph => glyph.piece >= caret) is some(glyph) {
      glyph.spot
    } else {
      @end
    }

  // What's before the caret in the text is before it on the screen, and the rest isn't.
  claim every glyph in @glyphs {
    if glyph.piece < caret { ends_by(glyph, result) } else { starts_from(glyph, result) }
  }

  next = @glyphs.partition_point(glyph => glyph.piece < caret)
  if next < @glyphs.size { @glyphs[next].spot } else { @end }
}

// The caret is never past the one spare column, unless a character is wider than a whole row.
pub proof fn caret_is_in_its_row(pieces: [Text], columns: Size, caret: Size) {
  claim if Layout.new(pieces, columns) returns placed
      and every glyph in placed.glyphs { glyph.width <= columns } {
    placed.spot_of(caret).column <= columns
  }
}

// Returns the first row to show in a window of this many rows, which until now began at `top`. The
// pieces from `focus` up to the caret are shown too, as far as there's room.
pub fn Layout.first_row_in_view(self, top: Size, focus: Size, caret: Size, rows: Size) -> Size {
  claim if rows > 0 { result <= @spot_of(caret).row < result + rows }

  // If all the text and its caret fit, all of it is shown.
  claim if @spot_of(caret).row < rows and every glyph in @glyphs { glyph.spot.row < rows } {
    result == 0
  }

  // No row is hidden above while there's an unused one below.
  claim result == 0 or result + rows <= @end.row + 1

  caret_row = @spot_of(caret).row
  if caret_row < rows and (@glyphs.last()?.spot.row else 0) < rows { return 0 }

  wanted = min(top, min(@spot_of(focus).row, caret_row))
  max(min(wanted, @end.row + 1 - rows), max(caret_row + 1 - rows, 0))
}

pub table Direction | step: Int {
  up                | -1
  down              | 1
}

// Returns the caret in the next row that has a place for one, as far right as it can be without
// passing `column`. From the first or last row, it goes to that end of the text.
pub fn Layout.caret_in_next_row(self, caret: Size, direction: Direction, column: Size) -> Size {
  last = if @glyphs.last() is some(glyph) { glyph.piece + 1 } else { 0 }
  var at = Int(caret)
  while @spot_of(at).row == @spot_of(caret).row {
    if not 0 <= at + direction.step <= last { return at }
    at += direction.step
  }

  row = @spot_of(at).row
  while at > 0 and @spot_of(at - 1).row == row { at -= 1 }
  while at < last and @spot_of(at + 1).row == row and @spot_of(at + 1).column <= column { at += 1 }
  at
}
