// Returns the column and row of every place that the caret can be.
fn stops(pieces: [Text], columns: Int) -> List<(Int, Int)> {
  layout = Layout.new(pieces, columns)
  List.filled_by(
    pieces.size + 1,
    at => (Int(layout.spot_of(at).column), Int(layout.spot_of(at).row)),
  )
}

test "the caret steps over whole characters and words" {
  expect stops(["a", "あ", "東雲", "ｱ", "\n", "葛\u{e0100}"], 80)
    == [(0, 0), (1, 0), (3, 0), (7, 0), (8, 0), (0, 1), (2, 1)]
}

test "a wide character that doesn't fit moves to the next row whole" {
  expect stops(["a", "あ", "い"], 4) == [(0, 0), (1, 0), (0, 1), (2, 1)]
}

test "a line that fills its row isn't followed by a blank one" {
  expect stops(["東雲", "\n", "a"], 4) == [(0, 0), (4, 0), (0, 1), (1, 1)]
}

test "signs of uncertain width and invisible marks get two columns" {
  expect stops([each("※", "①", "○", "\u{3099}", "\u{200b}")], 80) == [(0, 0), (2, 0)]
}

test "moving to a row where the column is half of a character stops before that character" {
  layout = Layout.new(["a", "b", "c", "\n", "あ", "い"], 80)
  expect layout.caret_in_next_row(3, :down, 3) == 5
  expect layout.caret_in_next_row(5, :up, 3) == 3
  expect layout.caret_in_next_row(2, :up, 2) == 0
  expect layout.caret_in_next_row(4, :down, 0) == 6
}

test "a row that's all inside one word is passed over" {
  layout = Layout.new(["地域包括支援", "の"], 4)
  expect layout.caret_in_next_row(0, :down, 0) == 1
  expect layout.caret_in_next_row(1, :up, 0) == 0
}
