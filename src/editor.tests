import ./helpers {
  after_typing, backspace, down, escape, left, paste, right, shift_left, shift_right, up,
}

fn easy(keys: Str) -> Text { after_typing(keys).notice.easy() }

test "the caret steps over a converted word, and Backspace removes all of it" {
  expect easy("kouen \r{left}no\r") == "の公園（こうえん）"
  expect easy("shinonomekouen \r{backspace}") == "東雲（しののめ）"
}

test "a key that moves the caret accepts the kana first" { expect easy("kan{left}a\r") == "かあん" }

test "Home and End go to the ends of the line" {
  expect easy("a\r\riu\r\re\r{up}\x1b[H[\x1b[F]\r") == "あ\n「いう」\nえ"
}

test "moving through a short line keeps the column" {
  expect easy("{paste("あいう\n\nあいう")}{left}{up}{up}{down}{down}1\r") == "あいう\n\nあい1う"
}

test "Ctrl-T switches to letters and back" { expect easy("a\x14a@b.jp \x14a\r") == "あa@b.jp あ" }

test "a paste goes after the phrase that was being typed" {
  expect easy("kouen {paste("前")}") == "公園（こうえん）前"
}

test "Ctrl-R reopens a word with its own reading" {
  expect easy("kouen \r\x12 \r") == "講演（こうえん）"
  expect easy("azuma \r\x12{escape}\r") == "あずま"
  expect easy("\x12a\r\x12") == "あ"
}

test "a word can be reopened after its entry has left the dictionary" {
  var editor = Editor.new([Piece { text: "東雲", reading: "しののめ" }], Dictionary.new())
  for event in helpers.events("\x12   \r") { _ = editor.handle(event) }
  expect editor.notice.easy() == "東雲（しののめ）"
}

test "no moving, choosing or reconverting changes how the notice reads" (picks: List<u8>) {
  var editor = after_typing("shinonomenokouen \rnoazuma \r")
  moves = [left, right, up, down, shift_left, shift_right, "\x12", "\x14", "\x10", helpers.f7]
  for event in helpers.events(picks.map(pick => moves[Int(pick) % moves.size]).join("")) {
    _ = editor.handle(event)
    readings = editor.with_phrase().pieces.map(piece => piece.reading else piece.text)
    expect readings.join("") == "しののめのこうえんのあずま"
  }
}
