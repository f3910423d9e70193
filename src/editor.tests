import ./helpers {
  after_typing, backspace, down, escape, left, paste, right, shift_left, shift_right, up,
}

fn easy(keys: Str) -> Text { after_typing(keys).notice.easy() }

test "the caret steps over a converted word, and Backspace removes all of it" {
  expect easy("kouen \r{left}no\r") == "の公園（こうえん）"
  expect easy("shinonomekouen \r{backspace}") == "東雲（しののめ）"
}

test "a key that moves the caret accepts the kana first" { expect easy("kan{left}a\r") == "かあん" }

test "Home and End go to the ends of the line" {
  expect easy("a\r\riu\r\re\r{up}\x1b[H[\x1b[F]\r") == "あ\n「いう」\nえ"
}

test "moving through a short line keeps the column" {
  expect easy("{paste("あいう\n\nあいう")}{left}{up}{up}{down}{down}1\r") == "あいう\n\nあい1う"
}

test "Ctrl-T switches to letters and back" { expect easy("a\x14a@b.jp \x14a\r") == "あa@b.jp あ" }

test "a paste goes after the phrase that was being typed" {
  expect easy("kouen {paste("前")}") == "公園（こうえん）前"
}

test "Ctrl-R reopens a word with its own reading" {
  expect easy("kouen \r\x12 \r") == "講演（こうえん）"
  expect easy("azuma \r\x12{escape}\r") == "あずま"
  expect easy("\x12a\r\x12") == "あ"
}

test "a word can be reopened after its entry has left the dictionary" {
  var editor = Editor.new([Piece { text: "東雲", reading: "しののめ" }], Dictionary.new())
  for event in helpers.events("\x12   \r") { _ = editor.handle(event) }
  expect editor.notice.easy() == "東雲（しののめ）"
}

test "no moving, choosing or reconverting changes how the notice reads" (picks: List<u8>) {
  var editor = after_typing("shinonomenokouen \rnoazuma \r")
  moves = [left, right, up, down, shift_left, shift_right, "\x12", "\x14", "\x10", helpers.f7]
  for event in helpers.events(picks.map(pick => moves[Int(pick) % moves.size]).join("")) {
    _ = editor.handle(event)
    readings = editor.with_phrase().pieces.map(piece => piece.reading else piece.text)
    expect readings.join("") == "しののめのこうえんのあずま"
  }
}

test "Page Up and Page Down move by the window's rows" {
  lines = paste("あ\n".repeat(50))
  expect after_typing("{lines}\x1b[5~\x1b[5~").notice.caret == 2 * 10
  expect after_typing("{lines}\x1b[5~\x1b[5~\x1b[6~").notice.caret == 2 * 30
}

table Step  | keys: Str {
  higashi   | "higashi \r"
  azuma     | "azuma \r"
  kana      | "no\r"
  canceled  | "kouen  \x1b[1;2D\x7f\r"
  new_line  | "\r"
  reopen    | "\x12\x14\x14"
  go_left   | left
  go_right  | right
  go_home   | helpers.home
  go_to_end | "\x1b[F"
  erase     | backspace
  delete    | "\x1b[3~"
}

test "the notice agrees with two plain lists, of what's before the caret and after it" (
  steps: List<Step>,
) {
  var editor = after_typing(""), before = List<Text>(), after = List<Text>()
  for step in steps {
    for event in helpers.events(step.keys) { _ = editor.handle(event) }
    match step {
      :higashi => before.push("東（ひがし）")
      :azuma => before.push("東（あずま）")
      :kana => before.push("の")
      :canceled => before += ["こ", "う", "え", "ん"]
      :new_line => before.push("\n")
      :reopen => {}
      :go_left => if before.pop() is some(text) { after.insert(0, text) }
      :go_right => if not after.is_empty() { before.push(after.remove(0)) }
      :go_home => while before.last() is not none | some("\n") {
        after.insert(0, before.remove(before.size - 1))
      }
      :go_to_end => while after.first() is not none | some("\n") { before.push(after.remove(0)) }
      :erase => _ = before.pop()
      :delete => if not after.is_empty() { _ = after.remove(0) }
    }

    expect editor.notice.easy() == (before + after).join("") and editor.notice.caret == before.size
  }
}
